# Coupon code batch minting

An HTTP service that generates and imports batches of coupon codes. SPEC.md says what it's for.
