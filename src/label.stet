// A short text that a user gives to a record: a batch's name, an order, or a partial recall's
// reason.
pub type Label = Text where 1 <= it.char_count() <= 200, "must be 1 to 200 characters"
