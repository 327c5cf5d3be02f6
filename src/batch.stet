// A batch of codes, and the steps of its life.
import ./pattern { Pattern }

pub const max_quantity = 100_000
pub type Quantity = Int where 1 <= it <= max_quantity

pub type Failure = too_crowded | nothing_usable

pub type Status =
  | filling  // It's waiting for its turn, or its codes are being added.
  | staged
  | accepted  // Its codes are issued.
  | recalled  // Its codes stay on record for good, and the unused ones no longer work.
  | discarded
  | failed(Failure)

pub table can_move(from: Status, to: Status) -> Bool {
  :filling  | :staged or :discarded or :failed(_) => true
  :staged   | :accepted or :discarded             => true
  :accepted | :recalled                           => true
  _         | _                                   => false
}

// Whether the batch has all of its codes, and keeps them.
pub table is_whole(status: Status) -> Bool {
  :staged or :accepted or :recalled    => true
  :filling or :discarded or :failed(_) => false
}

// Whether the batch ended without being issued, so that its codes are set free.
pub table is_abandoned(status: Status) -> Bool {
  :discarded or :failed(_)                      => true
  :filling or :staged or :accepted or :recalled => false
}

// Whether it takes a manager to give a batch this status.
pub table is_decision(status: Status) -> Bool {
  :accepted or :recalled or :discarded => true
  :filling or :staged or :failed(_)    => false
}

// `by` is a user's name, or none for what the service did itself.
pub data Event { status: Status, by: Text?, at: Moment }

pub type Source = pattern(Pattern) | list

// Why a code was kept out of a batch.
pub type Refusal = malformed | blocked_word | duplicate | too_close

// The partial recall that a batch makes up for.
pub data Origin { batch_id: Text, number: Int }

pub data Batch {
  name: Text,
  source: Source,
  requested: Quantity,  // the quantity that was asked for, or the number of codes in the list
  rejected: Size = 0,   // how many of the list's codes were kept out
  size: Size = 0,       // how many codes it has now
  status: Status = :filling,
  history: List<Event>,
  replaces: Origin? = none,
}

// How many codes are still to be drawn, or to be screened. Nothing makes up for a missing code in a
// generated batch.
pub fn Batch.remaining(self) -> Int {
  match @source {
    :pattern(_) => @requested - @size
    :list => @requested - @size - @rejected
  }
}

// The name of the user who submitted it. A name never changes, or passes to anyone else.
pub fn Batch.submitter(self) -> Text? { @history.first()?.by }

pub fn Batch.move_to(edit self, status: Status, by: Text?, at: Moment) {
  require can_move(@status, status)

  @status = status
  @history.push(Event { status, by, at })
}
