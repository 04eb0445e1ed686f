// Where a room stands, as the board shows it.

pub table Status  | title: Str {
  to_prepare      | "To prepare"
  preparing       | "Being prepared"
  waiting         | "To inspect"
  correcting      | "Sent back"
  awaiting_repair | "Awaiting repair"
  ready           | "Ready"
  occupied        | "Occupied"
  out_of_service  | "Out of service"
}

// A tile and a job's summary both have `since`, which is when the status began, and
// `taken_back_at`. This is the one that's shown, so it changes whenever the room moves on or is
// taken back.
pub fn shown_time(since: Moment, taken_back_at: Moment?) -> Moment { taken_back_at else since }

pub fn floor_name(floor: Int) -> Text {
  if floor == 0 { "Ground floor" } else { "Floor {floor}" }
}

// What the front desk can do to a room.
pub table Move  | title: Str {
  check_in      | "Check in"
  check_out     | "Check out"
  reopen        | "Reopen"
  prepare_again | "Have it prepared again"
  close         | "Take out of service"
}

pub table is_possible(move: Move, status: Status) -> Bool {
  :check_in or :prepare_again | :ready                => true
  :prepare_again or :close    | :awaiting_repair      => true
  :check_out                  | :occupied             => true
  :reopen                     | :out_of_service       => true
  :close                      | :to_prepare or :ready => true
  _                           | _                     => false
}

pub fn Status.can_have_guest_waiting(self) -> Bool { self is not :occupied | :out_of_service }
