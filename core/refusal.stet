// The reasons why a call can be refused. A refused call changes nothing.

pub table Refusal  | message: Str {
  no_trays         | "the loop needs at least one tray"
  no_such_tray     | "there is no tray with that number"
  out_of_step      | "that isn't the tray that should reach the origin next"
  tray_occupied    | "the tray already has a parcel"
  tray_empty       | "the tray has no parcel"
  empty_barcode    | "a barcode can't be empty"
  no_such_position | "a chute's position isn't on the loop"
  no_such_chute    | "there is no chute with that number"
  cage_present     | "the chute already has a cage"
  cage_in_use      | "a cage with that number is already under a chute"
  no_cage          | "the chute has no cage"
  bad_capacity     | "a capacity is too small"
  no_tip           | "the tray has no tip waiting for an answer"
  still_falling    | "a tip toward the cage is still waiting for an answer"
  bad_laps         | "max_unread_laps has to be from 1 to max_laps"
  bad_count        | "manual handling doesn't hold that many parcels"
  bad_lending      | "busy_threshold and cage_change_moves have to be at least 1"
  bad_booking      | "a cut-off has to be at least 1 movement away, and a rush length at least 0"
  truck_booked     | "that truck is booked for another destination"
  truck_cut_off    | "that truck is past its cut-off, and its manifest hasn't been collected"
  no_manifest      | "no truck with that number is past its cut-off with a manifest to collect"
  truck_not_ready  | "a cage that the truck took hasn't been closed"
  cage_taken       | "a truck has taken the cage, so it stays sealed"
  chute_lent       | "the chute has been lent to another destination, so its cage stays sealed"
}

Refusal is Shown {
  fn text(self) -> Text { @message }
}

// Returns a sentence for the control program's log.
export fn describe(refusal: Refusal) -> Str { refusal.message }
