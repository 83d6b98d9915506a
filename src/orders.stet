// The orders that a player can give a train.

pub type Distance = Int where it >= 1  // in lengths of track

// The front is the end that leads.
pub type End = front | rear

pub type Order =
  | go(Distance?)      // With no distance, it runs until something stops it.
  | siding(Distance?)  // With no distance, it runs to the far end of the siding.
  | change_ends
  | change_slope
  | collect(End)
  | drop(End)
  | wait
