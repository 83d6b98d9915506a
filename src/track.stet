// The fixed layout of the line: five slopes, one above another, joined by dead ends on alternate
// sides. Columns count lengths of track from west to east, and line up on every slope.

pub table Side | step: Int {
  west         | -1
  east         | 1
}

pub fn Side.opposite(self) -> Side {
  if self is :west { :east } else { :west }
}

// Each slope is named for its village. They're listed from the valley to the summit. The line
// zigzags, so each climbs the opposite way from the one below.
pub table Slope | village: Str | letter: Str | uphill: Side {
  arani         | "Arani"      | "a"         | :east
  belen         | "Belen"      | "b"         | :west
  chicla        | "Chicla"     | "c"         | :east
  dorada        | "Dorada"     | "d"         | :west
  espinar       | "Espinar"    | "e"         | :east
}

// The uphill side if `other` is higher, and otherwise the downhill side.
pub fn Slope.side_toward(self, other: Slope) -> Side {
  if Int(other) > Int(self) { @uphill } else { @uphill.opposite() }
}

pub table DeadEnd | below: Slope | above: Slope | side: Side | size: Int {
  first           | :arani       | :belen       | :east      | 3
  second          | :belen       | :chicla      | :west      | 4
  third           | :chicla      | :dorada      | :east      | 4
  fourth          | :dorada      | :espinar     | :west      | 3
}

// Columns from `first` to `last`, including both.
pub data Span { first: Int, last: Int }

pub fn Span.has(self, column: Int) -> Bool { @first <= column <= @last }

pub fn Span.end(self, side: Side) -> Int {
  if side is :west { @first } else { @last }
}

pub const slope_columns: Span = Span { first: 5, last: 13 }

// Here a siding runs beside the main line. The village serves both.
pub const village_columns: Span = Span { first: 8, last: 10 }

// Which of a village's two tracks a train is on, or would take.
pub type Lane = main | siding

pub type Track = main(Slope) | siding(Slope) | dead_end(DeadEnd)

// One length of track, which holds one vehicle.
pub data Place { track: Track, column: Int }

pub fn DeadEnd.columns(self) -> Span {
  match @side {
    :west => Span { first: slope_columns.first - @size, last: slope_columns.first - 1 }
    :east => Span { first: slope_columns.last + 1, last: slope_columns.last + @size }
  }
}

// The bottom and the top of the line end in buffers instead.
pub table dead_end_at(slope: Slope, side: Side) -> DeadEnd? {
  :arani or :belen    | :east => :first
  :belen or :chicla   | :west => :second
  :chicla or :dorada  | :east => :third
  :dorada or :espinar | :west => :fourth
  :arani              | :west => none
  :espinar            | :east => none
}

claim every slope: Slope, side: Side, dead_end: DeadEnd {
  (dead_end_at(slope, side) == dead_end)
    == (dead_end.side == side and (dead_end.below == slope or dead_end.above == slope))
}

// The columns that a train can reach without changing slopes, from buffers to buffers.
pub fn reach(slope: Slope) -> Span {
  Span { first: buffers(slope, :west), last: buffers(slope, :east) }
}

fn buffers(slope: Slope, side: Side) -> Int {
  dead_end = dead_end_at(slope, side) else return slope_columns.end(side)
  dead_end.columns().end(side)
}

// Returns the length of track at a column of this route, or none if that's past the buffers.
pub fn place_at(slope: Slope, lane: Lane, column: Int) -> Place? {
  claim (result is not none) == reach(slope).has(column)
  claim if result is some(place) { place.column == column }

  if not reach(slope).has(column) { return none }
  track: Track = if column < slope_columns.first {
    :dead_end(try dead_end_at(slope, :west))
  } else if column > slope_columns.last {
    :dead_end(try dead_end_at(slope, :east))
  } else if lane is :siding and village_columns.has(column) {
    :siding(slope)
  } else {
    :main(slope)
  }

  Place { track, column }
}

// Trains can only halt each other where their routes give the same place. A slope's lanes part just
// in its village, and two slopes meet just in the dead end between them.
pub proof fn where_routes_meet(
  slope: Slope,
  lane: Lane,
  other_slope: Slope,
  other_lane: Lane,
  column: Int,
) {
  require reach(slope).has(column)

  claim (place_at(slope, lane, column) == place_at(other_slope, other_lane, column))
    == if slope == other_slope {
      lane == other_lane or not village_columns.has(column)
    } else {
      DeadEnd.all.any(
        dead_end => joins(dead_end, slope, other_slope) and dead_end.columns().has(column)
      )
    }
}

pub spec fn joins(dead_end: DeadEnd, slope: Slope, other: Slope) -> Bool {
  (slope == dead_end.below and other == dead_end.above)
    or (slope == dead_end.above and other == dead_end.below)
}

// The next length each way, on each route through this one.
pub fn neighbors(place: Place) -> List<Place> {
  var all = List<Place>()
  for slope in Slope.all {
    for lane in Lane.all {
      if place_at(slope, lane, place.column) != place { continue }
      all.append(Side.all.filter_map(side => place_at(slope, lane, place.column + side.step)))
    }
  }

  all
}

pub fn Place.village(self) -> Slope? {
  match @track {
    :main(slope) | :siding(slope) if village_columns.has(@column) => slope
    else => none
  }
}
