// One train, and what it can do by itself. The railway decides whether the track is clear for it.
import ./orders { End }
import ./track { DeadEnd, Lane, Place, Side, Slope, Span, place_at, reach, village_columns }

pub type Fare = Int where 1 <= it <= 100  // in soles

pub data Wagon { id: Int, destination: Slope, fare: Fare }

pub type Vehicle = engine | wagon(Wagon)

// A switchback never turns a train around. So `vehicles` is always listed from west to east, one
// to a column, and reversing only changes `heading`, which is the end that leads.
pub type Train {
  pub readonly slope: Slope,
  pub readonly lane: Lane,
  pub readonly heading: Side,
  pub readonly west_column: Int,
  pub readonly vehicles: List<Vehicle>,
}
  claim @vehicles.count(vehicle => vehicle is :engine) == 1
  // No train runs off the end of the track.
  claim reach(@slope).first <= @west_column
  claim @west_column + @vehicles.size - 1 <= reach(@slope).last

// An engine with one wagon behind it, on the main line of a village.
pub fn Train.new(slope: Slope, heading: Side, wagon: Wagon) -> Train {
  vehicles: List<Vehicle> = match heading {
    :west => [:engine, :wagon(wagon)]
    :east => [:wagon(wagon), :engine]
  }

  west_column = if heading is :east { village_columns.first } else { village_columns.last - 1 }
  Train { slope, lane: :main, heading, west_column, vehicles }
}

pub fn Train.columns(self) -> Span {
  Span { first: @west_column, last: @west_column + @vehicles.size - 1 }
}

pub fn Train.covers(self, place: Place) -> Bool {
  @columns().has(place.column) and place_at(@slope, @lane, place.column) == place
}

// A train can't change lanes while any of it is between a village's points.
pub fn Train.may_take(self, lane: Lane) -> Bool {
  lane == @lane or @columns().last < village_columns.first or @west_column > village_columns.last
}

// The lane that a run would take. Between a village's points, that's the one that the train is on.
pub fn Train.lane_for_run(self, wanted: Lane) -> Lane {
  if @may_take(wanted) { wanted } else { @lane }
}

// The length of track that's `distance` lengths past one end of the train.
pub fn Train.place_beyond(self, side: Side, lane: Lane, distance: Int) -> Place? {
  place_at(@slope, lane, @columns().end(side) + distance * side.step)
}

pub fn Train.advance(edit self, lane: Lane, distance: Size) {
  proved require @may_take(lane)
  proved require @place_beyond(@heading, lane, distance) is not none

  @lane = lane
  @west_column += distance * @heading.step
}

pub fn Train.change_ends(edit self) { @heading = @heading.opposite() }

pub spec fn is_all_in_dead_end(train: Train) -> Bool {
  every place: Place {
    if train.covers(place) { place.track is :dead_end(_) }
  }
}

// The dead end that holds all of this train, if there is one.
pub fn Train.dead_end(self) -> DeadEnd? {
  claim (result is not none) == is_all_in_dead_end(self)

  if @west_column > track.slope_columns.last { return track.dead_end_at(@slope, :east) }
  if @columns().last < track.slope_columns.first { return track.dead_end_at(@slope, :west) }

  spec column_on_slope = max(@west_column, track.slope_columns.first)
  prove place_at(@slope, @lane, column_on_slope) is some(place)
    and @covers(place)
    and place.track is not :dead_end(_)
  none
}

// Sets the points for the dead end's other slope, and makes the end that's nearer to them lead.
// Returns false unless the whole train is in a dead end.
pub fn Train.change_slope(edit self) -> Bool {
  claim every place: Place { @covers(place) == (old self).covers(place) }

  dead_end = @dead_end() else return false
  @slope = if @slope == dead_end.below { dead_end.above } else { dead_end.below }
  @heading = dead_end.side.opposite()
  true
}

pub fn Train.side_of(self, end: End) -> Side {
  if end is :front { @heading } else { @heading.opposite() }
}

pub fn Train.vehicle_at(self, side: Side) -> Vehicle {
  if side is :west { @vehicles[0] } else { @vehicles[@vehicles.size - 1] }
}

pub fn Train.place_of(self, index: Int) -> Place {
  require 0 <= index < @vehicles.size

  place_at(@slope, @lane, @west_column + index) else panic("a train is always on the track")
}

// The railway's claims are about the track that a train covers. This makes them about vehicles:
// each has a length to itself, and the train covers just those.
pub proof fn covers_its_vehicles(train: Train, place: Place) {
  spec index = place.column - train.west_column
  claim train.covers(place) == (0 <= index < train.vehicles.size and train.place_of(index) == place)
  claim every i in 0..train.vehicles.size { train.place_of(i).column == train.west_column + i }
}

pub fn Train.place_of_end(self, side: Side) -> Place {
  @place_of(if side is :west { 0 } else { @vehicles.size - 1 })
}

// Couples a wagon that stands just past one end, on this lane.
pub fn Train.couple(edit self, side: Side, lane: Lane, wagon: Wagon) {
  proved require @may_take(lane)
  proved require @place_beyond(side, lane, 1) is not none
  claim every place: Place {
    @covers(place) == ((old self).covers(place) or (old self).place_beyond(side, lane, 1) == place)
  }

  @lane = lane
  match side {
    :west => {
      @vehicles.insert(0, :wagon(wagon))
      @west_column -= 1
    }
    :east => @vehicles.push(:wagon(wagon))
  }
}

pub fn Train.uncouple(edit self, side: Side) {
  proved require @vehicle_at(side) is :wagon(_)
  claim every place: Place {
    @covers(place) == ((old self).covers(place) and place != (old self).place_of_end(side))
  }

  match side {
    :west => {
      _ = @vehicles.remove(0)
      @west_column += 1
    }
    :east => _ = @vehicles.pop()
  }
}
