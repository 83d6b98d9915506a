// Everything that's on the line, and how an order changes it.
import ./orders { Distance, Order }
import ./track { Lane, Place, Slope, village_columns }
import ./train { Train, Wagon }

// The number on a player's engine.
pub type Engine = Int where 1 <= it <= 4

pub type Railway {
  pub readonly trains: Map<Engine, Train> = Map(),
  pub readonly next_wagon_id: Int = 0,
}
  // No two vehicles share a length of track.
  claim every engine, train in @trains {
    every other_engine, other in @trains {
      every place: Place {
        engine == other_engine or not (train.covers(place) and other.covers(place))
      }
    }
  }

pub type Obstacle = buffers | train(Engine)

// What came of an order.
pub type Outcome =
  | ran(distance: Size, halted_by: Obstacle?)
  | no_siding_ahead
  | changed_ends
  | changed_slope(Slope)
  | not_in_dead_end
  | waited

pub spec fn is_clear(railway: Railway, place: Place) -> Bool {
  every _, train in railway.trains { not train.covers(place) }
}

// `none` stands for a place beyond the buffers.
fn Railway.obstacle_at(self, spot: Place?) -> Obstacle? {
  claim (result is none) == (spot is some(place) and is_clear(self, place))

  place = spot else return :buffers
  for engine, train in @trains {
    if train.covers(place) { return :train(engine) }
  }

  none
}

// Puts a train with one wagon in an empty village, facing the way that leads to the wagon's own.
pub fn Railway.add_train(
  edit self,
  engine: Engine,
  slope: Slope,
  destination: Slope,
  fare: train.Fare,
) {
  require not @trains.has(engine), @trains.all((_, other) => other.slope != slope)

  is_uphill = Int(destination) > Int(slope)
  heading: track.Side = if is_uphill == (Int(slope) % 2 == 0) { :east } else { :west }
  @trains[engine] = Train(slope, heading, Wagon { id: @next_wagon_id, destination, fare })
  @next_wagon_id += 1
}

pub fn Railway.carry_out(edit self, engine: Engine, order: Order) -> Outcome {
  require @trains.has(engine)

  // An order does nothing to anyone else's train.
  claim every other: Engine {
    other == engine or @trains.get(other) == (old @trains).get(other)
  }

  claim @trains.has(engine)
  claim obeys_slope_rule((old @trains)[engine], order, @trains[engine])

  match order {
    :go(distance) => @run(engine, :main, distance)
    :siding(some(distance)) => @run(engine, :siding, distance)
    :siding(none) => {
      distance = distance_to_end_of_siding(@trains[engine]) else return :no_siding_ahead
      @run(engine, :siding, distance)
    }
    :change_ends => {
      @trains[engine].change_ends()
      :changed_ends
    }
    :change_slope => {
      edit train = @trains[engine]
      if train.change_slope() { :changed_slope(train.slope) } else { :not_in_dead_end }
    }
    :wait => :waited
  }
}

// A train changes slopes exactly when it's told to while all of it is in a dead end, and no
// vehicle moves as it does.
spec fn obeys_slope_rule(before: Train, order: Order, after: Train) -> Bool {
  if order is :change_slope and train.is_all_in_dead_end(before) {
    after.slope != before.slope
      and every place: Place { after.covers(place) == before.covers(place) }
  } else {
    after.slope == before.slope
  }
}

fn distance_to_end_of_siding(train: Train) -> Distance? {
  if not train.may_take(:siding) { return none }
  heading = train.heading
  Distance.of((village_columns.end(heading) - train.columns().end(heading)) * heading.step)
}

// Moves a train ahead until it has gone `limit` lengths, or the next length isn't clear.
fn Railway.run(edit self, engine: Engine, wanted_lane: Lane, limit: Distance?) -> Outcome {
  require @trains.has(engine)

  // A train passes through nothing: all the track that it ran over was clear.
  claim is_path_clear(old self, (old @trains)[engine], @trains[engine])

  train = @trains[engine]
  lane = if train.may_take(wanted_lane) { wanted_lane } else { train.lane }
  var distance: Size = 0, halted_by: Obstacle? = none
  while distance != limit and halted_by is none {
    invariant train.place_beyond(train.heading, lane, distance) is not none
    invariant every column: Int {
      if is_within(train, distance, column) {
        track.place_at(train.slope, lane, column) is some(place) and is_clear(self, place)
      }
    }

    halted_by = @obstacle_at(train.place_beyond(train.heading, lane, distance + 1))
    if halted_by is none { distance += 1 }
  }

  @trains[engine].advance(lane, distance)
  :ran(distance, halted_by)
}

// Whether a column is one of the `distance` that lie just ahead of a train.
spec fn is_within(train: Train, distance: Int, column: Int) -> Bool {
  match train.heading {
    :west => train.columns().first - distance <= column < train.columns().first
    :east => train.columns().last < column <= train.columns().last + distance
  }
}

spec fn is_path_clear(railway: Railway, before: Train, after: Train) -> Bool {
  every column: Int {
    if after.columns().first <= column < before.columns().first
        or before.columns().last < column <= after.columns().last {
      track.place_at(after.slope, after.lane, column) is some(place) and is_clear(railway, place)
    }
  }
}
