// Everything that's on the line, and how an order changes it.
import ./orders { Distance, End, Order }
import ./track { DeadEnd, Lane, Place, Side, Slope, village_columns }
import ./train { Fare, Train, Vehicle, Wagon }

// The number on a player's engine.
pub type Engine = Int where 1 <= it <= 4

pub data Delivery { wagon: Wagon, engine: Engine, place: Place }

pub type Railway {
  pub readonly trains: Map<Engine, Train> = Map(),
  pub readonly loose: Map<Place, Wagon> = Map(),  // wagons that have no engine
  pub readonly deliveries: List<Delivery> = [],
  pub readonly next_wagon_id: Int = 0,
}
  // No two vehicles share a length of track.
  claim every engine, train in @trains {
    every other_engine, other in @trains {
      every place: Place {
        engine == other_engine or not (train.covers(place) and other.covers(place))
      }
    }
  }
  claim every _, train in @trains {
    every place, _ in @loose { not train.covers(place) }
  }
  // Each wagon that was ever made is in just one train, or is loose, or was delivered just once.
  claim @next_wagon_id >= 0
  claim every id: Int {
    @trains.values().sum(train => train.vehicles.count(vehicle => is_wagon(vehicle, id)))
        + @loose.values().count(wagon => wagon.id == id)
        + @deliveries.count(delivery => delivery.wagon.id == id)
      == if 0 <= id < @next_wagon_id { 1 } else { 0 }
  }
  claim every delivery in @deliveries { delivery.place.village() == delivery.wagon.destination }

pub fn Railway.new() -> Railway { Railway {} }

spec fn is_wagon(vehicle: Vehicle, id: Int) -> Bool { vehicle is :wagon(wagon) and wagon.id == id }

pub type Obstacle = buffers | train(Engine) | wagon

// What came of an order.
pub type Outcome =
  | ran(distance: Size, halted_by: Obstacle?)
  | no_siding_ahead
  | changed_ends
  | changed_slope(Slope)
  | not_in_dead_end
  | collected(Wagon)
  | nothing_to_collect
  | dropped(Wagon)
  | delivered(Wagon)
  | nothing_to_drop
  | waited

pub spec fn is_clear(railway: Railway, place: Place) -> Bool {
  not railway.loose.has(place) and every _, train in railway.trains { not train.covers(place) }
}

// `none` stands for a place beyond the buffers.
pub fn Railway.obstacle_at(self, spot: Place?) -> Obstacle? {
  claim (result is none) == (spot is some(place) and is_clear(self, place))

  place = spot else return :buffers
  if @loose.has(place) { return :wagon }
  for engine, train in @trains {
    if train.covers(place) { return :train(engine) }
  }

  none
}

// Puts a train with one wagon in an empty village, facing the way that leads to the wagon's own.
pub fn Railway.add_train(edit self, engine: Engine, slope: Slope, destination: Slope, fare: Fare) {
  require not @trains.has(engine), @trains.all((_, other) => other.slope != slope)
  require @loose.all((place, _) => place.track != :main(slope))

  heading = slope.side_toward(destination)
  @trains[engine] = Train(slope, heading, Wagon { id: @next_wagon_id, destination, fare })
  @next_wagon_id += 1
}

// Takes an engine off the line, and leaves its wagons where they stand.
pub fn Railway.remove_engine(edit self, engine: Engine) {
  require @trains.has(engine)

  claim not @trains.has(engine)
  claim every other: Engine {
    other == engine or @trains.get(other) == (old @trains).get(other)
  }

  claim @deliveries == old @deliveries
  claim every place: Place { @loose.get(place) == wagon_left_at(old self, engine, place) }

  while @trains[engine].vehicles.size > 1 {
    invariant @trains.has(engine)
    invariant every place: Place {
      wagon_left_at(self, engine, place) == wagon_left_at(old self, engine, place)
    }

    @leave_wagon(engine, if @trains[engine].vehicle_at(:west) is :engine { :east } else { :west })
  }

  prove @trains[engine].vehicles == [Vehicle.engine]
  @trains.swap_remove(engine)
}

// The wagon at this place that's either loose or in this engine's train.
pub spec fn wagon_left_at(railway: Railway, engine: Engine, place: Place) -> Wagon? {
  if railway.trains.get(engine) is some(train)
      and train.covers(place)
      and train.vehicles.get(place.column - train.west_column) is some(:wagon(wagon)) {
    return wagon
  }

  railway.loose.get(place)
}

// Uncouples the wagon at one end, and leaves it loose.
fn Railway.leave_wagon(edit self, engine: Engine, side: Side) {
  require @trains.has(engine)

  claim every place: Place {
    wagon_left_at(self, engine, place) == wagon_left_at(old self, engine, place)
  }

  train = @trains[engine]
  :wagon(wagon) = train.vehicle_at(side) else panic("there's no wagon at that end")
  place = train.place_of_end(side)
  @trains[engine].uncouple(side)
  @loose[place] = wagon
}

// Puts a new wagon in the middle of a village's siding.
pub fn Railway.add_wagon(edit self, slope: Slope, destination: Slope, fare: Fare) {
  require @is_siding_empty(slope)

  claim identical(@trains, old @trains) and @deliveries == old @deliveries
  claim @loose.size == (old @loose).size + 1
  claim every other, wagon in old @loose { @loose.get(other) == wagon }

  place = Place { track: :siding(slope), column: village_columns.first + 1 }
  @loose[place] = Wagon { id: @next_wagon_id, destination, fare }
  @next_wagon_id += 1
}

pub fn Railway.is_siding_empty(self, slope: Slope) -> Bool {
  claim result == every column in 8..=10 { is_clear(self, Place { track: :siding(slope), column }) }

  for column in village_columns.first..village_columns.last + 1 {
    if @obstacle_at(Place { track: :siding(slope), column }) is not none { return false }
  }

  true
}

pub fn Railway.earnings(self, engine: Engine) -> Int {
  @deliveries.sum(delivery => if delivery.engine == engine { Int(delivery.wagon.fare) } else { 0 })
}

pub fn Railway.carry_out(edit self, engine: Engine, order: Order) -> Outcome {
  require @trains.has(engine)

  // An order does nothing to anyone else's train.
  claim every other: Engine {
    other == engine or @trains.get(other) == (old @trains).get(other)
  }

  claim @trains.has(engine)
  claim obeys_moving_rule(old self, (old @trains)[engine], order, result, @trains[engine])
  claim obeys_slope_rule((old @trains)[engine], order, @trains[engine])
  claim obeys_coupling_rule((old @trains)[engine], order, result, @trains[engine])
  claim obeys_wagon_rule(old self, (old @trains)[engine], order, result, self)
  claim every payee: Engine {
    @earnings(payee)
      == (old self).earnings(payee)
        + if payee == engine { pay_due((old @trains)[engine], order) } else { 0 }
  }

  match order {
    :go(distance) => @run(engine, :main, distance)
    :siding(some(distance)) => @run(engine, :siding, distance)
    :siding(none) => {
      distance = distance_to_end_of_siding(@trains[engine]) else return :no_siding_ahead
      @run(engine, :siding, distance)
    }
    :change_ends => {
      @trains[engine].change_ends()
      :changed_ends
    }
    :change_slope => {
      edit train = @trains[engine]
      if train.change_slope() { :changed_slope(train.slope) } else { :not_in_dead_end }
    }
    :collect(end) => @collect(engine, end)
    :drop(end) => @drop(engine, end)
    :wait => :waited
  }
}

// Only a run moves a vehicle, and it never jumps over anything or across to the other lane.
spec fn obeys_moving_rule(
  railway: Railway,
  before: Train,
  order: Order,
  outcome: Outcome,
  after: Train,
) -> Bool {
  match outcome {
    :ran(_, _) => order is :go(_) | :siding(_)
      and after.heading == before.heading
      and is_path_clear(railway, before, after)
      and every place: Place {
        if before.covers(place) {
          track.place_at(after.slope, after.lane, place.column) == place
        }
      }
    :collected(_) => covers_all_of(after, before)
    :dropped(_) | :delivered(_) => covers_all_of(before, after)
    else => covers_all_of(before, after) and covers_all_of(after, before)
  }
}

spec fn covers_all_of(train: Train, other: Train) -> Bool {
  every place: Place {
    if other.covers(place) { train.covers(place) }
  }
}

// A train changes slopes exactly when it's told to while all of it is in a dead end, and no
// vehicle moves as it does.
spec fn obeys_slope_rule(before: Train, order: Order, after: Train) -> Bool {
  if order is :change_slope and train.is_all_in_dead_end(before) {
    after.slope != before.slope
      and has_room_between(before.slope, after.slope, before.vehicles.size)
      and every place: Place { after.covers(place) == before.covers(place) }
  } else {
    after.slope == before.slope
  }
}

// Whether a dead end joins these slopes, and is long enough for this many vehicles.
spec fn has_room_between(from: Slope, to: Slope, vehicle_count: Int) -> Bool {
  DeadEnd.all.any(dead_end => track.joins(dead_end, from, to) and vehicle_count <= dead_end.size)
}

// A train's vehicles keep their order. One wagon may come or go, at the end that was named.
spec fn obeys_coupling_rule(before: Train, order: Order, outcome: Outcome, after: Train) -> Bool {
  match outcome {
    :collected(wagon) =>
      order is :collect(end) and is_extended(before, before.side_of(end), wagon, after)
    :dropped(wagon) | :delivered(wagon) =>
      order is :drop(end) and is_extended(after, before.side_of(end), wagon, before)
    else => after.vehicles == before.vehicles
  }
}

spec fn is_extended(short: Train, side: Side, wagon: Wagon, long: Train) -> Bool {
  match side {
    :west => long.vehicles == [Vehicle.wagon(wagon)] + short.vehicles
    :east => long.vehicles == short.vehicles + [Vehicle.wagon(wagon)]
  }
}

// Only `collect` and `drop` change the loose wagons.
spec fn obeys_wagon_rule(
  before: Railway,
  train: Train,
  order: Order,
  outcome: Outcome,
  after: Railway,
) -> Bool {
  match order {
    :collect(end) => obeys_collect_rule(before, train, train.side_of(end), outcome, after)
    :drop(end) => obeys_drop_rule(before, train, train.side_of(end), outcome, after)
    else => identical(after.loose, before.loose)
  }
}

// `collect` takes the loose wagon that touches that end, whenever there is one.
spec fn obeys_collect_rule(
  before: Railway,
  train: Train,
  side: Side,
  outcome: Outcome,
  after: Railway,
) -> Bool {
  place = touching_wagon(before, train, side)
    else return outcome is :nothing_to_collect and identical(after.loose, before.loose)

  outcome is :collected(wagon)
    and before.loose.get(place) == wagon
    and changes_just(before, place, none, after)
}

// At a village's points, the siding's wagon comes before the main line's.
spec fn touching_wagon(railway: Railway, train: Train, side: Side) -> Place? {
  end = train.columns().end(side)
  column = end + side.step
  if village_columns.has(column) and not village_columns.has(end) {
    in_siding = Place { track: :siding(train.slope), column }
    on_main_line = Place { track: :main(train.slope), column }
    if railway.loose.has(in_siding) { return in_siding }
    return if railway.loose.has(on_main_line) { on_main_line } else { none }
  }

  place = try track.place_at(train.slope, train.lane, column)
  if railway.loose.has(place) { place } else { none }
}

// `drop` uncouples the wagon at that end, whenever there is one. Unless that delivers it, it stays
// where it stood.
spec fn obeys_drop_rule(
  before: Railway,
  train: Train,
  side: Side,
  outcome: Outcome,
  after: Railway,
) -> Bool {
  match train.vehicle_at(side) {
    :engine => outcome is :nothing_to_drop and identical(after.loose, before.loose)
    :wagon(wagon) if is_in_village(train, side, wagon.destination) =>
      outcome == :delivered(wagon) and identical(after.loose, before.loose)
    :wagon(wagon) => outcome == :dropped(wagon)
      and track.place_at(train.slope, train.lane, train.columns().end(side)) is some(place)
      and changes_just(before, place, wagon, after)
  }
}

// Whether `wagon` is now what's loose at `place`, and all other loose wagons are as they were.
spec fn changes_just(before: Railway, place: Place, wagon: Wagon?, after: Railway) -> Bool {
  every other: Place {
    after.loose.get(other) == if other == place { wagon } else { before.loose.get(other) }
  }
}

spec fn is_in_village(train: Train, side: Side, village: Slope) -> Bool {
  train.slope == village and village_columns.has(train.columns().end(side))
}

// Dropping a wagon in its own village earns its fare, and nothing else earns anything.
spec fn pay_due(train: Train, order: Order) -> Int {
  :drop(end) = order else return 0
  side = train.side_of(end)
  :wagon(wagon) = train.vehicle_at(side) else return 0
  if is_in_village(train, side, wagon.destination) { wagon.fare } else { 0 }
}

fn distance_to_end_of_siding(train: Train) -> Distance? {
  if not train.may_take(:siding) { return none }
  heading = train.heading
  Distance.of((village_columns.end(heading) - train.columns().end(heading)) * heading.step)
}

// Moves a train ahead until it has gone `limit` lengths, or the next length isn't clear.
fn Railway.run(edit self, engine: Engine, wanted_lane: Lane, limit: Distance?) -> Outcome {
  require @trains.has(engine)

  // A train passes through nothing: all the track that it ran over was clear.
  claim is_path_clear(old self, (old @trains)[engine], @trains[engine])

  // It goes as far as it's said to have gone, and stops short only if something is in its way.
  claim result is :ran(lengths, obstacle)
    and @trains[engine].west_column
      == (old @trains)[engine].west_column + lengths * (old @trains)[engine].heading.step
    and (limit is none or limit is some(most) and lengths <= most)
    and if obstacle is none { lengths == limit } else { is_blocked(old self, @trains[engine]) }

  train = @trains[engine]
  lane = train.lane_for_run(wanted_lane)
  var distance: Size = 0, halted_by: Obstacle? = none
  while distance != limit and halted_by is none {
    decreases (track.reach(train.slope).last - distance, if halted_by is none { 1 } else { 0 })
    invariant train.place_beyond(train.heading, lane, distance) is not none
    invariant every column: Int {
      if is_within(train, distance, column) {
        track.place_at(train.slope, lane, column) is some(place) and is_clear(self, place)
      }
    }

    halted_by = @obstacle_at(train.place_beyond(train.heading, lane, distance + 1))
    if halted_by is none { distance += 1 }
  }

  @trains[engine].advance(lane, distance)
  :ran(distance, halted_by)
}

// Whether a column is one of the `distance` that lie just ahead of a train.
spec fn is_within(train: Train, distance: Int, column: Int) -> Bool {
  match train.heading {
    :west => train.columns().first - distance <= column < train.columns().first
    :east => train.columns().last < column <= train.columns().last + distance
  }
}

spec fn is_blocked(railway: Railway, train: Train) -> Bool {
  ahead = train.columns().end(train.heading) + train.heading.step
  place = track.place_at(train.slope, train.lane, ahead) else return true
  not is_clear(railway, place)
}

spec fn is_path_clear(railway: Railway, before: Train, after: Train) -> Bool {
  every column: Int {
    if after.columns().first <= column < before.columns().first
        or before.columns().last < column <= after.columns().last {
      track.place_at(after.slope, after.lane, column) is some(place) and is_clear(railway, place)
    }
  }
}

// At a village's points there may be a wagon on each lane, and then the siding's is taken.
fn Railway.collect(edit self, engine: Engine, end: End) -> Outcome {
  require @trains.has(engine)

  train = @trains[engine]
  side = train.side_of(end)
  lane: Lane = if @loose_beyond(train, side, :siding) is none { :main } else { :siding }
  place = @loose_beyond(train, side, lane) else return :nothing_to_collect
  wagon = @loose.swap_remove(place) else panic("the wagon was just found")
  @trains[engine].couple(side, lane, wagon)
  :collected(wagon)
}

// Where a loose wagon touches this end of the train by way of this lane, if one does.
pub fn Railway.loose_beyond(self, train: Train, side: Side, lane: Lane) -> Place? {
  place = try train.place_beyond(side, lane, 1)
  if train.may_take(lane) and @loose.has(place) { place } else { none }
}

fn Railway.drop(edit self, engine: Engine, end: End) -> Outcome {
  require @trains.has(engine)

  train = @trains[engine]
  side = train.side_of(end)
  :wagon(wagon) = train.vehicle_at(side) else return :nothing_to_drop
  place = train.place_of_end(side)
  if place.village() != wagon.destination {
    @leave_wagon(engine, side)
    return :dropped(wagon)
  }

  @trains[engine].uncouple(side)
  @deliveries.push(Delivery { wagon, engine, place })
  :delivered(wagon)
}
