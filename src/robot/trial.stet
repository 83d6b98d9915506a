// Orders that are tried on a copy of the line, and which ones are worth trying next.
part of robot

// A wagon that's left standing blocks the line, so that counts as this many more orders.
const penalty_for_dropping = 3

// Some orders, and how they'd leave the line if nobody else moved.
data Trial {
  railway: Railway,
  engine: Engine,
  route: List<Order> = [],
  outcome: Outcome = :waited,  // of the last order
  wagons_left_standing: Int = 0,
}

fn Trial.train(self) -> read Train { @railway.trains[@engine] }

fn Trial.effort(self) -> Int { @route.size + penalty_for_dropping * @wagons_left_standing }

fn Trial.then(self, more: [Order]) -> Trial {
  var trial = copy self
  for order in more {
    trial.outcome = trial.railway.carry_out(@engine, order)
    trial.route.push(order)
    if trial.outcome is :dropped(_) { trial.wagons_left_standing += 1 }
  }

  trial
}

// The orders that would do something next. `distances` chooses the runs, given how far the track is
// clear. A second run in a row is left out, since one longer run would do as well.
fn Trial.next_orders(self, distances: fn(Size) -> List<Int>) -> List<Order> {
  var all = @standing_orders()
  if @outcome is :ran(_, _) { return all }
  for lane in @lanes_ahead() {
    for distance in distances(@clear_distance(lane)) {
      all.push(if lane is :main { :go(distance) } else { :siding(distance) })
    }
  }

  all
}

// The orders other than runs that would do something here.
fn Trial.standing_orders(self) -> List<Order> {
  train = @train()
  var all: List<Order> = [:change_ends]
  if train.dead_end() is not none { all.push(:change_slope) }
  for end in End.all {
    side = train.side_of(end)
    if Lane.all.any(lane => @railway.loose_beyond(train, side, lane) is not none) {
      all.push(:collect(end))
    }

    if train.vehicle_at(side) is :wagon(_) { all.push(:drop(end)) }
  }

  all
}

// There's only a choice for a train that faces the village's points.
fn Trial.lanes_ahead(self) -> List<Lane> {
  train = @train()
  faces_points = match train.heading {
    :west => train.columns().first > village_columns.last
    :east => train.columns().last < village_columns.first
  }

  if faces_points { [:main, :siding] } else { [:main] }
}

// How far the train could run.
fn Trial.clear_distance(self, wanted_lane: Lane) -> Size {
  train = @train()
  lane = train.lane_for_run(wanted_lane)
  var distance: Size = 0
  while @railway.obstacle_at(train.place_beyond(train.heading, lane, distance + 1)) is none {
    distance += 1
  }

  distance
}
