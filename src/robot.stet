// How a robot chooses its orders. It's given only the line, which everyone can see, and it tries
// orders on copies of that, as a person does with `try`.
import ./orders { End, Order, Plan, orders_per_round }
import ./railway { Engine, Outcome, Railway }
import ./track { Lane }
import ./train { Train }

pub fn choose_orders(take railway: Railway, engine: Engine) -> Plan {
  var plan = List<Order>()
  while plan.size < orders_per_round {
    orders_left = orders_per_round - plan.size
    route = quickest_delivery(railway, engine, orders_left) else [:wait]
    for order in route.first_items(orders_left) {
      _ = railway.carry_out(engine, order)
      plan.push(order)
    }
  }

  plan
}

// Some orders, and how they'd leave the line if nobody else moved.
data Trial { railway: Railway, engine: Engine, route: List<Order> = [], outcome: Outcome = :waited }

fn Trial.train(self) -> read Train { @railway.trains[@engine] }

fn Trial.then(self, order: Order) -> Trial {
  var railway = @railway
  outcome = railway.carry_out(@engine, order)
  Trial { railway, engine: @engine, route: @route + [order], outcome }
}

// The shortest route to a delivery, if there's one of at most `limit` orders. This misses none.
fn quickest_delivery(railway: Railway, engine: Engine, limit: Int) -> List<Order>? {
  var trials: List<Trial> = [Trial { railway, engine }]
  for size in 1..=limit {
    for trial in trials {
      if deliverable_end(trial.train()) is some(end) { return trial.route + [Order.drop(end)] }
    }

    if size < limit { trials = trials.flat_map(trial => trial.every_step()) }
  }

  none
}

fn deliverable_end(train: Train) -> End? {
  End.all.first_where(end => {
    side = train.side_of(end)
    train.vehicle_at(side) is :wagon(wagon)
      and train.place_of_end(side).village() == wagon.destination
  })
}

// Each thing that one more order can do, apart from a second run in a row, which gets no nearer to
// a delivery than one longer run does.
fn Trial.every_step(self) -> List<Trial> {
  var steps = @standing_orders().map(order => @then(order))
  if @outcome is :ran(_, _) { return steps }
  for lane in @lanes_ahead() {
    for distance in 1..=@clear_distance(lane) { steps.push(@then(run(lane, distance))) }
  }

  steps
}

// The orders other than runs that would do something here.
fn Trial.standing_orders(self) -> List<Order> {
  train = @train()
  var all: List<Order> = [:change_ends]
  if train.dead_end() is not none { all.push(:change_slope) }
  for end in End.all {
    side = train.side_of(end)
    if Lane.all.any(lane => @railway.loose_beyond(train, side, lane) is not none) {
      all.push(:collect(end))
    }

    if train.vehicle_at(side) is :wagon(_) { all.push(:drop(end)) }
  }

  all
}

// There's only a choice for a train that faces the village's points.
fn Trial.lanes_ahead(self) -> List<Lane> {
  train = @train()
  faces_points = match train.heading {
    :west => train.columns().first > track.village_columns.last
    :east => train.columns().last < track.village_columns.first
  }

  if faces_points { [:main, :siding] } else { [:main] }
}

// How far the train could run. Between a village's points it keeps to its lane, whatever it's told.
fn Trial.clear_distance(self, wanted_lane: Lane) -> Int {
  train = @train()
  lane = if train.may_take(wanted_lane) { wanted_lane } else { train.lane }
  var distance = 0
  while @railway.obstacle_at(train.place_beyond(train.heading, lane, distance + 1)) is none {
    distance += 1
  }

  distance
}

fn run(lane: Lane, distance: orders.Distance) -> Order {
  if lane is :main { :go(distance) } else { :siding(distance) }
}
