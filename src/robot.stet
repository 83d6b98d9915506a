// How a robot chooses its orders. It's given only the line, which everyone can see, and it tries
// orders on copies of that, as a person does with `try`.
import ./orders { End, Order, Plan, orders_per_round }
import ./railway { Engine, Outcome, Railway }
import ./region { Region }
import ./track { Lane, Place, Side, Slope, neighbors, place_at, village_columns }
import ./train { Train, Wagon }

// What a robot reckons that an order is worth, when it weighs a higher fare against a longer route.
const soles_per_order = 4

// A wagon that's left standing blocks the line, so that counts as this many more orders.
const penalty_for_dropping = 3

// Thinking holds up every other game, and uses the memory of the connection that ran the round. So
// a search gives up once it has looked at this many positions, which takes about a millisecond.
const max_positions = 400

pub fn choose_orders(take railway: Railway, engine: Engine) -> Plan uses nothing {
  var trial = Trial { railway, engine }
  while trial.route.size < orders_per_round {
    orders_left = orders_per_round - trial.route.size
    start = Trial { railway: copy trial.railway, engine }
    route = quickest_delivery(start, orders_left) else route_to_fare(start) else give_way(start)
    trial = trial.then(route.first_items(orders_left))
  }

  trial.route
}

// Some orders, and how they'd leave the line if nobody else moved.
data Trial {
  railway: Railway,
  engine: Engine,
  route: List<Order> = [],
  outcome: Outcome = :waited,  // of the last order
  wagons_left_standing: Int = 0,
}

fn Trial.train(self) -> read Train { @railway.trains[@engine] }

fn Trial.then(self, more: [Order]) -> Trial {
  var trial = copy self
  for order in more {
    trial.outcome = trial.railway.carry_out(@engine, order)
    trial.route.push(order)
    if trial.outcome is :dropped(_) { trial.wagons_left_standing += 1 }
  }

  trial
}

// The shortest route to a delivery, if there's one of at most `limit` orders. This misses none.
fn quickest_delivery(start: Trial, limit: Int) -> List<Order>? {
  for size in 1..=limit {
    if delivery_after(start, size - 1) is some(route) { return route }
  }

  none
}

// Tries every way to give `count` more orders, and then drop a wagon in its village.
fn delivery_after(trial: Trial, count: Size) -> List<Order>? {
  decreases count

  if count == 0 {
    return trial.route + [Order.drop(try deliverable_end(trial.train()))]
  }

  for order in trial.next_orders(every_distance) {
    // allow(deep-input): `count` is less than the number of orders in a round.
    if delivery_after(trial.then([order]), count - 1) is some(route) { return route }
  }

  none
}

fn every_distance(clear: Size) -> List<Int> { List.filled_by(clear, i => i + 1) }

fn deliverable_end(train: Train) -> End? {
  End.all.first_where(end => {
    side = train.side_of(end)
    train.vehicle_at(side) is :wagon(wagon)
      and train.place_of_end(side).village() == wagon.destination
  })
}

// The route to one delivery that best repays its orders. If that's too hard to find, as when it
// takes a lot of shunting, a hasty search settles for a worse one.
fn route_to_fare(start: Trial) -> List<Order>? {
  region = Region(start.railway, start.engine)
  for haste in [1, 3] {
    route = search(
      start,
      distances_to_deliver,
      trial => trial.least_loss(region, haste),
      trial => trial.outcome is :delivered(_),
    )
    if route is not none { return route }
  }

  none
}

// With no fare in reach, a robot pulls into a village whose other track is empty, or else beside a
// loose wagon. Failing that, it backs away from any train that it touches. Then it waits.
fn give_way(start: Trial) -> List<Order> {
  route = nearby_passing_place(start, orders_per_round)?.route
    else park(start, Trial.can_be_passed)
    else park(start, Trial.has_pulled_in)
    else park(start, trial => not trial.touches_train())
    else []
  route + List.filled(orders_per_round, Order.wait)
}

// The easiest way to let trains by, if there's one of at most `count` more orders. Unlike `park`,
// this misses none.
fn nearby_passing_place(trial: Trial, count: Size) -> Trial? {
  decreases count

  if trial.can_be_passed() { return trial }
  if count == 0 { return none }

  // allow(deep-input): `count` is at most the number of orders in a round.
  trial.next_orders(every_distance)
    .filter_map(order => nearby_passing_place(trial.then([order]), count - 1))
    .min_by(found => found.effort())
}

fn park(start: Trial, is_good_place: fn(Trial) -> Bool) -> List<Order>? {
  search(start, distances_to_park, trial => trial.effort(), is_good_place)
}

// An A* search for the route with the least loss, if other trains stay where they are. It queues
// routes and replays them, since a trial takes far more memory.
fn search(
  start: Trial,
  distances: fn(Train, Size) -> List<Int>,
  least_loss: fn(Trial) -> Int?,
  is_goal: fn(Trial) -> Bool,
) -> List<Order>? {
  var queue = Heap.of([Candidate { loss: 0, route: [] }], is_better)
  var seen = Set<(Train, List<Place>)>()
  while queue.pop(is_better) is some(best) {
    trial = start.then(best.route)
    if is_goal(trial) { return best.route }
    if seen.size == max_positions { return none }
    if not seen.add((trial.train(), trial.railway.loose.keys())) { continue }

    for order in trial.next_orders(clear => distances(trial.train(), clear)) {
      next = trial.then([order])
      if least_loss(next) is some(loss) {
        queue.push(Candidate { loss, route: next.route }, is_better)
      }
    }
  }

  none
}

data Candidate { loss: Int, route: List<Order> }

// Of two that promise the same, the longer route has less left to find.
fn is_better(a: Candidate, b: Candidate) -> Bool {
  (a.loss, -a.route.size) < (b.loss, -b.route.size)
}

// It's worth running as far as the track is clear, or just far enough to deliver a wagon.
fn distances_to_deliver(train: Train, clear: Size) -> List<Int> {
  var distances: List<Int> = [clear]
  entrance = village_columns.end(train.heading.opposite())
  for i, vehicle in train.vehicles {
    if vehicle is :wagon(wagon) and wagon.destination == train.slope {
      distances.push((entrance - (train.west_column + i)) * train.heading.step)
    }
  }

  distances.filter(distance => 1 <= distance <= clear)
}

// It's worth running as far as the track is clear, just into a village, or just clear of a train.
fn distances_to_park(train: Train, clear: Size) -> List<Int> {
  rear = train.heading.opposite()
  into_village = (village_columns.end(rear) - train.columns().end(rear)) * train.heading.step
  [clear, into_village, 1].filter(distance => 1 <= distance <= clear)
}

// Whether the train is all on one lane of a village, with no train touching it or on the other.
fn Trial.has_pulled_in(self) -> Bool {
  train = @train()
  is_in_village = Side.all.all(side => village_columns.has(train.columns().end(side)))
  is_other_lane_free =
    @railway.trains.all((_, other) => other.slope != train.slope or other.may_take(train.lane))
  is_in_village and is_other_lane_free and not @touches_train()
}

// Whether the train has pulled in, and no loose wagon is on the village's other lane either.
fn Trial.can_be_passed(self) -> Bool {
  train = @train()
  @has_pulled_in() and @railway.loose.all((place, _) => {
    place.village() != train.slope or place == place_at(train.slope, train.lane, place.column)
  })
}

// At the points of a village or a dead end, the other train may be on either track.
fn Trial.touches_train(self) -> Bool {
  train = @train()
  for i in 0..train.vehicles.size {
    for place in neighbors(train.place_of(i)) {
      if @railway.obstacle_at(place) is some(:train(other)) and other != @engine { return true }
    }
  }

  false
}

fn Trial.effort(self) -> Int { @route.size + penalty_for_dropping * @wagons_left_standing }

// The cost of the orders less the fare, for the best delivery that this trial might lead to.
// Each order that's still to come counts `haste` times. Returns none if trains block every fare.
fn Trial.least_loss(self, region: Region, haste: Int) -> Int? {
  if @outcome is :delivered(wagon) { return soles_per_order * @effort() - wagon.fare }

  @jobs(region)
    .filter(job => region.villages.has(job.wagon.destination))
    .map(job => soles_per_order * (@effort() + haste * job.order_count) - job.wagon.fare)
    .min()
}

// A wagon, and about how many more orders it would take to deliver it on a clear line.
data Job { wagon: Wagon, order_count: Int }

fn Trial.jobs(self, region: Region) -> List<Job> {
  var jobs = List<Job>()
  train = @train()
  for vehicle in train.vehicles {
    :wagon(wagon) = vehicle else continue
    jobs.push(Job { wagon, order_count: orders_to_reach(train, wagon.destination) + 1 })
  }

  for place, wagon in @railway.loose {
    if not region.places.has(place) { continue }
    origin = match place.track {
      :main(slope) | :siding(slope) => slope
      :dead_end(dead_end) => dead_end.below
    }

    // Besides the dead ends on the way, there's a collect, a last run and a drop.
    haul = 2 * (Int(wagon.destination) - Int(origin)).abs() + 3
    jobs.push(Job { wagon, order_count: orders_to_reach(train, origin) + haul })
  }

  jobs
}

// Each dead end on the way takes a switch, and a run out of it.
fn orders_to_reach(train: Train, village: Slope) -> Int {
  climb = Int(village) - Int(train.slope)
  if climb == 0 {
    return if train.dead_end() is none { 0 } else { 1 }
  }

  exit = train.slope.side_toward(village)
  approach = if train.dead_end()?.side == exit { 0 } else if train.heading == exit { 1 } else { 2 }
  approach + 2 * climb.abs()
}

// The orders that would do something next. `distances` chooses the runs, given how far the track is
// clear. A second run in a row is left out, since one longer run would do as well.
fn Trial.next_orders(self, distances: fn(Size) -> List<Int>) -> List<Order> {
  var all = @standing_orders()
  if @outcome is :ran(_, _) { return all }
  for lane in @lanes_ahead() {
    for distance in distances(@clear_distance(lane)) {
      all.push(if lane is :main { :go(distance) } else { :siding(distance) })
    }
  }

  all
}

// The orders other than runs that would do something here.
fn Trial.standing_orders(self) -> List<Order> {
  train = @train()
  var all: List<Order> = [:change_ends]
  if train.dead_end() is not none { all.push(:change_slope) }
  for end in End.all {
    side = train.side_of(end)
    if Lane.all.any(lane => @railway.loose_beyond(train, side, lane) is not none) {
      all.push(:collect(end))
    }

    if train.vehicle_at(side) is :wagon(_) { all.push(:drop(end)) }
  }

  all
}

// There's only a choice for a train that faces the village's points.
fn Trial.lanes_ahead(self) -> List<Lane> {
  train = @train()
  faces_points = match train.heading {
    :west => train.columns().first > village_columns.last
    :east => train.columns().last < village_columns.first
  }

  if faces_points { [:main, :siding] } else { [:main] }
}

// How far the train could run.
fn Trial.clear_distance(self, wanted_lane: Lane) -> Size {
  train = @train()
  lane = train.lane_for_run(wanted_lane)
  var distance: Size = 0
  while @railway.obstacle_at(train.place_beyond(train.heading, lane, distance + 1)) is none {
    distance += 1
  }

  distance
}
