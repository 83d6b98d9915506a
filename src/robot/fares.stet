// Which wagon a robot delivers next, and by what route.
part of robot

// What a robot reckons that an order is worth, when it weighs a higher fare against a longer route.
const soles_per_order = 4

// The shortest route to a delivery, if there's one of at most `limit` orders. This misses none.
fn quickest_delivery(start: Trial, limit: Int) -> List<Order>? {
  arrival = try cheapest_within(
    start,
    limit - 1,
    trial => trial.route.size,
    trial => deliverable_end(trial.train()) is not none,
  )
  arrival.route + [Order.drop(try deliverable_end(arrival.train()))]
}

fn deliverable_end(train: Train) -> End? {
  End.all.first_where(end => {
    side = train.side_of(end)
    train.vehicle_at(side) is :wagon(wagon)
      and train.place_of_end(side).village() == wagon.destination
  })
}

// The route to one delivery that best repays its orders. If that's too hard to find, as when it
// takes a lot of shunting, a hasty search settles for a worse one.
fn route_to_fare(start: Trial) -> List<Order>? {
  region = Region(start.railway, start.engine)
  for haste in [1, 3] {
    route = search(
      start,
      distances_to_deliver,
      trial => trial.least_loss(region, haste),
      trial => trial.outcome is :delivered(_),
    )
    if route is not none { return route }
  }

  none
}

// It's worth running as far as the track is clear, or just far enough to deliver a wagon.
fn distances_to_deliver(train: Train, clear: Size) -> List<Int> {
  var distances: List<Int> = [clear]
  entrance = village_columns.end(train.heading.opposite())
  for i, vehicle in train.vehicles {
    if vehicle is :wagon(wagon) and wagon.destination == train.slope {
      distances.push((entrance - (train.west_column + i)) * train.heading.step)
    }
  }

  distances.filter(distance => 1 <= distance <= clear)
}

// The cost of the orders less the fare, for the best delivery that this trial might lead to.
// Each order that's still to come counts `haste` times. Returns none if trains block every fare.
fn Trial.least_loss(self, region: Region, haste: Int) -> Int? {
  if @outcome is :delivered(wagon) { return soles_per_order * @effort() - wagon.fare }

  @jobs(region)
    .filter(job => region.villages.has(job.wagon.destination))
    .map(job => soles_per_order * (@effort() + haste * job.order_count) - job.wagon.fare)
    .min()
}

// A wagon, and about how many more orders it would take to deliver it on a clear line.
data Job { wagon: Wagon, order_count: Int }

fn Trial.jobs(self, region: Region) -> List<Job> {
  var jobs = List<Job>()
  train = @train()
  for vehicle in train.vehicles {
    :wagon(wagon) = vehicle else continue
    jobs.push(Job { wagon, order_count: orders_to_reach(train, wagon.destination) + 1 })
  }

  for place, wagon in @railway.loose {
    if not region.places.has(place) { continue }
    origin = match place.track {
      :main(slope) | :siding(slope) => slope
      :dead_end(dead_end) => dead_end.below
    }

    // Besides the dead ends on the way, there's a collect, a last run and a drop.
    haul = 2 * (Int(wagon.destination) - Int(origin)).abs() + 3
    jobs.push(Job { wagon, order_count: orders_to_reach(train, origin) + haul })
  }

  jobs
}

// Each dead end on the way takes a switch, and a run out of it.
fn orders_to_reach(train: Train, village: Slope) -> Int {
  climb = Int(village) - Int(train.slope)
  if climb == 0 {
    return if train.dead_end() is none { 0 } else { 1 }
  }

  exit = train.slope.side_toward(village)
  approach = if train.dead_end()?.side == exit { 0 } else if train.heading == exit { 1 } else { 2 }
  approach + 2 * climb.abs()
}
