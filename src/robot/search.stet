// How a robot looks for orders that reach a goal, whatever that is.
part of robot

// Thinking holds up every other game, and uses the memory of the connection that ran the round. So
// a search gives up once it has looked at this many positions, which takes about a millisecond.
const max_positions = 400

// Tries every way to give up to `count` more orders, and returns the cheapest that reaches the
// goal, or the first of those that tie. Unlike `search`, this misses none. Each order has to add at
// least 1 to `cost`.
fn cheapest_within(
  trial: Trial,
  count: Size,
  cost: fn(Trial) -> Int,
  is_goal: fn(Trial) -> Bool,
) -> Trial? {
  decreases count

  if is_goal(trial) { return trial }
  if count == 0 { return none }

  var best: Trial? = none, max_orders: Int = count
  for order in trial.next_orders(every_distance) {
    if max_orders < 1 { break }

    // allow(deep-input): `count` is at most the number of orders in a round.
    found = cheapest_within(trial.then([order]), max_orders - 1, cost, is_goal) else continue
    if best is some(earlier) and cost(earlier) <= cost(found) { continue }
    max_orders = min(max_orders, cost(found) - cost(trial) - 1)  // More couldn't be cheaper.
    best = found
  }

  best
}

fn every_distance(clear: Size) -> List<Int> { List.filled_by(clear, i => i + 1) }

// An A* search for the route with the least loss, if other trains stay where they are. It queues
// routes and replays them, since a trial takes far more memory.
fn search(
  start: Trial,
  distances: fn(Train, Size) -> List<Int>,
  least_loss: fn(Trial) -> Int?,
  is_goal: fn(Trial) -> Bool,
) -> List<Order>? {
  var queue = Heap.of([Candidate { loss: 0, route: [] }], is_better)
  var seen = Set<(Train, List<Place>)>()
  while queue.pop(is_better) is some(best) {
    trial = start.then(best.route)
    if is_goal(trial) { return best.route }
    if seen.size == max_positions { return none }
    if not seen.add((trial.train(), trial.railway.loose.keys())) { continue }

    for order in trial.next_orders(clear => distances(trial.train(), clear)) {
      next = trial.then([order])
      if least_loss(next) is some(loss) {
        queue.push(Candidate { loss, route: next.route }, is_better)
      }
    }
  }

  none
}

data Candidate { loss: Int, route: List<Order> }

// Of two that promise the same, the longer route has less left to find.
fn is_better(a: Candidate, b: Candidate) -> Bool {
  (a.loss, -a.route.size) < (b.loss, -b.route.size)
}
