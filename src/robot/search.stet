// How a robot looks for orders that reach a goal, whatever that is.
part of robot

// Thinking holds up every other game, and uses the memory of the connection that ran the round. So
// a search gives up once it has looked at this many positions, which takes about a millisecond.
const max_positions = 400

fn every_distance(clear: Size) -> List<Int> { List.filled_by(clear, i => i + 1) }

// An A* search for the route with the least loss, if other trains stay where they are. It queues
// routes and replays them, since a trial takes far more memory.
fn search(
  start: Trial,
  distances: fn(Train, Size) -> List<Int>,
  least_loss: fn(Trial) -> Int?,
  is_goal: fn(Trial) -> Bool,
) -> List<Order>? {
  var queue = Heap.of([Candidate { loss: 0, route: [] }], is_better)
  var seen = Set<(Train, List<Place>)>()
  while queue.pop(is_better) is some(best) {
    trial = start.then(best.route)
    if is_goal(trial) { return best.route }
    if seen.size == max_positions { return none }
    if not seen.add((trial.train(), trial.railway.loose.keys())) { continue }

    for order in trial.next_orders(clear => distances(trial.train(), clear)) {
      next = trial.then([order])
      if least_loss(next) is some(loss) {
        queue.push(Candidate { loss, route: next.route }, is_better)
      }
    }
  }

  none
}

data Candidate { loss: Int, route: List<Order> }

// Of two that promise the same, the longer route has less left to find.
fn is_better(a: Candidate, b: Candidate) -> Bool {
  (a.loss, -a.route.size) < (b.loss, -b.route.size)
}
