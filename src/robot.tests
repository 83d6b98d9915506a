import random
import tasks
import ./game { Game, Move, robot_names }
import ./railway { obey }
import ./track { Slope, Track }

// Lets a robot drive for a round, with nobody else moving, and returns its orders.
fn Railway.drive(edit self, engine: Engine) -> Text {
  line = orders.to_line(choose_orders(self, engine))
  obey(edit self, engine, line)
  line
}

// Plays a whole game of robots beside Ann, who only waits after her `opening`. `watch` is given the
// line as each round opened, and that round's moves. Returns the game as it ended.
fn play_beside_ann(
  robot_count: Int,
  seed: Int,
  opening: Str = "wait, wait, wait",
  watch: fn(Railway, [Move]),
) -> Game {
  var game = Game(["ann"] + robot_names[..robot_count], u64(seed))
  while not game.is_over() {
    opened = copy game.railway
    game.submit_for_robots()
    game.submit("ann", orders.parse(if game.round == 1 { opening } else { "wait, wait, wait" }))
    watch(opened, game.play_round())
  }

  game
}

fn delivers(take railway: Railway, engine: Engine, all: [Order]) -> Bool {
  all.any(order => railway.carry_out(engine, order) is :delivered(_))
}

// Every order that a player could give. No slope has room for a run of over 16.
fn every_order() -> List<Order> {
  var all = orders.parse(
    "go, siding, reverse, switch, collect front, collect rear, drop front, drop rear, wait"
  )
  for distance in 1..=16 { all.extend([:go(distance), :siding(distance)]) }
  all
}

// The slow and obvious search. Only a drop delivers, so the last order is one of those.
fn can_deliver_in_three(railway: Railway, engine: Engine) -> Bool {
  all = every_order()
  all.any(first => all.any(second => End.all.any(end => {
    delivers(railway, engine, [first, second, :drop(end)])
  })))
}

// A line after some random orders, so trains are of any length and wagons stand anywhere.
// Wagons are often bound for the village that they appear in, to make deliveries common.
fn muddled_line(seed: u64, max_orders: Int) -> Railway {
  var rng = random.new(seed), railway = Railway()
  for i, slope in rng.sample(Slope.all, rng.between(1, 4)) {
    railway.add_train(i + 1, slope, Slope.all[rng.below(5)], 20)
  }

  all = every_order()
  for _ in 0..rng.below(max_orders) {
    slope = Slope.all[rng.below(5)]
    if railway.is_siding_empty(slope) {
      destination = if rng.chance(0.5) { slope } else { Slope.all[rng.below(5)] }
      railway.add_wagon(slope, destination, 10 * rng.between(2, 5))
    }

    order = all[rng.below(if rng.chance(0.7) { 8 } else { all.size })]
    _ = railway.carry_out(rng.between(1, railway.trains.size), order)
  }

  railway
}

test "if some three orders would deliver a wagon, a robot's do" (seed: u64) {
  set_time_limit(120s)
  railway = muddled_line(seed, max_orders: 150)
  for engine, _ in railway.trains {
    expect delivers(railway, engine, choose_orders(railway, engine))
      == can_deliver_in_three(railway, engine)
  }
}

test "a robot delivers a wagon that it can only couple by stopping just past the points" {
  var railway = Railway()
  railway.add_train(1, :chicla, :chicla, 20)
  railway.add_train(2, :belen, :dorada, 30)
  railway.add_wagon(:chicla, :arani, 30)

  // In Chicla's siding, this leaves its own wagon on column 10, behind Arani's on column 8.
  obey(edit railway, 1, "reverse, go 2, reverse, siding, collect front, go 1")
  railway.remove_engine(1)
  obey(edit railway, 2, "go, switch")
  expect orders.to_line(choose_orders(railway, 2)) == "go 10, collect rear, drop rear"
}

test "a robot goes on to a second delivery in the same round" {
  var railway = Railway()
  railway.add_train(1, :belen, :belen, 20)
  railway.add_wagon(:belen, :belen, 30)
  obey(edit railway, 1, "go 3, reverse, siding, collect front, reverse, go 1, reverse")
  expect orders.to_line(choose_orders(railway, 1)) == "drop front, go 1, drop front"
}

test "a robot passes up a fare that a train blocks, and goes for one that it can reach" {
  var railway = Railway()
  railway.add_train(1, :belen, :chicla, 20)
  railway.add_train(2, :dorada, :arani, 40)
  railway.add_wagon(:chicla, :espinar, 30)
  obey(edit railway, 1, "go 2")
  for _ in 0..4 { _ = railway.drive(2) }
  expect railway.deliveries.map(delivery => delivery.wagon.destination) == [Slope.espinar]
}

test "a robot that's too long for a dead end leaves a wagon behind" {
  var railway = Railway()
  railway.add_train(1, :belen, :arani, 20)
  obey(edit railway, 1, "go 3, reverse")
  for _ in 0..2 {
    railway.add_wagon(:belen, :arani, 20)
    obey(edit railway, 1, "siding, collect front, reverse, go 2, reverse")
  }

  expect railway.trains[1].vehicles.size == 4
  for _ in 0..3 { _ = railway.drive(1) }
  expect railway.earnings(1) > 0
}

test "in a whole game beside a person who waits, a robot never misses a delivery" {
  set_time_limit(120s)
  game = play_beside_ann(robot_count: 1, seed: each(0..3), (railway, moves) => {
    expect moves.any(move => move.outcome is :delivered(_)) == can_deliver_in_three(railway, 2)
  })

  expect game.leaders() == ["robot-1"]
}

test "a robot whose every fare is blocked pulls into a village, and the other train gets by" {
  var railway = Railway()
  railway.add_train(1, :belen, :chicla, 20)
  railway.add_train(2, :chicla, :arani, 30)
  obey(edit railway, 1, "go, switch, go 4")
  obey(edit railway, 2, "go")
  expect railway.drive(2) == "reverse, go 1, wait"
  expect railway.carry_out(1, :siding(6)) == :ran(6, none)
  for _ in 0..3 { _ = railway.drive(2) }
  expect railway.earnings(2) == 30
}

test "a robot that can't get to a village still backs away from a train that it touches" {
  var railway = Railway()
  railway.add_train(1, :belen, :chicla, 20)
  railway.add_train(2, :chicla, :arani, 30)
  obey(edit railway, 1, "go, switch, go 3")
  obey(edit railway, 2, "go")

  // This closes the way back to Belen's village.
  railway.add_train(3, :belen, :chicla, 20)
  obey(edit railway, 3, "go 4")
  expect railway.drive(1) == "reverse, go 3, wait"
  expect railway.drive(1) == "wait, wait, wait"
}

test "two robots that meet nose to nose get past each other, wherever they meet" {
  var railway = Railway()
  railway.add_train(1, :belen, :dorada, 30)
  railway.add_train(2, :chicla, :arani, 30)
  obey(edit railway, 2, "reverse, go, reverse")
  obey(edit railway, 1, "go, switch, go {each(1..=13)}")
  obey(edit railway, 2, "go")
  for round in 0..8 {
    engines: [Engine; 2] = if round % 2 == 0 { [1, 2] } else { [2, 1] }
    plans = engines.map(engine => choose_orders(railway, engine))
    for step in 0..3 {
      for i, engine in engines { _ = railway.carry_out(engine, plans[i][step]) }
    }
  }

  expect railway.deliveries.size == 2
}

test "however cluttered the line is, a robot thinks in a quarter of a connection's memory" (
  seed: u64,
) {
  set_time_limit(120s)
  railway = muddled_line(seed, max_orders: 3000)
  for engine, _ in railway.trains {
    limits = tasks.Limits { memory: 1 << 20 }
    expect tasks.isolated(limits: limits, () => choose_orders(railway, engine).size) == 3
  }
}

test "at the points, a robot notices a train on either lane, whichever it took last" {
  var railway = Railway()
  railway.add_train(1, :belen, :chicla, 20)
  railway.add_train(2, :chicla, :arani, 30)
  obey(edit railway, 2, "go 1")
  obey(edit railway, 1, "go, switch, {each("go 5", "siding 5")}")
  expect Trial { railway, engine: 1 }.touches_train()
}

// Lines on which trains start on neighboring slopes, and keep running into each other.
fn jammed_lines(seed: u64) -> List<Railway> {
  var rng = random.new(seed), railway = Railway(), lines = List<Railway>()
  count = rng.between(2, 4)
  lowest = rng.between(0, 5 - count)
  for i in 0..count {
    railway.add_train(i + 1, Slope.all[lowest + i], Slope.all[rng.below(5)], 20)
  }

  for slope in rng.sample(Slope.all, 4) { railway.add_wagon(slope, Slope.all[rng.below(5)], 20) }

  for _ in 0..60 {
    run = "{["go", "siding"][rng.below(2)]} {rng.between(1, 13)}"
    moves: List<Text> = [
      run,
      "reverse, {run}",
      "go, switch, {run}",
      "go, switch, {run}",
      "go, switch, go",
      "siding, collect front, {run}",
      "drop rear, {run}",
    ]
    obey(edit railway, rng.between(1, count), moves[rng.below(moves.size)])
    lines.push(railway)
  }

  lines
}

// Whether either train would halt the other at once, however it faced and the points were set.
fn are_touching(railway: Railway, one: Engine, other: Engine) -> Bool {
  [(one, other), (other, one)].any(((mover, blocker)) => {
    [Order.go(1), :siding(1)].any(run => {
      var turned = copy railway
      [Order.wait, :change_ends, :change_slope].any(turn => {
        _ = turned.carry_out(mover, turn)
        var tried = copy turned
        tried.carry_out(mover, run) == :ran(0, :train(blocker))
      })
    })
  })
}

fn is_clear_of_trains(railway: Railway, engine: Engine) -> Bool {
  railway.trains.all((other, _) => not are_touching(railway, engine, other))
}

// The slow and obvious search, of every order from every position that's reached.
fn can_reach_in_three(
  railway: Railway,
  engine: Engine,
  is_goal: fn(Railway, Engine) -> Bool,
) -> Bool {
  var reached: List<Railway> = [railway]
  for _ in 0..3 {
    var next = Map<(Train, List<Place>), Railway>()
    for earlier in reached {
      for order in every_order() {
        var later = earlier
        _ = later.carry_out(engine, order)
        next[(later.trains[engine], later.loose.keys())] = later
      }
    }

    reached = next.values()
  }

  reached.any(later => is_goal(later, engine))
}

test "a robot never waits against a train when it could get clear" (seed: u64) {
  set_time_limit(120s)
  for line in jammed_lines(seed) {
    for engine, _ in line.trains {
      var railway = copy line
      if railway.drive(engine).ends_with("wait") and not is_clear_of_trains(railway, engine) {
        expect not can_reach_in_three(railway, engine, is_clear_of_trains)
      }
    }
  }
}

test "a robot that has given way moves again when a wagon appears beside it" {
  var railway = Railway()
  railway.add_train(1, :belen, :chicla, 20)
  railway.add_train(2, :dorada, :chicla, 20)
  obey(edit railway, 1, "go, switch, go 2")
  obey(edit railway, 2, "go, switch, go 8, drop front")
  expect railway.drive(2) == "wait, wait, wait"

  railway.add_wagon(:chicla, :arani, 30)
  expect railway.drive(2) == "go 2, reverse, siding 1"
  expect railway.carry_out(1, :go(none)) is :ran(_, some(:buffers))
}

// The other track of the village that all of a train is in, if it is.
fn track_beside(train: Train) -> List<Place>? {
  if train.columns().first < 8 or train.columns().last > 10 { return none }
  other: Track = if train.place_of(0).track is :main(_) {
    :siding(train.slope)
  } else {
    :main(train.slope)
  }

  [8, 9, 10].map(column => Place { track: other, column })
}

fn is_out_of_the_way(railway: Railway, engine: Engine) -> Bool {
  beside = track_beside(railway.trains[engine]) else return false
  beside.all(place => railway.obstacle_at(place) is none) and is_clear_of_trains(railway, engine)
}

// Unless the robot is after a fare, its orders get it out of the way if any three would.
fn expect_to_give_way(take railway: Railway, engine: Engine) {
  start = Trial { railway, engine }
  if (quickest_delivery(start, 3) else route_to_fare(start)) is not none { return }
  _ = railway.drive(engine)
  expect is_out_of_the_way(railway, engine)
    or not can_reach_in_three(start.railway, engine, is_out_of_the_way)
}

test "a robot that gives way leaves a track empty, if any three orders would" (seed: u64) {
  set_time_limit(120s)
  for line in jammed_lines(seed) {
    for engine, _ in line.trains { expect_to_give_way(line, engine) }
  }
}

test "in 300 games, a robot makes room for a person who waits at the foot of Chicla's slope" {
  set_time_limit(120s)
  for seed in 0..300 {
    _ = play_beside_ann(robot_count: 1, seed, opening: "go, switch, go 2", (railway, _) => {
      expect_to_give_way(railway, 2)
    })
  }
}

// What each robot earns on average over a hundred games, beside a person who only waits.
fn average_earnings(robot_count: Int) -> List<Int> {
  var totals = List.filled(robot_count, 0)
  for seed in 0..100 {
    game = play_beside_ann(robot_count, seed, (_, _) => {})
    for i in 0..robot_count { totals[i] += game.railway.earnings(i + 2) }
  }

  totals.map(total => total / 100)
}

test "a lone robot averages at least 180 soles" {
  set_time_limit(120s)
  expect average_earnings(1)[0] >= 180
}

test "three robots average at least 85 soles each" {
  set_time_limit(120s)
  expect average_earnings(3).all(average => average >= 85)
}
