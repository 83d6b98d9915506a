fn Game.send(edit self, player: Str, line: Str) {
  @submit(player, Plan.of(orders.parse(line)) else panic("a plan has three orders"))
}

fn players(count: Int) -> List<Text> { List.filled_by(count, i => ["ann", "bob", "cat", "dan"][i]) }

test "a game starts with a train for each player, and four loose wagons" {
  count = each(2..5)
  game = Game(players(count), u64(each(0..10)))
  expect game.railway.trains.size == count
  expect game.railway.loose.size == 4
  for place, wagon in game.railway.loose {
    :siding(origin) = place.track else panic("a new wagon blocks the main line")
    expect wagon.destination != origin
    expect wagon.fare == [20, 30, 40, 50][(Int(wagon.destination) - Int(origin)).abs() - 1]
  }
}

test "each engine starts in its own village, and can deliver its first wagon unhindered" {
  var game = Game(players(4), 1)
  expect game.seats.map(seat => (seat.player, seat.engine, game.railway.trains[seat.engine].slope))
    == [("ann", 1, :belen), ("bob", 2, :dorada), ("cat", 3, :arani), ("dan", 4, :espinar)]

  for player in ["ann", "bob"] { game.send(player, "go, switch, go 6") }
  for player in ["cat", "dan"] { game.send(player, "go, switch, go 5") }
  _ = game.play_round()
  for player in players(4) { game.send(player, "drop front, wait, wait") }
  _ = game.play_round()

  deliveries = game.railway.deliveries.sorted_by(delivery => delivery.engine)
  expect deliveries.map(each => (each.engine, each.wagon.destination, each.wagon.fare))
    == [(1, :chicla, 20), (2, :chicla, 20), (3, :belen, 20), (4, :dorada, 20)]
}

test "a wagon that's collected is replaced before the next round" {
  var game = Game(players(2), u64(each(0..10)))
  new_wagons = if game.railway.is_siding_empty(:belen) { 0 } else { 1 }
  game.send("ann", "go 3, reverse, siding")
  _ = game.play_round()
  expect game.railway.next_wagon_id == 6

  game.send("ann", "collect front, wait, wait")
  _ = game.play_round()
  expect game.railway.next_wagon_id == 6 + new_wagons
  expect game.railway.loose.size == 4
}

test "a new wagon may be in any siding, and bound for any other village" {
  var jobs = Set<(Slope?, Slope)>()
  for seed in 0..50 {
    for place, wagon in Game(players(2), u64(seed)).railway.loose {
      jobs.add((place.village(), wagon.destination))
    }
  }

  expect jobs.size == 5 * 4
}

test "orders are interleaved, and the first move passes on each round" {
  var game = Game(players(3), 1)
  game.send("cat", "go 1, go 2, go 3")
  game.send("ann", "reverse, reverse, switch")
  expect not game.has_all_plans()
  expect game.play_round().map(move => "{move.player} {move.order.words()}").join("; ")
    == "ann reverse; bob wait; cat go 1; ann reverse; bob wait; cat go 2; ann switch; bob wait; cat go 3"

  // Orders don't carry over.
  expect game.play_round().map(move => "{move.player} {move.order.words()}").join("; ")
    == ["bob wait; cat wait; ann wait"; 3].join("; ")
}

test "whoever moves first gets the dead end, and the other is halted" {
  var game = Game(players(3), 1)
  for _ in 0..2 { _ = game.play_round() }
  game.send("ann", "reverse, go, wait")
  game.send("cat", "wait, go, wait")
  moves = game.play_round()
  expect moves[3] == Move { player: "cat", order: :go(none), outcome: :ran(7, :buffers) }
  expect moves[4] == Move { player: "ann", order: :go(none), outcome: :ran(4, :train(3)) }
}

test "a game lasts 24 rounds, everyone moves first equally often, and a tie is shared" {
  count = each(2..5)
  var game = Game(players(count), 1), first_movers = List<Text>()
  while not game.is_over() { first_movers.push(game.play_round()[0].player) }
  for player in players(count) {
    expect first_movers.count(each => each == player) == 24 / count
  }

  expect game.leaders() == players(count)
}

test "the player who earns the most wins" {
  var game = Game(players(2), 1)
  game.send("ann", "go, switch, go 6")
  _ = game.play_round()
  game.send("ann", "wait, wait, drop front")
  expect game.play_round().last()?.outcome is some(:delivered(_))
  expect game.leaders() == ["ann"]
}

// Any pair of these is likely to meet, since the runs are short or as long as possible.
fn likely_orders() -> List<Order> {
  orders.parse(
    "go, go, go 1, go 3, go 7, siding, siding, siding 2, siding 9, reverse, reverse, switch, switch, collect front, collect front, collect rear, drop front, drop rear"
  )
}

test "in random games, no vehicles overlap and no wagon is lost" (seed: u64) {
  var rng = random.new(seed)
  var game = Game(players(rng.between(2, 4)), seed)
  choices = likely_orders()
  while not game.is_over() {
    for player in players(game.seats.size) {
      game.submit(player, List.filled_by(3, _ => choices[rng.below(choices.size)]))
    }

    _ = game.play_round()
    var places = game.railway.loose.keys()
    for _, train in game.railway.trains {
      for i in 0..train.vehicles.size { places.push(train.place_of(i)) }
    }

    expect Set.of(places).size == places.size
    expect places.size - game.seats.size + game.railway.deliveries.size
      == game.railway.next_wagon_id
  }
}

test "a player who leaves takes their orders with them, and the last one left wins" {
  var game = Game(players(3), 1)
  game.send("ann", "go, go, go")
  game.remove_player("ann")
  expect game.play_round().all(move => move.player != "ann")
  expect not game.is_over()
  game.remove_player("cat")
  expect game.is_over()
  expect game.leaders() == ["bob"]
}

test "a player is absent after missing three rounds in a row" {
  var game = Game(players(2), 1)
  for round in 1..=3 {
    expect game.absent_players() == []
    if round == 2 { game.send("bob", "wait, wait, wait") }
    _ = game.play_round()
  }

  expect game.absent_players() == ["ann"]
}

test "missed rounds that aren't in a row don't add up" {
  var game = Game(players(2), 1)
  while not game.is_over() {
    if game.round % 3 == 0 { game.send("bob", "wait, wait, wait") }
    _ = game.play_round()
    expect not game.absent_players().has("bob")
  }
}
