// These tests, and those in scenes/, run the real main on a simulated network and clock, so a wait
// takes no time and a race can be repeated. The ones here start and stop the server.
import server/scenarios { checkpoint, close, send_sigterm, wait, write_bytes, write_bytes_until }
import ./orders { Plan }
import ./scenes/helpers {
  catch_up, gather, no_game_refusal, receive, send, sign_in, start_game, with_same_wagons,
  without_clock,
}

// With no `round_time`, the server is left to use its default.
pub fn with_server(round_time: Duration? = none, scene: fn()) {
  var settings: List<Text> = ["--listen", "127.0.0.1:8090"]
  if round_time is some(time) { settings.append(["--round-time", "{time}"]) }
  scenarios.run(main, settings: settings.map(setting => setting[..]), scene)
}

test "it won't start with a round time under a second, or on a port that's taken" with scenarios {
  with_server(() => {
    expect scenarios.run_command("--listen 127.0.0.1:8091 --round-time 999ms").exit_code == 2
    expect scenarios.run_command("--listen 127.0.0.1:8090 --round-time 1s").exit_code == 1
  })
}

test "a shutdown tells the players, and doesn't wait for them" with scenarios {
  with_server(() => {
    sign_in("ann")
    since = checkpoint()
    send_sigterm()
    expect since.exit_codes() == [0]
    expect checkpoint().at - since.at < 1000
    expect receive("ann") == "The server is shutting down. Goodbye.\n"
  })
}

test "the last player left wins, and can play again under the same name" with scenarios {
  with_server(() => {
    start_game("andes", ["ann", "bob", "cat"])
    expect send("ann", "leave") == "You left the game.\n"
    expect receive("cat") == "ann left, and their engine is off the line.\n"
    close("bob")
    expect receive("cat").contains("Game over. cat wins.")
    expect send("cat", "join andes").starts_with("cat joined andes, which now has cat.")
    expect receive("ann") == ""
  })
}

// Stops the server. A stranger who is halfway through a line keeps it going while `meanwhile` runs.
fn shut_down_during(meanwhile: fn() -> List<Text>) -> List<Text> {
  _ = write_bytes("typist", "typist\nhel", 1s)
  (heard, _) = tasks.all(
    () => {
      wait(100ms)
      meanwhile()
    },
    () => send_sigterm(),
  )

  heard
}

test "a shutdown doesn't hand the game to whoever is cut off last" with scenarios {
  with_server(() => {
    start_game("andes", ["ann", "bob"])
    for line in ["go, switch, go 6", "drop front, wait, wait"] {
      _ = send("ann", line)
      _ = send("bob", "wait, wait, wait")
    }

    heard = shut_down_during(() => {
      tasks.map(
        [("ann", 1), ("bob", 500)],
        ((player, count)) => send(player, "map\n".repeat(count)),
      )
    })

    expect heard[1].ends_with("The server is shutting down. Goodbye.\n")
    expect heard[1].contains("ann has 20 soles") and not heard[1].contains("bob wins")
  })
}

test "a round that falls due during a shutdown doesn't run" with scenarios {
  with_server(round_time: 2s, () => {
    gather("andes", ["ann", "bob"])
    expect send("ann", "start").contains("Round 1 of 24")
    _ = receive("bob")
    heard = shut_down_during(() => [write_bytes("bob", "go", 5s).bytes().utf8_lossy()])
    expect heard == ["The server is shutting down. Goodbye.\n"]
  })
}

// What a player is doing as the server is stopped: how many maps they ask for, whether they've
// sent their orders, and whether they then stop partway through a line.
type MapCount = Int where 0 <= it <= 300
data Activity { map_count: MapCount, is_ready: Bool, is_mid_line: Bool }
type Activities = List<Activity> where 2 <= it.size <= 4

test "whatever players are doing, a shutdown leaves their game as it stood" (
  activities: Activities,
  is_round_due: Bool,
) with scenarios {
  set_time_limit(120s)
  with_server(() => {
    players = ["ann", "bob", "cat", "dan"][..activities.size]
    start_game("andes", players)
    for player in players { _ = send(player, "go, switch, go 5") }
    opened = checkpoint()

    // Ann never sends orders for round 2, so only a departure or the timer could run it.
    for i in 1..players.size {
      if activities[i].is_ready { _ = send(players[i], "drop front, wait, wait") }
    }

    catch_up(players)
    board = without_clock(send("ann", "map"))
    if is_round_due { wait(118s - Duration.from_ms(checkpoint().at - opened.at)) }
    heard = shut_down_during(() => {
      tasks.map_index(players.size, i => {
        Activity { map_count, is_mid_line, .. } = activities[i]
        lines = "map\n".repeat(map_count) + if is_mid_line { "go" } else { "" }
        write_bytes_until(players[i], lines, 5s, reply => reply.is_closed()).bytes().utf8_lossy()
      })
    })

    for i, text in heard {
      expect without_clock(text)
        == "{board}\n".repeat(activities[i].map_count) + "The server is shutting down. Goodbye."
    }
  })
}

test "a round runs once everyone has sent orders, and the latest ones count" with scenarios {
  with_server(() => {
    start_game("andes", ["ann", "bob"])
    expect send("ann", "wait, wait, wait")
      == "Your orders for round 1: wait, wait, wait\nann is ready.\n"
    expect send("ann", "go,switch,  go 6") == "Your orders for round 1: go, switch, go 6\n"
    expect receive("bob") == "ann is ready.\n"

    expect send("bob", "wait, wait, wait").contains("  ann: switch - set for the Chicla slope\n")
    expect receive("ann").contains("Round 2 of 24: bob, then ann.")
    _ = send("ann", "drop front, wait, wait")
    expect send("bob", "wait, wait, wait").contains("ann has 20 soles")
  })
}

test "orders that name a round are taken in that round, and refused in any other" with scenarios {
  with_server(() => {
    start_game("andes", ["ann", "bob"])
    _ = send("ann", "go, switch, go 6")
    _ = send("bob", "wait, wait, wait")
    _ = receive("ann")
    expect send("ann", "ROUND  2 :drop front, wait, wait")
      == "Your orders for round 2: drop front, wait, wait\nann is ready.\n"
    expect receive("bob") == "ann is ready.\n"
    for round in [1, 3] {
      expect send("ann", "round {round}: go, go, go")
        == "Those orders are for round {round}, but this is round 2.\n"
    }

    expect receive("bob") == ""
    expect send("bob", "wait, wait, wait").contains("ann has 20 soles")
    expect send("bob", "wait, wait, wait")
      == "Your orders for round 3: wait, wait, wait\nbob is ready.\n"
    expect send("ann", "round 3: wait, wait, wait").contains("Round 3 ran")
  })
}

test "a bad round is refused first, and a wrong one last" with scenarios {
  with_server(() => {
    start_game("andes", ["ann", "bob"])
    sign_in("cy")
    for player in ["ann", "cy"] {
      for line in ["round 0: go, go, go", "round 25: go, go, go", "round 1 go, go, go", "round"] {
        expect send(player, line) == "A round is 1 to 24, as in: round 5: go, switch, go 6\n"
      }

      expect send(player, "round 2: go, go")
        == "Send exactly three orders, with commas between, as in: go 3, reverse, wait\n"
      for bad in ["go, fly, go", "dance"] {
        expect send(player, "round 2: {bad}") == send(player, bad)
      }
    }

    expect send("cy", "round 1: go, go, go") == no_game_refusal
    _ = send("cy", "join alps")
    expect send("cy", "round 2: go, go, go").starts_with("The game hasn't started.")
    expect receive("bob") == ""
  })
}

test "orders for another round don't count as sending orders" with scenarios {
  with_server(() => {
    start_game("andes", ["ann", "bob"])
    for round in 1..=3 {
      _ = send("bob", "wait, wait, wait")
      expect send("ann", "round 24: go, go, go").ends_with("but this is round {round}.\n")
      wait(115s)
      expect receive("bob") == ""
      wait(5s)
      expect receive("bob").contains("Round {round} ran")
      expect receive("ann").ends_with("so you're out.\n") == (round == 3)
    }
  })
}

test "a correction that races its round runs in that round or not at all" with scenarios {
  with_server(() => {
    start_game("andes", ["ann", "bob"])
    _ = send("ann", "go 1, wait, wait")
    lines = [("ann", "round 1: go 2, wait, wait"), ("bob", "wait, wait, wait")]
    replies = simulate(only: [], () => tasks.map(lines, ((player, line)) => send(player, line)))
    is_late = replies[0].contains("Those orders are for round 1, but this is round 2.")
    expect replies[1].contains(if is_late { "ann: go 1 - ran 1" } else { "ann: go 2 - ran 2" })
    wait(121s)
    expect receive("bob").count("ann: wait - stood still") == 3
  })
}

test "what a rival sees doesn't depend on my orders" with scenarios {
  secret = each("go, switch, go 6", "drop rear, siding 4, reverse", "wait, wait, wait")
  with_server(() => {
    start_game("andes", ["ann", "bob", "cat"])
    probe = "map\ngames\ntry go, switch, go"
    before = without_clock(send("bob", probe))
    _ = send("ann", "collect front, go 1, go 2")
    _ = send("ann", secret)
    expect receive("bob") == "ann is ready.\n"
    expect without_clock(send("bob", probe)) == before
  })
}

// All that the others are sent, in a round where Ann sends these plans and then goes before it
// runs. Eve isn't in the game.
fn overheard(plans: [Plan], parting: Str) -> Text {
  all_heard = with_same_wagons(["ann", "bob", "cat"], () => {
    var heard = ""
    sign_in("eve")
    for plan in plans {
      line = orders.to_line(plan)
      expect send("ann", line).contains("Your orders for round 1: {line}\n")
      for player in ["bob", "cat", "eve"] {
        heard += send(player, "map\ngames\ntry go, switch, go, collect front\njoin andes\nstart")
      }

      heard += send("bob", "go, switch, go")
    }

    _ = send("ann", parting)
    wait(2m)
    for player in ["bob", "cat", "eve"] { heard += receive(player) }
    heard
  })

  expect all_heard.count("ann is ready.\n") == 2 and all_heard.count("Round 1 ran") == 2
  all_heard
}

test "nobody can tell what orders I sent, first or last, if they never run" (
  first: Plan,
  second: Plan,
  quits: Bool,
) with scenarios {
  parting = if quits { "quit" } else { "leave" }
  idle: Plan = [:wait, :wait, :wait]
  expect overheard([first, second], parting) == overheard([idle, idle], parting)
}

test "orders that arrive at once run one round, and all see the same" with scenarios {
  with_server(() => {
    players = ["ann", "bob", "cat", "dan"]
    start_game("andes", players)
    replies = simulate(only: [], () => {
      tasks.map(players, player => send(player, "go, switch, go") + receive(player))
    })

    rounds = replies.map(reply => copy reply.cut_text("Round 1 ran:").1 else "")
    expect rounds[0].count("Round 2 of 24") == 1 and not rounds[0].contains("Round 2 ran")
    expect rounds.all(round => round == rounds[0])
  })
}

test "a round runs when the one player that it was waiting for disconnects" with scenarios {
  with_server(() => {
    start_game("andes", ["ann", "bob", "cat"])
    _ = send("ann", "go, wait, wait")
    _ = send("bob", "go, wait, wait")
    close("cat")
    expect receive("bob").contains("Round 2 of 24: bob, then ann.")
  })
}

test "a whole game ends with a winner, and doesn't disturb another" with scenarios {
  with_server(() => {
    start_game("andes", ["ann", "bob"])
    start_game("alps", ["cat", "dan"])
    for round in 1..=24 {
      _ = send("ann", "wait, wait, wait")
      reply = send("bob", if round == 1 { "go, switch, go 6" } else { "drop front, wait, wait" })
      expect reply.contains("Game over. bob wins.") == (round == 24)
    }

    expect receive("ann").contains("Game over. bob wins.")
    for player in ["ann", "bob"] {
      expect send(player, "map").starts_with("You aren't in a game.")
    }

    expect receive("cat") == ""
  })
}

test "trying orders shows what they'd do, and changes nothing" with scenarios {
  with_server(() => {
    start_game("andes", ["ann", "bob"])
    before = without_clock(send("ann", "map"))
    expect send("ann", "try go, switch, go 6, drop front").contains("DELIVERED to Chicla")
    expect send("ann", "try").starts_with("Order 1 isn't one that I know.")
    expect without_clock(send("ann", "map")) == before
    expect receive("bob") == ""
    expect not send("bob", "wait, wait, wait").contains("Round 1 ran")
  })
}

test "a try moves my own train, for as many orders as I like" with scenarios {
  with_server(() => {
    start_game("andes", ["cat", "ann"])
    reply = send("ann", "try wait, wait, wait, wait, wait, drop rear, go 1")
    expect reply.contains("+(c) --- [2>+") and reply.contains("+--- <1]=[c]+")
  })
}
