// Seating robots, and playing beside them.
import tasks
import server/scenarios { close, wait, write_bytes }
import ../main { with_server }
import ../orders { Plan }
import ./helpers { gather, no_game_refusal, receive, send, sign_in, start_game, with_same_wagons }

fn robots_orders_in(report: Str, round: Int) -> List<Text> {
  expect report.contains("Round {round} ran")
  report.lines()
    .filter(line => line.starts_with("  robot-"))
    .map(line => copy line.cut_text(" - ").0)
}

// The robots' orders in round 3, if that's when Ann types these lines.
fn robots_orders_after(lines: Str) -> List<Text> {
  report = with_same_wagons(["ann", "robot-1", "robot-2"], () => {
    for line in ["go, switch, go 6", "drop front, wait, wait"] { _ = send("ann", line) }
    send("ann", lines)
  })

  robots_orders_in(report, round: 3)
}

// The robot's orders in round 2, if Ann types this while she's blocking its way to Belen.
fn robots_orders_behind_ann(line: Str) -> List<Text> {
  report = with_same_wagons(["ann", "bob", "robot-1"], () => {
    _ = send("ann", "reverse, go 3, wait")
    _ = send("bob", "wait, wait, wait")
    _ = send("ann", line)
    send("bob", "wait, wait, wait")
  })

  robots_orders_in(report, round: 2)
}

test "the starter adds and removes robots, which take seats as people do" with scenarios {
  with_server(() => {
    gather("andes", ["ann", "robot-1", "bob"])
    sign_in("cy")
    notice = "robot-2 joined andes, which now has ann, robot-1, bob, robot-2. ann can type start to begin.\n"
    expect send("ann", "add robot") == notice and receive("bob") == notice
    for (player, line) in [("ann", "add robot"), ("cy", "join andes")] {
      expect send(player, line) == "That game already has four players.\n"
    }

    for line in ["add robot", "remove robot"] {
      expect send("bob", line) == "Only ann can add or remove robots.\n"
    }

    expect receive("ann") == ""
    expect send("ann", "remove robot") == "robot-2 left.\n" and receive("bob") == "robot-2 left.\n"
    expect send("cy", "games") == "andes: ann, robot-1, bob\n"
    expect send("ann", "remove robot") == "robot-1 left.\n"
    expect send("ann", "remove robot") == "This game has no robot.\n"
    expect send("ann", "add robot")
      .starts_with("robot-1 joined andes, which now has ann, bob, robot-1.")
    expect send("ann", "add robot").starts_with("robot-2 joined")
    _ = send("bob", "leave")
    expect send("ann", "add robot").contains("now has ann, robot-1, robot-2, robot-3.")
    expect send("ann", "add robot") == "That game already has four players.\n"
  })
}

test "robots come and go only before a game starts, and no person has their names" with scenarios {
  line = each("add robot", "remove robot")
  with_server(() => {
    sign_in("cy")
    expect send("cy", line) == no_game_refusal
    start_game("andes", ["ann", "bob", "robot-1"])
    for player in ["ann", "bob"] {
      expect send(player, line) == "That game has already started.\n"
    }

    expect send("newcomer", "robot-1").ends_with("A name is 1 to 16 letters or digits. Goodbye.\n")
  })
}

test "when a robot and three people go for the last two seats at once, two get in" with scenarios {
  with_server(() => {
    for player in ["bob", "cat", "dan"] { sign_in(player) }
    gather("andes", ["ann", "robot-1"])
    lines = [
      ("ann", "add robot"),
      ("bob", "join andes"),
      ("cat", "join andes"),
      ("dan", "join andes"),
    ]
    replies = simulate(only: [], () => tasks.map(lines, ((player, line)) => send(player, line)))
    expect replies.count(reply => reply.contains("That game already has four players.")) == 2
    expect send("ann", "start").count(", then ") == 3
  })
}

test "a robot is never the starter, and a gathering ends with its last person" with scenarios {
  does_start = each(true, false)
  with_server(() => {
    sign_in("cy")
    gather("andes", ["ann", "robot-1", "bob"])
    _ = send("ann", "leave")
    expect receive("bob") == "ann left. It's now bob's game to start.\n"
    if does_start {
      opening = send("bob", "start")
      expect opening.contains("robot-1 has 0 soles, and <1]=[c] on the Belen slope")
      expect opening.ends_with("Round 1 of 24: robot-1, then bob. Take your time.\n")
    } else {
      _ = send("bob", "leave")
      expect send("cy", "games") == "No game is waiting for players. Type join NAME to open one.\n"
    }
  })
}

test "no round waits for a robot, and a game ends when its last person is put out" with scenarios {
  with_server(round_time: 1s, () => {
    gather("andes", ["ann", "bob"])
    opening = send("ann", "add robot\nadd robot\nstart\nwait, wait, wait")
    expect opening.contains("then robot-2. Orders are due in 1 second.\nYour orders for round 1")
    expect not opening.contains("Round 1 ran") and opening.count("is ready") == 1

    _ = send("bob", "leave")
    news = write_bytes("ann", "", 1ms).bytes().utf8_lossy()
    expect news.starts_with("bob left, and their engine is off the line.\n\nRound 1 ran:")
    expect news.ends_with("robot-1, then robot-2, then ann. Orders are due in 1 second.\n")

    wait(10s)
    ending = receive("ann")
    expect ending.contains("Round 4 ran") and not ending.contains("Round 5")
    expect ending.ends_with("You've missed 3 rounds in a row, so you're out.\n")
    expect not ending.contains("Game over") and not ending.contains("is ready")
    expect send("bob", "join andes").contains("bob joined andes, which now has bob.")
  })
}

test "a round with robots runs when the last person that it needs hangs up" with scenarios {
  with_server(() => {
    start_game("andes", ["ann", "bob", "robot-1", "robot-2"])
    _ = send("ann", "wait, wait, wait")
    close("bob")
    expect receive("ann").contains("Round 2 of 24: robot-1, then robot-2, then ann.")
    expect send("ann", "wait, wait, wait").contains("Round 2 ran")
  })
}

test "a game goes on while a person and a robot remain, and ends with that person" with scenarios {
  robot_count = each(1, 2)
  with_server(() => {
    start_game("andes", ["ann", "bob", "robot-1", "robot-2"][..2 + robot_count])
    _ = send("ann", "leave")
    expect send("bob", "wait, wait, wait").ends_with("Orders are due in 120 seconds.\n")
    close("bob")
    wait(1s)
    expect send("ann", "join andes").starts_with("ann joined andes, which now has ann.")
  })
}

test "one person can play a robot, and each round runs as soon as she sends orders" with scenarios {
  with_server(() => {
    sign_in("ann")
    expect send("ann", "join andes")
      == "ann joined andes, which now has ann. Waiting for another player. Type add robot to play the computer.\n"
    expect send("ann", "add robot")
      == "robot-1 joined andes, which now has ann, robot-1. ann can type start to begin.\n"
    opening = send("ann", "start")
    expect opening.contains(
      "robot-1 has 0 soles, and [c]=[2> on the Dorada slope, with a wagon for Chicla (20)"
    )
    expect opening.ends_with("Round 1 of 24: ann, then robot-1. Take your time.\n")

    first = send("ann", "go, switch, go 6")
    expect first.count("\n  ann: ") == 3 and first.count("\n  robot-1: ") == 3
    expect first.ends_with("Round 2 of 24: robot-1, then ann. Take your time.\n")
    second = send("ann", "round 2: drop front, wait, wait")
    expect second.contains("ann has 20 soles")
    expect not (opening + first + second).contains("robot-1 is ready")
  })
}

test "a robot is paid, and beats a person who only waits" with scenarios {
  with_server(() => {
    start_game("andes", ["ann", "robot-1"])
    var heard = ""
    for _ in 1..=24 { heard += send("ann", "wait, wait, wait") }
    expect heard.contains("  robot-1: drop front - DELIVERED to Chicla for 20 soles")
    expect heard.ends_with("Game over. robot-1 wins. Type join NAME to play again.\n")
  })
}

test "a robot in a dead end backs away from my train" with scenarios {
  with_server(() => {
    gather("andes", ["ann", "robot-1", "robot-2", "bob"])
    _ = send("ann", "start\ngo, switch, go 11")
    expect send("bob", "go, switch, go 9").contains("+<c]=[2] --- ---|")

    _ = send("ann", "go, switch, wait")
    expect send("bob", "wait, wait, wait").contains("+--- [c]=[2> ---|")
    _ = send("ann", "go, switch, wait")
    expect send("bob", "wait, wait, wait").contains("  ann: go - ran 1,")
  })
}

test "a robot's orders are the same whatever I try or send" (tried: Plan, sent: Plan)
    with scenarios {
  expected = robots_orders_after("wait, wait, wait")
  expect expected.size == 6
  expect robots_orders_after("try go, switch, go\nreverse, go, switch") == expected
  expect robots_orders_after("try {orders.to_line(tried)}\n{orders.to_line(sent)}") == expected
}

test "a robot keeps its orders when a train leaves the line in mid-round" with scenarios {
  expect robots_orders_behind_ann("leave") == robots_orders_behind_ann("wait, wait, wait")
}
