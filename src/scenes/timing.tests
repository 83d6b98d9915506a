// When a round runs out of time, and what happens to those who miss it.
import server/scenarios { checkpoint, wait, write_bytes, write_bytes_until }
import ../main { with_server }
import ./helpers { catch_up, gather, receive, send, start_game }

// Ann earns 20 soles, and sends nothing after `last_round`. Bob only waits. Returns what each of
// them hears of the third round that she misses.
fn fall_silent_after(last_round: Int) -> (Text, Text) {
  start_game("andes", ["ann", "bob"])
  for round in 1..=last_round + 3 {
    catch_up(["ann", "bob"])
    _ = send("bob", "wait, wait, wait")
    _ = receive("ann")
    match round {
      1 => _ = send("ann", "go, switch, go 6")
      2 => _ = send("ann", "drop front, wait, wait")
      else => if round <= last_round { _ = send("ann", "wait, wait, wait") } else { wait(121s) }
    }
  }

  (receive("ann"), receive("bob"))
}

test "a round runs after two minutes, and a player who sent nothing waits" with scenarios {
  with_server(() => {
    start_game("andes", ["ann", "bob"])
    _ = send("ann", "go 2, wait, wait")
    wait(115s)
    expect receive("ann") == ""
    wait(5s)
    reply = receive("ann")
    expect reply.contains("  ann: go 2 - ran 2\n  bob: wait - stood still\n")
    expect reply.ends_with("Round 2 of 24: bob, then ann. Orders are due in 120 seconds.\n")
  })
}

test "a player can stop to think in the middle of typing their orders" with scenarios {
  with_server(() => {
    start_game("andes", ["ann", "bob"])
    _ = write_bytes("ann", "go 2, wa", 1s)
    _ = send("bob", "wait, wait, wait")
    wait(100s)
    expect send("ann", "it, wait").contains("ann: go 2 - ran 2")
  })
}

test "a round that runs early gives the next one its full time" with scenarios {
  with_server(() => {
    start_game("andes", ["ann", "bob"])
    wait(100s)
    _ = send("ann", "wait, wait, wait")
    _ = send("bob", "wait, wait, wait")
    wait(115s)
    expect receive("bob") == ""
  })
}

test "nothing that a player does puts off the end of a round" with scenarios {
  (player, line) = each(
    ("ann", "go 2, wait, wait"),  // new orders in place of earlier ones
    ("bob", "go 2, wait, wait"),
    ("bob", "map\ntry go\nhelp\ngames\nstart\njoin andes\ngo, fly, go"),
    ("bob", "round 2: go, go, go"),
    ("bob", "x".repeat(300)),
    ("bob", "say one moment"),
    ("bob", "leave"),
    ("bob", "quit"),
    ("eve", "eve\njoin andes"),
  )
  with_server(() => {
    start_game("andes", ["ann", "bob", "cat"])
    _ = send("ann", "wait, wait, wait")
    wait(100s)
    _ = send(player, line)
    expect not receive("cat").contains("Round 1 ran")
    wait(20s)
    expect receive("cat").contains("Round 1 ran")
  })
}

test "each game's round runs within a second of the time that --round-time gives" with scenarios {
  with_server(round_time: 45s, () => {
    gather("andes", ["ann", "bob"])
    gather("alps", ["cat", "dan"])
    since = checkpoint()
    for player in ["ann", "cat"] {
      expect send(player, "start").ends_with("due in 45 seconds.\n")
    }

    wait(30s)
    expect send("ann", "map").ends_with("due in 15 seconds.\n")

    for player in ["ann", "cat"] {
      expect write_bytes(player, "", 1m).bytes().contains("Round 1 ran")

      // Each of this scene's reads adds 100 ms.
      expect 45_000 <= checkpoint().at - since.at <= 46_300
    }
  })
}

test "a player who misses three rounds in a row is put out" with scenarios {
  with_server(() => {
    start_game("andes", ["ann", "bob", "cat"])
    for _ in 0..3 {
      _ = send("ann", "wait, wait, wait")
      _ = send("bob", "wait, wait, wait")
      wait(121s)
    }

    expect receive("cat").ends_with("You've missed 3 rounds in a row, so you're out.\n")
    expect send("cat", "map").starts_with("You aren't in a game.")
    expect receive("ann").contains("Round 4 of 24: ann, then bob.")
  })
}

test "two who miss the same three rounds are put out one after the other" with scenarios {
  with_server(round_time: 1s, () => {
    gather("andes", ["ann", "bob", "cy"])
    _ = send("ann", "start")
    var cy_heard = ""
    for round in 1..=3 {
      reply = write_bytes_until(
        "cy",
        "wait, wait, wait\n",
        3s,
        so_far => so_far.bytes().contains("Round {round} ran"),
      )
      cy_heard = reply.bytes().utf8_lossy()
    }

    last_move = "  bob: wait - stood still\n"
    put_out = "You've missed 3 rounds in a row, so you're out.\n"
    left = "left, and their engine is off the line.\n"
    expect receive("ann").ends_with("{last_move}{put_out}")
    expect receive("bob").ends_with("{last_move}ann {left}{put_out}")
    expect cy_heard.cut_text("{last_move}ann {left}bob {left}\n").1 is some(ending)
      and ending.contains("cy has 0 soles")
      and ending.ends_with("Game over. cy wins. Type join NAME to play again.\n")
  })
}

test "a leader who misses the last three rounds still wins" with scenarios {
  with_server(() => {
    (ann, bob) = fall_silent_after(21)
    expect bob.ends_with("Game over. ann wins. Type join NAME to play again.\n")
    expect bob.contains("Round 24 ran") and bob.contains("ann has 20 soles, and ")
    expect not bob.contains("you're out") and not bob.contains("ann left")
    expect ann == bob
  })
}

test "a leader whose third miss is in round 23 is put out" with scenarios {
  with_server(() => {
    (ann, bob) = fall_silent_after(20)
    expect ann.contains("Round 23 ran")
    expect ann.ends_with("You've missed 3 rounds in a row, so you're out.\n")
    expect bob.ends_with("Game over. bob wins. Type join NAME to play again.\n")
  })
}

test "a game that everyone abandons ends by itself" with scenarios {
  with_server(() => {
    start_game("andes", ["ann", "bob"])
    wait(7m)
    expect receive("ann").ends_with("so you're out.\n")
    expect send("ann", "join andes").starts_with("ann joined andes, which now has ann.")
  })
}

test "a game that starts with one person has no clock, and ends when she leaves" with scenarios {
  with_server(round_time: 1s, () => {
    start_game("andes", ["ann", "robot-1", "robot-2", "robot-3"])
    wait(each(5s, 10m))
    expect receive("ann") == ""
    expect send("ann", "map")
      .ends_with("Round 1 of 24: ann, then robot-1, then robot-2, then robot-3. Take your time.\n")
    expect send("ann", "leave") == "You left the game.\n"
    expect send("ann", "join andes").starts_with("ann joined andes, which now has ann. ")
  })
}

test "a game with no clock doesn't inherit one from the last of its name" with scenarios {
  with_server(() => {
    start_game("andes", ["ann", "bob", "robot-1", "robot-2"])
    for player in ["ann", "bob"] { _ = send(player, "leave") }
    expect send("ann", "join andes\nadd robot\nstart").ends_with("Take your time.\n")
    wait(10m)
    expect receive("ann") == ""
  })
}
