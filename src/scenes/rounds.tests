// Trying and sending orders, running rounds, and ending a game.
import tasks
import server/scenarios { close, wait }
import ../main { with_server }
import ./helpers { no_game_refusal, receive, send, sign_in, start_game, without_clock }

test "trying orders shows what they'd do, and changes nothing" with scenarios {
  with_server(() => {
    start_game("andes", ["ann", "bob"])
    before = without_clock(send("ann", "map"))
    expect send("ann", "try go, switch, go 6, drop front").contains("DELIVERED to Chicla")
    expect send("ann", "try").starts_with("Order 1 isn't one that I know.")
    expect without_clock(send("ann", "map")) == before
    expect receive("bob") == ""
    expect not send("bob", "wait, wait, wait").contains("Round 1 ran")
  })
}

test "a try moves my own train, for as many orders as I like" with scenarios {
  with_server(() => {
    start_game("andes", ["cat", "ann"])
    reply = send("ann", "try wait, wait, wait, wait, wait, drop rear, go 1")
    expect reply.contains("+(c) --- [2>+") and reply.contains("+--- <1]=[c]+")
  })
}

test "a round runs once everyone has sent orders, and the latest ones count" with scenarios {
  with_server(() => {
    start_game("andes", ["ann", "bob"])
    expect send("ann", "wait, wait, wait")
      == "Your orders for round 1: wait, wait, wait\nann is ready.\n"
    expect send("ann", "go,switch,  go 6") == "Your orders for round 1: go, switch, go 6\n"
    expect receive("bob") == "ann is ready.\n"

    expect send("bob", "wait, wait, wait").contains("  ann: switch - set for the Chicla slope\n")
    expect receive("ann").contains("Round 2 of 24: bob, then ann.")
    _ = send("ann", "drop front, wait, wait")
    expect send("bob", "wait, wait, wait").contains("ann has 20 soles")
  })
}

test "orders that name a round are taken in that round, and refused in any other" with scenarios {
  with_server(() => {
    start_game("andes", ["ann", "bob"])
    _ = send("ann", "go, switch, go 6")
    _ = send("bob", "wait, wait, wait")
    _ = receive("ann")
    expect send("ann", "ROUND  2 :drop front, wait, wait")
      == "Your orders for round 2: drop front, wait, wait\nann is ready.\n"
    expect receive("bob") == "ann is ready.\n"
    for round in [1, 3] {
      expect send("ann", "round {round}: go, go, go")
        == "Those orders are for round {round}, but this is round 2.\n"
    }

    expect receive("bob") == ""
    expect send("bob", "wait, wait, wait").contains("ann has 20 soles")
    expect send("bob", "wait, wait, wait")
      == "Your orders for round 3: wait, wait, wait\nbob is ready.\n"
    expect send("ann", "round 3: wait, wait, wait").contains("Round 3 ran")
  })
}

test "a bad round is refused first, and a wrong one last" with scenarios {
  with_server(() => {
    start_game("andes", ["ann", "bob"])
    sign_in("cy")
    for player in ["ann", "cy"] {
      for line in ["round 0: go, go, go", "round 25: go, go, go", "round 1 go, go, go", "round"] {
        expect send(player, line) == "A round is 1 to 24, as in: round 5: go, switch, go 6\n"
      }

      expect send(player, "round 2: go, go")
        == "Send exactly three orders, with commas between, as in: go 3, reverse, wait\n"
      for bad in ["go, fly, go", "dance"] {
        expect send(player, "round 2: {bad}") == send(player, bad)
      }
    }

    expect send("cy", "round 1: go, go, go") == no_game_refusal
    _ = send("cy", "join alps")
    expect send("cy", "round 2: go, go, go").starts_with("The game hasn't started.")
    expect receive("bob") == ""
  })
}

test "orders for another round don't count as sending orders" with scenarios {
  with_server(() => {
    start_game("andes", ["ann", "bob"])
    for round in 1..=3 {
      _ = send("bob", "wait, wait, wait")
      expect send("ann", "round 24: go, go, go").ends_with("but this is round {round}.\n")
      wait(115s)
      expect receive("bob") == ""
      wait(5s)
      expect receive("bob").contains("Round {round} ran")
      expect receive("ann").ends_with("so you're out.\n") == (round == 3)
    }
  })
}

test "a correction that races its round runs in that round or not at all" with scenarios {
  with_server(() => {
    start_game("andes", ["ann", "bob"])
    _ = send("ann", "go 1, wait, wait")
    lines = [("ann", "round 1: go 2, wait, wait"), ("bob", "wait, wait, wait")]
    replies = simulate(only: [], () => tasks.map(lines, ((player, line)) => send(player, line)))
    is_late = replies[0].contains("Those orders are for round 1, but this is round 2.")
    expect replies[1].contains(if is_late { "ann: go 1 - ran 1" } else { "ann: go 2 - ran 2" })
    wait(121s)
    expect receive("bob").count("ann: wait - stood still") == 3
  })
}

test "orders that arrive at once run one round, and all see the same" with scenarios {
  with_server(() => {
    players = ["ann", "bob", "cat", "dan"]
    start_game("andes", players)
    replies = simulate(only: [], () => {
      tasks.map(players, player => send(player, "go, switch, go") + receive(player))
    })

    rounds = replies.map(reply => copy reply.cut_text("Round 1 ran:").1 else "")
    expect rounds[0].count("Round 2 of 24") == 1 and not rounds[0].contains("Round 2 ran")
    expect rounds.all(round => round == rounds[0])
  })
}

test "a round runs when the one player that it was waiting for disconnects" with scenarios {
  with_server(() => {
    start_game("andes", ["ann", "bob", "cat"])
    _ = send("ann", "go, wait, wait")
    _ = send("bob", "go, wait, wait")
    close("cat")
    expect receive("bob").contains("Round 2 of 24: bob, then ann.")
  })
}

test "a whole game ends with a winner, and doesn't disturb another" with scenarios {
  with_server(() => {
    start_game("andes", ["ann", "bob"])
    start_game("alps", ["cat", "dan"])
    for round in 1..=24 {
      _ = send("ann", "wait, wait, wait")
      reply = send("bob", if round == 1 { "go, switch, go 6" } else { "drop front, wait, wait" })
      expect reply.contains("Game over. bob wins.") == (round == 24)
    }

    expect receive("ann").contains("Game over. bob wins.")
    for player in ["ann", "bob"] {
      expect send(player, "map").starts_with("You aren't in a game.")
    }

    expect receive("cat") == ""
  })
}

test "the last player left wins, and can play again under the same name" with scenarios {
  with_server(() => {
    start_game("andes", ["ann", "bob", "cat"])
    expect send("ann", "leave") == "You left the game.\n"
    expect receive("cat") == "ann left, and their engine is off the line.\n"
    close("bob")
    expect receive("cat").contains("Game over. cat wins.")
    expect send("cat", "join andes").starts_with("cat joined andes, which now has cat.")
    expect receive("ann") == ""
  })
}

test "three who only wait are each told of the tie" with scenarios {
  with_server(() => {
    players = ["ann", "bob", "cy"]
    start_game("andes", players)
    var last_reply = ""
    for _ in 1..=24 {
      for player in players { last_reply = send(player, "wait, wait, wait") }
    }

    for heard in [receive("ann"), receive("bob"), last_reply] {
      expect heard.ends_with(
        "Game over. It's a tie between ann and bob and cy. Type join NAME to play again.\n"
      )
    }
  })
}

test "I can deliver the wagon of a rival who has left" with scenarios {
  with_server(() => {
    start_game("andes", ["ann", "bob", "cy"])
    _ = send("bob", "leave")
    var board = send("ann", "map")
    expect board.contains("Dorada slope, column 8: a wagon for Chicla (20)")
    expect board.contains("cy has 0 soles, and [b]=[3> on the Arani slope")
    for line in [
      "go, switch, go 6",
      "drop front, go, switch",
      "go, collect front, reverse",
      "go, switch, go 6",
      "drop front, wait, wait",
    ] {
      _ = send("cy", "wait, wait, wait")
      board = send("ann", line)
    }

    expect board.contains("ann has 40 soles")
  })
}
