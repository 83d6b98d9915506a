// Finding, joining and starting a game.
import tasks
import server/scenarios { close, wait }
import ../main { with_server }
import ./helpers { catch_up, gather, receive, send, sign_in, start_game, without_clock }

test "help explains every order, how to name a round, robots and remarks" with scenarios {
  with_server(() => {
    sign_in("ann")
    help = send("ann", "help")
    for word in ["go", "siding", "reverse", "switch", "collect", "drop", "wait", "round"] {
      expect help.contains("\n  {word} ")
    }

    for command in ["add robot", "remove robot", "say TEXT"] {
      expect help.contains("\n  {command} ")
    }
  })
}

test "players gather under a name, and the first of them starts the game" with scenarios {
  with_server(() => {
    for player in ["ann", "bob", "cat"] { sign_in(player) }
    expect send("ann", "games").starts_with("No game is waiting")
    expect send("ann", "start").starts_with("You aren't in a game.")
    expect send("ann", "join the andes").starts_with("A game's name is")
    expect send("ann", "JOIN Andes")
      == "ann joined andes, which now has ann. Waiting for another player. Type add robot to play the computer.\n"
    expect send("ann", "start") == "A game needs at least two players.\n"
    expect send("ann", "map").starts_with("The game hasn't started.")
    expect send("ann", "join other").starts_with("You're already in a game.")
    expect send("bob", "games") == "andes: ann\n"

    _ = send("bob", "join andes")
    expect receive("ann")
      == "bob joined andes, which now has ann, bob. ann can type start to begin.\n"
    opening = send("ann", "start")
    expect opening.contains("Round 1 of 24: ann, then bob.")
    expect receive("bob") == opening
    expect send("ann", "map")
      .contains("bob has 0 soles, and [c]=[2> on the Dorada slope, with a wagon for Chicla (20)")
    expect send("ann", "start") == "That game has already started.\n"
    expect send("cat", "join andes") == "That game has already started.\n"
  })
}

test "only the player who has been in a game longest can start it" with scenarios {
  with_server(() => {
    gather("andes", ["ann"])
    for player in ["bob", "cy"] { sign_in(player) }
    notice = "bob joined andes, which now has ann, bob. ann can type start to begin.\n"
    expect send("bob", "join andes") == notice and receive("ann") == notice

    _ = send("cy", "join andes")
    catch_up(["ann", "bob"])
    expect send("cy", "start") == "Only ann can start this game.\n"
    for player in ["ann", "bob"] { expect receive(player) == "" }

    expect send("ann", "leave") == "You left the game.\n"
    for player in ["bob", "cy"] {
      expect receive(player) == "ann left. It's now bob's game to start.\n"
    }

    expect send("ann", "join andes").ends_with("has bob, cy, ann. bob can type start to begin.\n")
    expect send("ann", "start") == "Only bob can start this game.\n"
    _ = send("cy", "leave")
    expect receive("ann") == "cy left.\n"
    expect send("bob", "start").contains("Round 1 of 24: bob, then ann.")
    _ = receive("ann")
    expect send("ann", "start") == "That game has already started.\n"
  })
}

test "if the starter leaves as the others type start, only the next in line can" with scenarios {
  with_server(() => {
    gather("andes", ["ann", "bob", "cat"])
    lines = [("ann", "leave"), ("bob", "start"), ("cat", "start")]
    replies = simulate(only: [], () => tasks.map(lines, ((player, line)) => send(player, line)))
    if replies[1].contains("Only ann can start this game.") {
      expect send("cat", "map").contains("The game hasn't started.")
    } else {
      expect replies[1].starts_with("ann left. It's now bob's game to start.\n")
      expect send("cat", "map").contains("Round 1 of 24: bob, then cat.")
    }
  })
}

test "when six join at once, four get in" with scenarios {
  with_server(() => {
    for i in 0..6 { sign_in("p{i}") }
    replies = simulate(only: [], () => tasks.map_index(6, i => send("p{i}", "join andes")))
    expect replies.count(reply => reply == "That game already has four players.\n") == 2
  })
}

test "a game that everyone leaves before it starts is forgotten" with scenarios {
  with_server(() => {
    gather("andes", ["ann", "bob"])
    close("ann")
    expect receive("bob") == "ann left. It's now bob's game to start.\n"
    expect send("bob", "leave") == "You left the game.\n"
    expect send("bob", "games").starts_with("No game is waiting")
  })
}

test "a long list of games is cut short" with scenarios {
  with_server(() => {
    for i in 0..22 { gather("g{i}", ["p{i}"]) }
    expect send("p0", "games").lines()[19..] == ["g7: p7", "and 2 more"]
  })
}

test "games don't all start with the same wagons" with scenarios {
  with_server(() => {
    var maps = Set<Text>()
    for _ in 0..4 {
      start_game("andes", ["ann", "bob"])
      maps.add(without_clock(send("ann", "map")))
      for player in ["ann", "bob"] { close(player) }
      wait(1s)
    }

    expect maps.size > 1
  })
}
