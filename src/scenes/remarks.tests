// What can be said, and who is told it.
import tasks
import server/scenarios { write_bytes }
import ../main { with_server }
import ./helpers { gather, long_line_refusal, no_game_refusal, receive, send, sign_in, start_game }

test "a remark reaches the people who are in my game, and nobody else" with scenarios {
  with_server(() => {
    gather("alps", ["dan"])
    gather("andes", ["ann"])
    for player in ["bob", "cy"] { sign_in(player) }
    expect send("ann", "say Anyone here?") == "ann says: Anyone here?\n"
    notice = "bob joined andes, which now has ann, bob. ann can type start to begin.\n"
    expect send("bob", "join andes") == notice and receive("ann") == notice

    remark = "bob says: Wait for Cy, please\n"
    expect send("bob", "say Wait for Cy, please") == remark and receive("ann") == remark
    for player in ["cy", "dan"] { expect receive(player) == "" }
  })
}

test "no part of a remark is obeyed" with scenarios {
  with_server(() => {
    start_game("andes", ["ann", "bob"])
    _ = send("ann", "go, switch, go 6")
    _ = receive("bob")
    for text in ["round 1: wait, wait, wait", "quit", "leave", "/ HTTP/1.1"] {
      expect send("ann", "say {text}") == "ann says: {text}\n"
      expect receive("bob") == "ann says: {text}\n"
    }

    remark = "bob says: go, go, go\n"
    expect send("bob", "say go, go, go") == remark and receive("ann") == remark
    expect send("bob", "wait, wait, wait").contains("  ann: go 6 - ran 6\n")
    expect send("bob", " QUIT ") == "Goodbye.\n"
  })
}

test "a remark is passed on as typed, less the white space at its ends" with scenarios {
  cases: List<(List<u8>, Text)> = [
    (concat(["  SAY   ¡Hola, JOSÉ!  Back OUT  \r\n"]), "¡Hola, JOSÉ!  Back OUT"),
    (concat(["say caf", [0xe9], "\n"]), "caf\u{fffd}"),
    (concat(["say ", "x".repeat(252), "\n"]), "x".repeat(252)),
    (concat(["say ", [0xe9; 252], "\n"]), "\u{fffd}".repeat(252)),
  ]
  with_server(() => {
    start_game("andes", ["ann", "bob"])
    for (line, text) in cases {
      remark = "ann says: {text}\n"
      expect write_bytes("ann", line, 1s).bytes() == remark.bytes
      expect write_bytes("bob", "", 1s).bytes() == remark.bytes
    }

    expect send("ann", "say {"x".repeat(253)}") == long_line_refusal and receive("bob") == ""
  })
}

test "a remark needs text, then plain text, and then a game" with scenarios {
  with_server(() => {
    start_game("andes", ["ann", "bob"])
    sign_in("cy")
    for player in ["cy", "ann"] {
      expect send(player, "say") == "Say what? As in: say I'll back out\n"
      for line in ["say hi\u{1b}[2J", "say ok\rbob is ready."] {
        expect send(player, line) == "You can only say plain text.\n"
      }

      for line in ["sayhello", "say: hi"] {
        expect send(player, line) == "That isn't a command. Type help to list them.\n"
      }
    }

    expect send("cy", "say hi") == no_game_refusal
    expect receive("bob") == ""
  })
}

test "a remark can't have a line separator, or a character that reorders the line" with scenarios {
  with_server(() => {
    start_game("andes", ["ann", "bob"])
    sign_in("cy")
    for mark in "\u{2028}\u{2029}\u{202a}\u{202e}\u{2066}\u{2069}".chars {
      for player in ["ann", "cy"] {
        for line in ["say ok{mark}bob is ready.", "say ok{mark}"] {
          expect send(player, line) == "You can only say plain text.\n" and receive("bob") == ""
        }
      }
    }

    for mark in "\u{2027}\u{202f}\u{2065}\u{206a}\u{200d}\u{200f}".chars {
      remark = "ann says: ok{mark}bob is ready.\n"
      expect send("ann", "say ok{mark}bob is ready.") == remark and receive("bob") == remark
    }
  })
}

test "someone who has left a game can neither speak in it nor hear it" with scenarios {
  with_server(() => {
    start_game("andes", ["ann", "bob", "cat"])
    _ = send("cat", "leave")
    _ = receive("ann")
    expect send("cat", "say bye") == no_game_refusal
    expect send("ann", "say Just us") == "ann says: Just us\n" and receive("cat") == ""
  })
}

test "a player who only talks misses the round" with scenarios {
  with_server(round_time: 1s, () => {
    gather("andes", ["ann", "bob"])
    var heard = send("ann", "start")
    for round in 1..=3 {
      _ = send("bob", "wait, wait, wait")
      expect send("ann", "say one moment") == "bob is ready.\nann says: one moment\n"
      news = write_bytes("ann", "", 2s).bytes().utf8_lossy()
      expect news.starts_with("\nRound {round} ran:")
      heard += news
    }

    expect heard.ends_with("You've missed 3 rounds in a row, so you're out.\n")
    expect not heard.contains("ann is ready") and receive("bob").contains("Game over. bob wins.")
    for player in ["ann", "bob"] { expect send(player, "say bye") == no_game_refusal }
  })
}

test "a robot neither listens nor answers" with scenarios {
  with_server(() => {
    start_game("andes", ["ann", "robot-1"])
    expect send("ann", "say Move over, robot-1") == "ann says: Move over, robot-1\n"
    expect send("ann", "map").ends_with("Round 1 of 24: ann, then robot-1. Take your time.\n")
  })
}

test "when all talk and send orders at once, all see it in the same order" with scenarios {
  with_server(() => {
    players = ["ann", "bob", "cat", "dan"]
    start_game("andes", players)
    replies = simulate(only: [], () => {
      tasks.map(players, player => send(player, "say 1\ngo, go, go\nsay 2") + receive(player))
    })

    news = replies.map(reply => reply.replace("Your orders for round 1: go, go, go\n", ""))
    expect news[0].count(" says: ") == 8 and news[0].count("Round 1 ran") == 1
    expect news.all(heard => heard == news[0])
  })
}
