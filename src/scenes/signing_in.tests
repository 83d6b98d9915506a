// Giving a name, and what ends a connection that has none.
import tasks
import server/scenarios { close, wait, write_bytes }
import ../main { with_server }
import ./helpers { gather, receive, send, sign_in }

test "a name belongs to one player until they go" with scenarios {
  with_server(() => {
    sign_in("ann")
    expect send("other", " Ann\r").ends_with("That name is taken. Try another.\n")
    expect send("ann", "quit") == "Goodbye.\n"
    expect send("other", "ann").starts_with("Hello, ann.")

    close("other")
    wait(1s)
    expect send("third", "ann").contains("Hello, ann.")
  })
}

test "of several who ask for a name at once, one gets it" with scenarios {
  with_server(() => {
    replies = simulate(only: [], () => tasks.map_index(3, i => send("client-{i}", "ann")))
    expect replies.count(reply => reply.contains("Hello, ann.")) == 1
  })
}

test "a first line that isn't a name closes the connection" with scenarios {
  name = each("", "ann lee", "a\u{1b}[2J", "abcdefghijklmnopq", "ann:", "a/", "a`", "a\{", "año")
  with_server(() => {
    reply = write_bytes("stranger", "{name}\n", 1s)
    expect reply.bytes().ends_with("A name is 1 to 16 letters or digits. Goodbye.\n")
    expect reply.is_closed()
  })
}

test "a huge line in place of a name closes the connection" with scenarios {
  first_try = each("", "ann\n")
  with_server(() => {
    sign_in("ann")
    reply = write_bytes("stranger", "{first_try}{"bob".pad_end(257)}\n", 1s)
    expect reply.bytes().ends_with("That line is too long. Goodbye.\n") and reply.is_closed()
  })
}

test "a minute's silence ends a connection, but only before it has a name" with scenarios {
  typed = each("", "bo")
  with_server(() => {
    sign_in("ann")
    _ = write_bytes("stranger", typed, 1s)
    wait(58s)
    expect receive("stranger") == ""
    wait(1s)
    expect receive("stranger") == "You took too long. Goodbye.\n"

    _ = write_bytes("ann", typed, 1s)
    wait(24h, jumps: 10)
    expect send("ann", "x").starts_with("That isn't a command.")
  })
}

test "quit and robot1 are ordinary names" with scenarios {
  with_server(() => {
    gather("start", ["quit", "robot1"])
    expect send("quit", "remove robot") == "This game has no robot.\n"
    expect send("quit", "start")
      .ends_with("Round 1 of 24: quit, then robot1. Orders are due in 120 seconds.\n")
  })
}
