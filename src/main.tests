// These tests run the real main on a simulated network and clock, so a wait takes no time and a
// race can be repeated.
import tasks
import server/scenarios { checkpoint, close, send_sigterm, wait, write_bytes }

fn with_server(scenario: fn()) {
  scenarios.run(main, settings: ["--listen", "127.0.0.1:8090"], scenario)
}

// Sends a line on the named connection, which stays open, and returns what arrives within a second.
fn send(connection: Str, line: Str) -> Text {
  write_bytes(connection, "{line}\n", 1s).bytes().utf8_lossy()
}

fn receive(connection: Str) -> Text { write_bytes(connection, "", 1s).bytes().utf8_lossy() }

fn sign_in(player: Str) { expect send(player, player).contains("Hello, {player}.") }

test "a name belongs to one player until they go" with scenarios {
  with_server(() => {
    sign_in("ann")
    expect send("other", " Ann\r").ends_with("That name is taken. Try another.\n")
    expect send("ann", "quit") == "Goodbye.\n"
    expect send("other", "ann").starts_with("Hello, ann.")

    close("other")
    wait(1s)
    expect send("third", "ann").contains("Hello, ann.")
  })
}

test "of several who ask for a name at once, one gets it" with scenarios {
  with_server(() => {
    replies = simulate(only: [], () => tasks.map_index(3, i => send("client-{i}", "ann")))
    expect replies.count(reply => reply.contains("Hello, ann.")) == 1
  })
}

test "a first line that isn't a name closes the connection" with scenarios {
  name = each("", "ann lee", "a\u{1b}[2J", "abcdefghijklmnopq")
  with_server(() => {
    reply = write_bytes("stranger", "{name}\n", 1s)
    expect reply.bytes().ends_with("A name is 1 to 16 letters or digits. Goodbye.\n")
    expect reply.is_closed()
  })
}

test "a mistyped command doesn't close the connection, but a huge line does" with scenarios {
  with_server(() => {
    sign_in("ann")
    expect send("ann", "dance").starts_with("That isn't a command.")
    expect send("ann", "x".repeat(300)) == "That line is too long. Goodbye.\n"
  })
}

test "a shutdown tells the players, and doesn't wait for them" with scenarios {
  with_server(() => {
    sign_in("ann")
    since = checkpoint()
    send_sigterm()
    expect since.exit_codes() == [0]
    expect checkpoint().at - since.at < 1000
    expect receive("ann") == "The server is shutting down. Goodbye.\n"
  })
}
