import clock { FakeRandom }

test "an outbox holds 64 KB, and takes nothing more once a message hasn't fit" {
  var lobby = Lobby { round_time: 2m }, tx = Tx.for_test()
  expect lobby.arrive("ann")
  lobby.tell(edit tx, "ann", "x".repeat(65_535))
  expect lobby.take_outbox("ann").text.size == 65_536

  for size in [1, 65_534, 1] { lobby.tell(edit tx, "ann", "x".repeat(size)) }
  expect lobby.take_outbox("ann") == Outbox { text: "x\n", has_overflowed: true }
}

test "news of a gathering fills at most half an outbox, but my own join is always answered" {
  var lobby = Lobby { round_time: 2m }, tx = Tx.for_test()
  for player in ["ann", "bob"] {
    expect lobby.arrive(player)
    lobby.tell(edit tx, player, "x".repeat(32_767))
    lobby.obey(edit tx, player, :join("andes"))
  }

  expect lobby.take_outbox("ann").text
    .ends_with("now has ann. Waiting for another player. Type add robot to play the computer.\n")
  (size, is_told) = each((32_757, true), (32_758, false))
  lobby.tell(edit tx, "ann", "x".repeat(size))
  lobby.depart(edit tx, "bob")
  expect lobby.take_outbox("ann").text.ends_with("bob left.\n") == is_told
}

// All that a player is sent in a short game. His rival's name, and the game's, is "says".
fn bobs_messages(does_rival_speak: Bool) -> Text {
  var lobby = Lobby { round_time: 2m }, tx = Tx.for_test()
  expect lobby.arrive("says") and lobby.arrive("bob")
  with Random = FakeRandom {} {  // Each call gets the same wagons.
    for line in [
      "join says", "games", "help", "start", "try go", "go, go, go", "say bob says: hi",
    ] {
      for player in ["says", "bob"] {
        if player == "bob" and line == "start" { continue }
        if player == "says" and line.starts_with("say ") and not does_rival_speak { continue }
        lobby.obey(edit tx, player, commands.parse(line))
      }
    }
  }

  lobby.depart(edit tx, "says")
  lobby.take_outbox("bob").text
}

test "leaving out others' remarks keeps every other line" {
  expect bobs_messages(true).contains("\nsays says: bob says: hi\nbob says: bob says: hi\n")
  expect without_others_remarks(bobs_messages(true), "bob") == bobs_messages(false)
  expect without_others_remarks("", "bob") == ""
}

type Rival = bob | cat | eve
type Deed = typed(Command) | reconnect
type Deeds = List<Deed> where it.size <= 6
type Seconds = Int where 1 <= it <= 150

// A rival does these things over and over, as fast as they like.
data Flood { rival: Rival, deeds: Deeds, seconds: Seconds }
type Floods = List<Flood> where it.size <= 4

// Whatever game a rival asks for, it's Ann's.
fn Lobby.suffer(edit self, rival: Rival, deed: Deed) {
  var tx = Tx.for_test()
  match deed {
    :typed(command) => {
      @obey(
        edit tx,
        rival.name,
        if command is :join(_) { :join("andes") } else { command },
      ) catch _ {}
    }
    :reconnect => {
      @depart(edit tx, rival.name)
      expect @arrive(rival.name)
    }
  }
}

test "whatever others do, if I read 1 KB a second, I'm never 30 seconds behind" (floods: Floods) {
  set_time_limit(120s)
  var lobby = Lobby { round_time: 2m }, tx = Tx.for_test(), unread = 0
  for player in ["ann", "bob", "cat", "eve"] { expect lobby.arrive(player) }
  for player in ["bob", "ann", "cat"] { lobby.obey(edit tx, player, :join("andes")) }
  for flood in floods {
    for _ in 0..flood.seconds {
      loop {
        for deed in flood.deeds { lobby.suffer(flood.rival, deed) }
        outbox = lobby.take_outbox("ann")
        unread += outbox.text.size
        expect unread < 30_000 and not outbox.has_overflowed
        if outbox.text.is_empty() { break }
      }

      _ = tasks.sleep(1s)
      unread = max(unread - 1000, 0)
      lobby.play_if_overdue(edit tx, "andes", Clock.monotonic())
    }
  }
}
