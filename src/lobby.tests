import clock { FakeRandom }

test "an outbox holds 64 KB, and takes nothing more once a message hasn't fit" {
  var lobby = Lobby { round_time: 2m }, tx = Tx.for_test()
  expect lobby.arrive("ann")
  lobby.tell(edit tx, "ann", "x".repeat(65_535))
  expect lobby.take_outbox("ann").text.size == 65_536

  for size in [1, 65_534, 1] { lobby.tell(edit tx, "ann", "x".repeat(size)) }
  expect lobby.take_outbox("ann") == Outbox { text: "x\n", has_overflowed: true }
}

test "news of a gathering fills at most half an outbox, but my own join is always answered" {
  var lobby = Lobby { round_time: 2m }, tx = Tx.for_test()
  for player in ["ann", "bob"] {
    expect lobby.arrive(player)
    lobby.tell(edit tx, player, "x".repeat(32_767))
    lobby.obey(edit tx, player, :join("andes"))
  }

  expect lobby.take_outbox("ann").text
    .ends_with("now has ann. Waiting for another player. Type add robot to play the computer.\n")
  (size, is_told) = each((32_757, true), (32_758, false))
  lobby.tell(edit tx, "ann", "x".repeat(size))
  lobby.depart(edit tx, "bob")
  expect lobby.take_outbox("ann").text.ends_with("bob left.\n") == is_told
}

// All that Bob is sent in a short game. His rival and the game are both named "says", so that other
// lines look like remarks, as "says: says, bob" does in the list of games. Code that picked out
// chatter by its wording would drop those too.
fn bobs_messages(does_rival_speak: Bool) -> Outbox {
  var lobby = Lobby { round_time: 2m }, tx = Tx.for_test()
  expect lobby.arrive("says") and lobby.arrive("bob")
  with Random = FakeRandom {} {  // Each call gets the same wagons.
    for line in [
      "join says", "games", "help", "start", "try go", "go, go, go", "say bob says: hi",
    ] {
      for player in ["says", "bob"] {
        if player == "bob" and line == "start" { continue }
        if player == "says" and line.starts_with("say ") and not does_rival_speak { continue }
        lobby.obey(edit tx, player, commands.parse(line))
      }
    }
  }

  lobby.depart(edit tx, "says")
  lobby.take_outbox("bob")
}

test "leaving out others' remarks keeps every other line" {
  expect bobs_messages(true).text.contains("\nsays says: bob says: hi\nbob says: bob says: hi\n")
  expect bobs_messages(true).without_chatter() == bobs_messages(false).text
  expect Outbox {}.without_chatter() == ""
}

// Has a player type a line, and returns what Ann is sent.
fn Lobby.ann_hears(edit self, player: Str, line: Str) -> Text {
  var tx = Tx.for_test()
  @obey(edit tx, player, commands.parse(line))
  @take_outbox("ann").text
}

// Whether Ann is told a remark of Bob's that makes a line of this many bytes.
fn Lobby.does_ann_hear(edit self, size: Int) -> Bool {
  _ = @take_outbox("bob")
  @ann_hears("bob", "say {"x".repeat(size - "bob says: \n".size)}").size == size
}

// Ann joins andes last, so her allowance is full.
fn lobby_of(others: [Name]) -> Lobby {
  var lobby = Lobby { round_time: 2m }
  expect lobby.arrive("ann")
  for player in others {
    expect lobby.arrive(player)
    _ = lobby.ann_hears(player, "join andes")
  }

  _ = lobby.ann_hears("ann", "join andes")
  lobby
}

test "an allowance regains 100 bytes a second, up to 16,384, and a skipped line spends nothing" {
  var lobby = lobby_of(["bob"])
  for (pause, size) in [(0s, 16_384), (1s, 100), (2.5s, 250), (1h, 16_384)] {
    _ = tasks.sleep(pause)
    expect not lobby.does_ann_hear(size + 1) and lobby.does_ann_hear(size)
  }

  // Less than a byte is regained between these, and none of that is lost.
  for ms in 1..=200 {
    _ = tasks.sleep(1ms)
    expect lobby.does_ann_hear(20) == (ms == 200)
  }
}

test "others' comings and goings need my allowance, and joining again doesn't renew it" {
  var lobby = lobby_of(["bob", "cat"])
  expect lobby.does_ann_hear(16_384)
  for line in ["leave", "join andes"] { expect lobby.ann_hears("ann", line) != "" }

  // His leaving makes the game Cat's to start.
  for line in ["add robot", "remove robot", "leave", "join andes"] {
    expect lobby.ann_hears("bob", line) == ""
  }
}

test "nothing but others' chatter is counted or skipped" {
  var lobby = lobby_of(["cat"])
  expect lobby.arrive("bob")
  left = each(0, 1000)
  spent = lobby.ann_hears("bob", "join andes").size
  expect lobby.does_ann_hear(16_384 - spent - left)
  expect lobby.ann_hears("cat", "leave") == "cat left. It's now ann's game to start.\n"
  for line in ["say hi", "add robot", "remove robot", "help", "start", "go, go, go"] {
    expect lobby.ann_hears("ann", line) != ""
  }

  expect lobby.ann_hears("bob", "go, go, go").starts_with("bob is ready.\n\nRound 1 ran:")
  expect lobby.does_ann_hear(1000) == (left == 1000)
  expect lobby.ann_hears("bob", "leave").starts_with("bob left, and their engine is off the line.")
}

test "leaving out others' comings and goings keeps those that I cause" {
  var lobby = lobby_of(["bob"]), tx = Tx.for_test()
  for player in ["bob", "ann"] {
    for line in ["add robot", "remove robot", "leave", "join andes"] {
      lobby.obey(edit tx, player, commands.parse(line))
    }
  }

  expect lobby.take_outbox("ann").without_chatter().lines() == [
    "robot-1 joined andes, which now has ann, bob, robot-1. ann can type start to begin.",
    "robot-1 left.",
    "You left the game.",
    "ann joined andes, which now has bob, ann. bob can type start to begin.",
  ]
}

type Rival = bob | cat | eve
type Deed = typed(Command) | send_orders | reconnect  // No Command is drawn with a Plan.
type Deeds = List<Deed> where it.size <= 6
type Seconds = Int where 1 <= it <= 150

// A rival does these things over and over, as fast as they like.
data Flood { rival: Rival, deeds: Deeds, seconds: Seconds }
type Floods = List<Flood> where it.size <= 4

// Whatever game is asked for, it's Ann's. A command may be refused.
fn Lobby.act(edit self, player: Name, deed: Deed) {
  var tx = Tx.for_test()
  command: Command = match deed {
    :typed(:join(_)) => :join("andes")
    :typed(other) => other
    :send_orders => :submit([:wait, :wait, :wait], none)
    :reconnect => {
      @depart(edit tx, player)
      expect @arrive(player)
      return
    }
  }

  @obey(edit tx, player, command) catch Refusal(_) {}
}

test "whatever others do, if I read 1 KB a second, I'm never 30 seconds behind" (floods: Floods) {
  set_time_limit(120s)
  var lobby = Lobby { round_time: 2m }, tx = Tx.for_test(), unread = 0
  for player in ["ann", "bob", "cat", "eve"] { expect lobby.arrive(player) }
  for player in ["bob", "ann", "cat"] { lobby.obey(edit tx, player, :join("andes")) }
  for flood in floods {
    for _ in 0..flood.seconds {
      loop {
        for deed in flood.deeds { lobby.act(flood.rival.name, deed) }
        outbox = lobby.take_outbox("ann")
        unread += outbox.text.size
        expect unread < 30_000 and not outbox.has_overflowed
        if outbox.text.is_empty() { break }
      }

      _ = tasks.sleep(1s)
      unread = max(unread - 1000, 0)
      if unread == 0 { lobby.act("ann", :send_orders) }
      lobby.play_if_overdue(edit tx, "andes", Clock.monotonic())
    }
  }
}
