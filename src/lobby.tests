test "an outbox holds 64 KB, and takes nothing more once a message hasn't fit" {
  var lobby = Lobby { round_time: 2m }, tx = Tx.for_test()
  expect lobby.arrive("ann")
  lobby.tell(edit tx, "ann", "x".repeat(65_535))
  expect lobby.take_outbox("ann").text.size == 65_536

  for size in [1, 65_534, 1] { lobby.tell(edit tx, "ann", "x".repeat(size)) }
  expect lobby.take_outbox("ann") == Outbox { text: "x\n", has_overflowed: true }
}
