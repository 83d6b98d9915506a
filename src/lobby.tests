test "an outbox holds 64 KB, and takes nothing more once a message hasn't fit" {
  var lobby = Lobby { round_time: 2m }, tx = Tx.for_test()
  expect lobby.arrive("ann")
  lobby.tell(edit tx, "ann", "x".repeat(65_535))
  expect lobby.take_outbox("ann").text.size == 65_536

  for size in [1, 65_534, 1] { lobby.tell(edit tx, "ann", "x".repeat(size)) }
  expect lobby.take_outbox("ann") == Outbox { text: "x\n", has_overflowed: true }
}

test "news of a gathering fills at most half an outbox, but my own join is always answered" {
  var lobby = Lobby { round_time: 2m }, tx = Tx.for_test()
  for player in ["ann", "bob"] {
    expect lobby.arrive(player)
    lobby.tell(edit tx, player, "x".repeat(32_767))
    lobby.obey(edit tx, player, :join("andes"))
  }

  expect lobby.take_outbox("ann").text
    .ends_with("now has ann. Waiting for another player. Type add robot to play the computer.\n")
  (size, is_told) = each((32_757, true), (32_758, false))
  lobby.tell(edit tx, "ann", "x".repeat(size))
  lobby.depart(edit tx, "bob")
  expect lobby.take_outbox("ann").text.ends_with("bob left.\n") == is_told
}
