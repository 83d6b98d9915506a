fn play(edit game: Game, ann: Str, bob: Str) -> Text {
  game.submit("ann", orders.parse(ann))
  game.submit("bob", orders.parse(bob))
  moves(game.play_round())
}

test "a round is told order by order, and then the board shows where it left things" {
  var game = Game(["ann", "bob"], 1)
  expect round_heading(game) == "Round 1 of 24: ann, then bob."
  expect play(edit game, "go, switch, go 6", "switch, go 6, drop rear").lines() == [
    "  ann: go - ran 8, halted by the buffers",
    "  bob: switch - the train isn't all in a dead end",
    "  ann: switch - set for the Chicla slope",
    "  bob: go 6 - ran 6",
    "  ann: go 6 - ran 6",
    "  bob: drop rear - left a wagon for Chicla (20) standing",
  ]

  expect round_heading(game) == "Round 2 of 24: bob, then ann."
  expect ending(game) == "Game over. It's a tie between bob and ann."
  expect play(edit game, "drop front, wait, wait", "reverse, go, wait").lines() == [
    "  bob: reverse - the other end leads",
    "  ann: drop front - DELIVERED to Chicla for 20 soles",
    "  bob: go - ran 0, halted by a loose wagon",
    "  ann: wait - stood still",
    "  bob: wait - stood still",
    "  ann: wait - stood still",
  ]

  expect ending(game) == "Game over. ann wins."
  lines = board(game).lines().map(line => copy line)
  expect lines.has("ann has 20 soles, and [1> on the Chicla slope, with no wagons")
  expect lines.has("Dead end above Chicla, column 14: a wagon for Chicla (20)")
}
