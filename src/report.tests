import ./railway { obey }

fn play(edit game: Game, ann: Str, bob: Str) -> Text {
  game.submit("ann", orders.parse(ann))
  game.submit("bob", orders.parse(bob))
  moves(game.play_round())
}

test "a round is told order by order, and then the board shows where it left things" {
  var game = Game(["ann", "bob"], 1)
  expect round_heading(game) == "Round 1 of 24: ann, then bob."
  expect play(edit game, "go, switch, go 6", "switch, go 6, drop rear").lines() == [
    "  ann: go - ran 8, halted by the buffers",
    "  bob: switch - the train isn't all in a dead end",
    "  ann: switch - set for the Chicla slope",
    "  bob: go 6 - ran 6",
    "  ann: go 6 - ran 6",
    "  bob: drop rear - left a wagon for Chicla (20) standing",
  ]

  expect round_heading(game) == "Round 2 of 24: bob, then ann."
  expect ending(game) == "Game over. It's a tie between bob and ann."
  expect play(edit game, "drop front, wait, wait", "reverse, go, wait").lines() == [
    "  bob: reverse - the other end leads",
    "  ann: drop front - DELIVERED to Chicla for 20 soles",
    "  bob: go - ran 0, halted by a loose wagon",
    "  ann: wait - stood still",
    "  bob: wait - stood still",
    "  ann: wait - stood still",
  ]

  expect ending(game) == "Game over. ann wins."
  lines = board(game).lines().map(line => copy line)
  expect lines.has("ann has 20 soles, and [1> on the Chicla slope, with no wagons")
  expect lines.has("Dead end above Chicla, column 14: a wagon for Chicla (20)")
}

test "the board lists trains by engine, their wagons from west to east, and then loose wagons" {
  var railway = Railway()
  railway.add_train(1, :belen, :chicla, 20)
  railway.add_train(2, :dorada, :chicla, 20)
  railway.add_wagon(:belen, :espinar, 40)
  railway.add_wagon(:chicla, :arani, 30)
  railway.add_wagon(:arani, :espinar, 50)
  obey(edit railway, 1, "go 3, reverse, siding, collect front")
  obey(edit railway, 2, "drop rear")

  expect describe_line(railway, [(2, "bob"), (1, "cat")]).lines()[12..] == [
    "cat has 0 soles, and [1]=[c]=[e> on the Belen slope, with wagons for Chicla (20), Espinar (40)",
    "bob has 0 soles, and [2> on the Dorada slope, with no wagons",
    "Dorada slope, column 8: a wagon for Chicla (20)",
    "Chicla siding, column 9: a wagon for Arani (30)",
    "Arani siding, column 9: a wagon for Espinar (50)",
  ]
}

test describe_outcome {
  :ran(2, :train(3))  => "ran 2, halted by train 3"
  :no_siding_ahead    => "there's no siding ahead"
  :collected(Wagon { id: 0, destination: :arani, fare: 30 }) => "coupled a wagon for Arani (30)"
  :nothing_to_collect => "no loose wagon touches that end"
  :nothing_to_drop    => "there's no wagon at that end"
}
