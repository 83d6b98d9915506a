test "a train on one lane of a village cuts off nothing else, and one anywhere else does" {
  var railway = Railway()
  railway.add_train(1, :belen, :chicla, 20)
  railway.add_train(2, :dorada, :chicla, 20)
  railway.add_wagon(:belen, :arani, 20)
  expect Region(railway, 2).villages == Set.of(Slope.all)
  expect Region(railway, 2).places.size == 5 * (9 + 3) + (3 + 4 + 4 + 3) - 2

  // Engine 1 now stands on the points, at the west end of Belen.
  _ = railway.carry_out(1, :go(2))
  expect Region(railway, 2).villages == Set.of([Slope.chicla, :dorada, :espinar])
  expect Region(railway, 1).villages == Set.of(Slope.all)
}
