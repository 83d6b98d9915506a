test "the chart shows each vehicle on its own length of track" {
  var railway = Railway()
  railway.add_train(1, :belen, :dorada, 30)
  railway.add_train(2, :dorada, :belen, 30)
  railway.add_train(3, :arani, :chicla, 30)
  railway.add_wagon(:chicla, :espinar, 30)
  _ = railway.carry_out(1, :go(5))
  _ = railway.carry_out(3, :go(none))

  expect draw(railway).lines() == [
    `          1   2   3   4   5   6   7   8   9  10  11  12  13  14  15  16  17`,
    `                                    /--- --- ---\`,
    `Espinar                 /--- --- ---+--- --- ---+--- --- ---|`,
    `            |--- --- ---+           /--- --- ---\`,
    `Dorada                  \--- --- ---+[b]=[2> ---+--- --- ---\`,
    `                                    /--- (e) ---\           +--- --- --- ---|`,
    `Chicla                  /--- --- ---+--- --- ---+--- --- ---/`,
    `        |--- --- --- <1]+           /--- --- ---\`,
    `Belen                   \[d] --- ---+--- --- ---+--- --- ---\`,
    `                                    /--- --- ---\           +--- [c]=[3>|`,
    `Arani                   |--- --- ---+--- --- ---+--- --- ---/`,
  ]
}
