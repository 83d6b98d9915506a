test "orders read back with the round that they name" (plan: Plan, round: Round) {
  line = orders.to_line(plan)
  expect parse(line) == :submit(plan, none)
  for label in ["round {round}: ", "round {round}:", "round\t {round} :  "] {
    expect parse("{label}{line}") == :submit(plan, round)
  }
}

test "round has to be followed by one number from 1 to 24, and a colon" {
  label =
    each("round:", "round :", "round -1:", "round one:", "round 1 2:", "round 1.5:", "round 1")
  expect parse("{label} go, go, go") fails Refusal.bad_round
}

expect parse("round 1") fails Refusal.bad_round
expect parse("round 99999999999999999999: go") fails Refusal.bad_round

// Only orders can follow the colon.
expect parse("round 1:") fails Refusal.unknown_command
expect parse("round 1: leave") fails Refusal.unknown_command
expect parse("round 1: round 2: go, go, go") fails orders.UnknownOrder { position: 1 }

// These begin with some other word.
expect parse("round1: go, go, go") fails orders.UnknownOrder { position: 1 }
expect parse("go, go, go: round 1") fails orders.UnknownOrder { position: 3 }
