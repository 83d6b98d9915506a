test "orders read back with the round that they name" (plan: Plan, round: Round) {
  line = orders.to_line(plan)
  expect parse(line) == :submit(plan, none)
  for label in ["round {round}: ", "round {round}:", "round\t {round} :  "] {
    expect parse("{label}{line}") == :submit(plan, round)
  }
}

test "round has to be followed by one number from 1 to 24, and a colon" {
  label =
    each("round:", "round :", "round -1:", "round one:", "round 1 2:", "round 1.5:", "round 1")
  expect parse("{label} go, go, go") fails Refusal.bad_round
}

expect parse("round 1") fails Refusal.bad_round
expect parse("round 99999999999999999999: go") fails Refusal.bad_round

// Only orders can follow the colon.
expect parse("round 1:") fails Refusal.unknown_command
expect parse("round 1: leave") fails Refusal.unknown_command
expect parse("round 1: round 2: go, go, go") fails orders.UnknownOrder { position: 1 }

// These begin with some other word.
expect parse("round1: go, go, go") fails orders.UnknownOrder { position: 1 }
expect parse("go, go, go: round 1") fails orders.UnknownOrder { position: 3 }

expect parse("Say\tI'll  back OUT, José. ") == :say("I'll  back OUT, José.")
expect parse(" say say") == :say("say")
expect parse("say \t\r ") fails Refusal.nothing_to_say
expect parse("say, go, go") fails orders.UnknownOrder { position: 1 }

test "a remark may hold any character but a control character or a layout mark" {
  for code in 0..0x3000 {
    text = "a{Char.of(u32(code)) else panic("these are all characters")}b"
    if code is 0..=0x1f | 0x7f..=0x9f | 0x2028..=0x202e | 0x2066..=0x2069 {
      expect parse("say {text}") fails Refusal.not_plain_text
    } else {
      expect parse("say {text}") is :say(remark) and remark == text
    }
  }
}

test "every other command still ignores case" {
  line = each("help", "join andes", "add robot", "try go, drop front", "round 2: go, wait, switch")
  expect parse(line.upper_ascii()) == parse(line)
}
