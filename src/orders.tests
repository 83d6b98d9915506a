expect parse("go 3,collect front ,  reverse") == [:go(3), :collect(:front), :change_ends]
expect parse("siding, switch, drop rear") == [:siding(none), :change_slope, :drop(:rear)]
expect parse("") fails UnknownOrder { position: 1 }
expect parse("go, wait,") fails UnknownOrder { position: 3 }

test "a bad order is refused, with its position" {
  bad = each("go 0", "go -1", "go 1.5", "go 99999999999999999999", "go 1 2", "drop", "drop middle")
  expect parse("wait, {bad}, wait") fails UnknownOrder { position: 2 }
}

test "orders read back as they're written" (first: Order, rest: List<Order>) {
  all = [first] + rest
  expect parse(to_line(all)) == all
}
