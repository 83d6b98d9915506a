expect reach(:arani) == Span { first: 5, last: 16 }
expect reach(:belen) == Span { first: 1, last: 16 }
expect reach(:chicla) == Span { first: 1, last: 17 }
expect reach(:dorada) == Span { first: 2, last: 17 }
expect reach(:espinar) == Span { first: 2, last: 13 }

test "two slopes share just the dead end between them" {
  lower = each(Slope.all)
  upper = each(Slope.all.filter(slope => slope != lower))
  shared_columns = List.filled_by(20, column => column).filter(column => {
    place_at(lower, :main, column) is some(place) and place_at(upper, :main, column) == place
  })

  expected: List<Int> = match (min(Int(lower), Int(upper)), max(Int(lower), Int(upper))) {
    (0, 1) => [14, 15, 16]
    (1, 2) => [1, 2, 3, 4]
    (2, 3) => [14, 15, 16, 17]
    (3, 4) => [2, 3, 4]
    else => []
  }

  expect shared_columns == expected
}

test "the lanes part only in the village, which serves both" {
  slope = each(Slope.all)
  column = each(0..20)
  is_in_village = 8 <= column <= 10
  expect (place_at(slope, :main, column) != place_at(slope, :siding, column)) == is_in_village

  place = place_at(slope, each(Lane.all), column) else return
  expect place.village() == if is_in_village { slope } else { none }
}

test "the side toward the next slope has the dead end that leads there" {
  dead_end = each(DeadEnd.all)
  expect dead_end.below.side_toward(dead_end.above) == dead_end.side
  expect dead_end.above.side_toward(dead_end.below) == dead_end.side
}
