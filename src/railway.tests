import ./track { Span, Track }

// Engine 1 is in Belen, on columns 9 and 10, and heads west to climb. Engine 2 is in Chicla, on the
// same columns, and heads west to descend. So both are bound for the dead end on columns 1 to 4.
fn two_trains() -> Railway {
  var railway = Railway()
  railway.add_train(1, :belen, :chicla, 20)
  railway.add_train(2, :chicla, :arani, 30)
  railway
}

// Carries out any number of orders, written as a player would type them.
pub fn obey(edit railway: Railway, engine: Engine, line: Str) {
  for order in orders.parse(line) { _ = railway.carry_out(engine, order) }
}

// The train from west to east: E is the engine, and a letter is a wagon's destination.
fn Railway.makeup(self, engine: Engine) -> Text {
  @trains[engine].vehicles
    .map(vehicle => if vehicle is :wagon(wagon) { wagon.destination.letter } else { "E" })
    .join("")
}

test "a train runs as far as it's told, or to the buffers" {
  var railway = two_trains()
  expect railway.carry_out(1, :go(3)) == :ran(3, none)
  expect railway.trains[1].columns() == Span { first: 6, last: 7 }
  expect railway.carry_out(1, :go(each(none, 6, Int.max_value()))) == :ran(5, :buffers)
  expect railway.trains[1].columns() == Span { first: 1, last: 2 }
}

test "reversing changes which end leads, and nothing else" {
  var railway = two_trains()
  vehicles = railway.trains[1].vehicles
  expect railway.carry_out(1, :change_ends) == :changed_ends
  expect railway.carry_out(1, :go(none)) == :ran(6, :buffers)
  expect railway.trains[1].columns() == Span { first: 15, last: 16 }
  expect railway.trains[1].vehicles == vehicles
}

test "a train changes slopes only once its last wagon is in the dead end" {
  var railway = two_trains()
  obey(edit railway, 1, "go 5")
  expect railway.carry_out(1, :change_slope) == :not_in_dead_end
  obey(edit railway, 1, "go 1")
  expect railway.carry_out(1, :change_slope) == :changed_slope(:chicla)
  expect railway.trains[1].heading == :east
  expect railway.carry_out(1, :change_slope) == :changed_slope(:belen)
  expect railway.trains[1].heading == :east
}

test "a train is halted by one from the other slope, and they can pass if both fit" {
  var railway = two_trains()
  obey(edit railway, 1, "go, switch")
  expect railway.carry_out(2, :go(none)) == :ran(6, :train(1))
  expect railway.carry_out(1, :go(none)) == :ran(0, :train(2))
  obey(edit railway, 2, "switch, go 2")
  expect railway.carry_out(1, :go(8)) == :ran(8, none)
}

test "a train passes another by the siding" {
  var railway = two_trains()
  obey(edit railway, 1, "go, switch")
  expect railway.carry_out(1, :siding(none)) == :ran(8, none)
  expect railway.carry_out(1, :siding(none)) == :no_siding_ahead
  expect railway.carry_out(1, :go(none)) == :ran(7, :buffers)
}

test "a train that's past the points can't hop into the siding" {
  var railway = two_trains()
  obey(edit railway, 1, "go, switch")
  expect railway.carry_out(1, :go(none)) == :ran(6, :train(2))
  expect railway.carry_out(1, :siding(none)) == :no_siding_ahead
  expect railway.carry_out(1, :siding(3)) == :ran(0, :train(2))
}

test "the order chooses the lane, whichever the train took last" {
  var railway = two_trains()
  obey(edit railway, 1, "go 3, {each("go", "siding")} 1, reverse")
  (order, track) = each((Order.go(2), Track.main(:belen)), (Order.siding(2), Track.siding(:belen)))
  expect railway.carry_out(1, order) == :ran(2, none)
  expect railway.trains[1].place_of_end(:east) == Place { track, column: 8 }
}

test "heading away from the village, siding acts as go, but only with a number" {
  var railway = two_trains()
  obey(edit railway, 1, "go 3")
  expect railway.carry_out(1, :siding(none)) == :no_siding_ahead
  expect railway.carry_out(1, :siding(2)) == :ran(2, none)
  expect railway.trains[1].columns() == Span { first: 4, last: 5 }
}

test "a wagon is paid for in its own village, on either lane" {
  var railway = two_trains()
  obey(edit railway, 2, "reverse, go")
  obey(edit railway, 1, "go, switch, {each("go", "siding")} 6")

  // The wagon leads now, and has just reached the village.
  expect railway.carry_out(1, :drop(:rear)) == :nothing_to_drop
  expect railway.carry_out(1, :drop(:front)) is :delivered(_)
  expect railway.carry_out(1, :collect(:front)) == :nothing_to_collect
  expect (railway.earnings(1), railway.earnings(2)) == (20, 0)
}

test "a wagon that's dropped short of its village, or in another, stays and blocks the line" {
  var railway = two_trains()
  obey(edit railway, 1, "go, switch, go 5")
  expect railway.carry_out(1, :drop(:front)) is :dropped(_)
  expect railway.carry_out(1, :go(none)) == :ran(0, :wagon)
  expect railway.carry_out(2, :drop(:rear)) is :dropped(_)
  expect (railway.earnings(1), railway.earnings(2), railway.loose.size) == (0, 0, 2)
}

test "a rival can collect a dropped wagon, but not a coupled one" {
  var railway = two_trains()
  obey(edit railway, 1, "go, switch, go 5")
  obey(edit railway, 2, "go")
  expect railway.carry_out(2, :collect(:front)) == :nothing_to_collect
  obey(edit railway, 1, "drop front")
  expect railway.carry_out(2, :collect(:rear)) == :nothing_to_collect
  expect railway.carry_out(2, :collect(:front)) is :collected(_)
  expect (railway.makeup(1), railway.makeup(2)) == ("E", "cEa")
  expect railway.carry_out(1, :collect(:front)) == :nothing_to_collect
}

test "a wagon in the siding can't be collected from the main line" {
  var railway = two_trains()
  railway.add_wagon(:belen, :espinar, 40)
  obey(edit railway, 1, "reverse, go 1")
  expect railway.carry_out(1, :collect(:rear)) == :nothing_to_collect
  obey(edit railway, 1, "go 1, reverse")
  expect railway.carry_out(1, :siding(none)) == :ran(1, :wagon)
  expect railway.carry_out(1, :collect(:front)) is :collected(_)
  expect railway.makeup(1) == "eEc"
  expect not railway.is_siding_empty(:belen)
}

test "at the points, the siding's wagon is collected before the main line's" {
  var railway = two_trains()
  railway.add_wagon(:belen, :espinar, 40)

  // This leaves a wagon on each track of column 8, and the engine on column 7.
  obey(edit railway, 1, "go 2, drop rear, reverse, siding, collect front")
  obey(edit railway, 1, "reverse, go 1, drop rear")
  expect railway.loose.keys().map(place => place.column) == [8, 8]

  // It doesn't matter which track the engine last tried.
  obey(edit railway, 1, "reverse, {each("go", "siding")} 1, collect front")
  expect railway.makeup(1) == "Ee"

  // Once that one is out of the way, the main line's can be reached.
  obey(edit railway, 1, "go 2, drop front, reverse, go 2, collect rear")
  expect railway.makeup(1) == "Ec"
}

test "a train that's longer than the dead end can't change slopes there" {
  var railway = two_trains()
  obey(edit railway, 1, "go 3, reverse")
  for _ in 0..2 {
    railway.add_wagon(:belen, :arani, 20)
    obey(edit railway, 1, "siding, collect front, reverse, go 2, reverse")
  }

  expect railway.makeup(1) == "Ecaa"
  obey(edit railway, 1, "go")
  expect railway.carry_out(1, :change_slope) == :not_in_dead_end
  obey(edit railway, 1, "reverse, go")
  expect railway.carry_out(1, :change_slope) == :changed_slope(:chicla)
}

test "an engine that's taken off leaves its wagons where they stood, unpaid" {
  var railway = two_trains()
  railway.add_wagon(:belen, :belen, 40)
  obey(edit railway, 1, "reverse, go 2, reverse, siding, collect front")
  railway.remove_engine(1)
  expect railway.trains.keys() == [2]
  expect railway.loose.map((place, wagon) => (place, wagon.destination)) == [
    (Place { track: :siding(:belen), column: 9 }, :belen),
    (Place { track: :main(:belen), column: 11 }, :chicla),
  ]

  expect railway.deliveries == []
}
