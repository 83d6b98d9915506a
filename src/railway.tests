import ./track { Span }

// Engine 1 is in Belen, on columns 9 and 10, and heads west to climb. Engine 2 is in Chicla, on the
// same columns, and heads west to descend. So both are bound for the dead end on columns 1 to 4.
fn two_trains() -> Railway {
  var railway = Railway {}
  railway.add_train(1, :belen, :chicla, 20)
  railway.add_train(2, :chicla, :arani, 30)
  railway
}

fn Railway.obey(edit self, engine: Engine, all: [Order]) {
  for order in all { _ = @carry_out(engine, order) }
}

test "a train runs as far as it's told, or to the buffers" {
  var railway = two_trains()
  expect railway.carry_out(1, :go(3)) == :ran(3, none)
  expect railway.trains[1].columns() == Span { first: 6, last: 7 }
  expect railway.carry_out(1, :go(each(none, 6, Int.max_value()))) == :ran(5, :buffers)
  expect railway.trains[1].columns() == Span { first: 1, last: 2 }
}

test "reversing changes which end leads, and nothing else" {
  var railway = two_trains()
  vehicles = railway.trains[1].vehicles
  expect railway.carry_out(1, :change_ends) == :changed_ends
  expect railway.carry_out(1, :go(none)) == :ran(6, :buffers)
  expect railway.trains[1].columns() == Span { first: 15, last: 16 }
  expect railway.trains[1].vehicles == vehicles
}

test "a train changes slopes only once its last wagon is in the dead end" {
  var railway = two_trains()
  railway.obey(1, [:go(5)])
  expect railway.carry_out(1, :change_slope) == :not_in_dead_end
  railway.obey(1, [:go(1)])
  expect railway.carry_out(1, :change_slope) == :changed_slope(:chicla)
  expect railway.trains[1].heading == :east
  expect railway.carry_out(1, :change_slope) == :changed_slope(:belen)
  expect railway.trains[1].heading == :east
}

test "a train is halted by one from the other slope, and they can pass if both fit" {
  var railway = two_trains()
  railway.obey(1, [:go(none), :change_slope])
  expect railway.carry_out(2, :go(none)) == :ran(6, :train(1))
  expect railway.carry_out(1, :go(none)) == :ran(0, :train(2))
  railway.obey(2, [:change_slope, :go(2)])
  expect railway.carry_out(1, :go(8)) == :ran(8, none)
}

test "a train passes another by the siding" {
  var railway = two_trains()
  railway.obey(1, [:go(none), :change_slope])
  expect railway.carry_out(1, :siding(none)) == :ran(8, none)
  expect railway.carry_out(1, :siding(none)) == :no_siding_ahead
  expect railway.carry_out(1, :go(none)) == :ran(7, :buffers)
}

test "a train that's past the points can't hop into the siding" {
  var railway = two_trains()
  railway.obey(1, [:go(none), :change_slope])
  expect railway.carry_out(1, :go(none)) == :ran(6, :train(2))
  expect railway.carry_out(1, :siding(none)) == :no_siding_ahead
  expect railway.carry_out(1, :siding(3)) == :ran(0, :train(2))
}
