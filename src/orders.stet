// The orders that a player can give a train.

pub type Distance = Int where it >= 1  // in lengths of track

// The front is the end that leads.
pub type End = front | rear

pub type Order =
  | go(Distance?)      // With no distance, it runs until something stops it.
  | siding(Distance?)  // With no distance, it runs to the far end of the siding.
  | change_ends
  | change_slope
  | collect(End)
  | drop(End)
  | wait

pub const orders_per_round = 3

// A player's orders for one round.
pub type Plan = List<Order> where it.size == orders_per_round

// `position` counts from 1.
pub data UnknownOrder { position: Int }

// Reads orders with commas between them, such as "go 3, collect front, reverse".
pub fn parse(line: Str) -> List<Order> {
  var orders = List<Order>()
  for text in line.split(',') {
    orders.push(parse_order(text) else fail UnknownOrder { position: orders.size + 1 })
  }

  orders
}

fn parse_order(text: Str) -> Order? {
  match text.words().list() {
    ["go"] => :go(none)
    ["go", distance] => :go(try parse_distance(distance))
    ["siding"] => :siding(none)
    ["siding", distance] => :siding(try parse_distance(distance))
    ["reverse"] => :change_ends
    ["switch"] => :change_slope
    ["collect", end] => :collect(try End.from_name(end))
    ["drop", end] => :drop(try End.from_name(end))
    ["wait"] => :wait
    else => none
  }
}

fn parse_distance(word: Str) -> Distance? { Distance.of(try word.to_int()) }

// The order as a player would type it.
pub fn Order.words(self) -> Text {
  match self {
    :go(none) => "go"
    :go(some(distance)) => "go {distance}"
    :siding(none) => "siding"
    :siding(some(distance)) => "siding {distance}"
    :change_ends => "reverse"
    :change_slope => "switch"
    :collect(end) => "collect {end.name}"
    :drop(end) => "drop {end.name}"
    :wait => "wait"
  }
}

pub fn to_line(orders: [Order]) -> Text { orders.map(order => order.words()).join(", ") }
