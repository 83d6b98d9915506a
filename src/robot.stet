// How a robot chooses its orders. It's given only the line, which everyone can see, and it tries
// orders on copies of that, as a person does with `try`.
part robot/fares, robot/giving_way, robot/search, robot/trial

import ./orders { End, Order, Plan, orders_per_round }
import ./railway { Engine, Outcome, Railway }
import ./region { Region }
import ./track { Lane, Place, Side, Slope, neighbors, place_at, village_columns }
import ./train { Train, Wagon }

pub fn choose_orders(take railway: Railway, engine: Engine) -> Plan uses nothing {
  var trial = Trial { railway, engine }
  while trial.route.size < orders_per_round {
    orders_left = orders_per_round - trial.route.size
    start = Trial { railway: copy trial.railway, engine }
    route = quickest_delivery(start, orders_left) else route_to_fare(start) else give_way(start)
    trial = trial.then(route.first_items(orders_left))
  }

  trial.route
}
