// The part of the line that other trains haven't cut off from one train.
import ./railway { Engine, Railway }
import ./track { Place, Slope, neighbors }

// This may be more than the train can reach. It takes no account of loose wagons, which can be
// moved, or of whether the train fits in a dead end.
pub data Region { places: Set<Place>, villages: Set<Slope> }

pub fn Region.new(railway: Railway, engine: Engine) -> Region {
  var places = Set<Place>(), pending: List<Place> = [railway.trains[engine].place_of(0)]
  while pending.pop() is some(place) {
    is_blocked = railway.trains.any((other, train) => other != engine and train.covers(place))
    if not is_blocked and places.add(place) { pending.append(neighbors(place)) }
  }

  Region { places, villages: Set.of(places.filter_map(place => place.village())) }
}
