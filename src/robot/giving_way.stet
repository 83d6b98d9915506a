// Where a robot waits when it has no fare in reach.
part of robot

// With no fare in reach, a robot pulls into a village whose other track is empty, or else beside a
// loose wagon. Failing that, it backs away from any train that it touches. Then it waits.
fn give_way(start: Trial) -> List<Order> {
  route = cheapest_within(start, orders_per_round, Trial.effort, Trial.can_be_passed)?.route
    else park(start, Trial.can_be_passed)
    else park(start, Trial.has_pulled_in)
    else park(start, trial => not trial.touches_train())
    else []
  route + List.filled(orders_per_round, Order.wait)
}

fn park(start: Trial, is_good_place: fn(Trial) -> Bool) -> List<Order>? {
  search(start, distances_to_park, trial => trial.effort(), is_good_place)
}

// It's worth running as far as the track is clear, just into a village, or just clear of a train.
fn distances_to_park(train: Train, clear: Size) -> List<Int> {
  rear = train.heading.opposite()
  into_village = (village_columns.end(rear) - train.columns().end(rear)) * train.heading.step
  [clear, into_village, 1].filter(distance => 1 <= distance <= clear)
}

// Whether the train has pulled in, and no loose wagon is on the village's other lane either.
fn Trial.can_be_passed(self) -> Bool {
  train = @train()
  @has_pulled_in() and @railway.loose.all((place, _) => {
    place.village() != train.slope or place == place_at(train.slope, train.lane, place.column)
  })
}

// Whether the train is all on one lane of a village, with no train touching it or on the other.
fn Trial.has_pulled_in(self) -> Bool {
  train = @train()
  is_in_village = Side.all.all(side => village_columns.has(train.columns().end(side)))
  is_beside_train =
    @railway.trains.any((_, other) => other.slope == train.slope and not other.may_take(train.lane))
  is_in_village and not is_beside_train and not @touches_train()
}

// At the points of a village or a dead end, the other train may be on either track.
fn Trial.touches_train(self) -> Bool {
  train = @train()
  for i in 0..train.vehicles.size {
    for place in neighbors(train.place_of(i)) {
      if @railway.obstacle_at(place) is some(:train(other)) and other != @engine { return true }
    }
  }

  false
}
