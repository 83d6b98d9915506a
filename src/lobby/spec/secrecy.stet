// What it means for orders to stay secret until they run. Sending them tells rivals only that the
// player is ready, and no report depends on them afterward.
part of lobby

// Whether all that has changed is this player's own messages. People try the orders that they're
// about to send, so those are secret too.
pub spec fn goes_unnoticed(before: Lobby, player: Str, after: Lobby) -> Bool {
  changes_no_game(before, after) and every rival: Text {
    rival == player or view_of(after, rival) == view_of(before, rival)
  }
}

// Unless a player's orders complete the round, this says exactly what everyone else is told. It
// isn't given the orders, so that can't depend on them.
pub spec fn reveals_only_readiness(before: Lobby, player: Str, after: Lobby) -> Bool {
  if is_last_to_send(before, player) { return true }
  every rival: Text {
    times = audience(before, player).count(each => each == rival)
    rival == player
      or view_of(after, rival)
        == told_repeatedly(view_of(before, rival), report.ready_notice(player), times)
  }
}

// A game's people hear of each one's first orders in a round, and nobody hears of replacements.
spec fn audience(lobby: Lobby, player: Str) -> [Text] {
  game = game_of(lobby, player) else return []
  if game.seat_of(player).has_plan() {
    []
  } else {
    game.seats.map(seat => seat.player).filter(each => not is_robot(each))
  }
}

// Until then, the orders go into the player's seat, and leave no trace in any other game or list.
pub spec fn only_stores(before: Lobby, player: Str, plan: Plan, after: Lobby) -> Bool {
  if is_last_to_send(before, player) { return true }
  name = before.visits.get(player)?.game_name else return false
  game = before.games.get(name) else return false
  identical(after.games.get(name), with_plan(game, player, plan))
    and spares_other_games(before, name, after)
    and identical(after.gatherings, before.gatherings)
}

spec fn is_last_to_send(lobby: Lobby, player: Str) -> Bool {
  game = game_of(lobby, player) else return false
  every seat in game.seats { seat.player == player or seat.has_plan() }
}

pub fn with_plan(take game: Game, player: Str, plan: Plan) -> Game {
  game.submit(player, plan)
  game
}

// Which orders a player has sent makes no difference to the map, or to what a rival's `try` shows.
pub fn reports_hide_orders(
  game: Game,
  player: Str,
  plan: Plan,
  other_plan: Plan,
  rival: Str,
  tried: [orders.Order],
) -> Bool fails nothing {
  claim result

  one = with_plan(game, player, plan)
  other = with_plan(game, player, other_plan)
  report.board(one) == report.board(other)
    and report.round_heading(one) == report.round_heading(other)
    and (rival == player
      or report.rehearsal(one, rival, tried) == report.rehearsal(other, rival, tried))
}
