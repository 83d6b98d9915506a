// What may and may not happen to a game, before or after its start.
part of lobby

spec fn game_of(lobby: Lobby, player: Str) -> Game? {
  lobby.games.get(try lobby.visits.get(player)?.game_name)
}

spec fn changes_no_game(before: Lobby, after: Lobby) -> Bool {
  identical(
    (after.gatherings, after.games, after.deadlines),
    (before.gatherings, before.games, before.deadlines),
  )
}

spec fn spares_other_games(before: Lobby, name: Str, after: Lobby) -> Bool {
  every other: Text {
    if other != name {
      identical(after.games.get(other), before.games.get(other))
        and after.deadlines.get(other) == before.deadlines.get(other)
    }
  }
}

pub spec fn first_person(players: [Text]) -> Text? {
  players.get(try players.find_where(player => not is_robot(player)))
}

// Whether every game that someone else could start is still waiting, and is still theirs to start.
pub spec fn displaces_no_starter(before: Lobby, player: Str, after: Lobby) -> Bool {
  every name: Text {
    if before.gatherings.get(name) is some(players) and first_person(players) != player {
      after.gatherings.get(name) is some(later) and first_person(later) == first_person(players)
    }
  }
}

// A game has a clock to the end if it started with two or more people, and otherwise never does.
pub spec fn keeps_clock(before: Lobby, name: Str, after: Lobby) -> Bool {
  game = after.games.get(name) else return true
  if before.games.get(name) is some(earlier) { return game.has_clock == earlier.has_clock }
  players = before.gatherings.get(name) else return false
  game.has_clock == (players.count(player => not is_robot(player)) >= 2)
}

// If there's a clock, each round gets a deadline as it opens, and nothing moves that until the
// round has run.
pub spec fn keeps_deadline(before: Lobby, name: Str, after: Lobby) -> Bool {
  game = after.games.get(name) else return true
  if before.games.get(name) is some(earlier) and game.round <= earlier.round {
    after.deadlines.get(name) == before.deadlines.get(name)
  } else {
    after.deadlines.has(name) == game.has_clock
  }
}

pub spec fn is_overdue(lobby: Lobby, name: Str, now: MonotonicTime) -> Bool {
  lobby.deadlines.get(name) is some(deadline) and deadline <= now
}

// Once a round has opened, nothing changes a robot's orders for it.
pub spec fn keeps_robots_orders(before: Lobby, name: Str, after: Lobby) -> Bool {
  game = after.games.get(name) else return true
  earlier = before.games.get(name) else return true
  game.round > earlier.round or has_same_robots(earlier, game)
}

pub spec fn has_same_robots(earlier: Game, game: Game) -> Bool {
  every seat in game.seats {
    if is_robot(seat.player) { earlier.seats.has(seat) }
  }
}

// Whether a game is waiting although it's over, or has no person whose orders it still needs. One
// that's waiting for a robot is stalled too.
pub spec fn is_stalled(lobby: Lobby, name: Str) -> Bool {
  game = lobby.games.get(name) else return false
  game.round > 24
    or game.seats.size < 2
    or game.seats.all(seat => is_robot(seat.player) or seat.has_plan())
    or game.seats.any(seat => is_robot(seat.player) and not seat.has_plan())
}

// Whether a game has gone on to its next round, or has ended.
pub spec fn has_moved_on(before: Lobby, name: Str, after: Lobby) -> Bool {
  game = after.games.get(name) else return true
  before.games.get(name)?.round == game.round - 1
}

spec fn names_best_of(seats: [Seat], railway: Railway, winners: [Text]) -> Bool {
  every seat in seats {
    winners.has(seat.player) or any rival in seats {
      railway.earnings(rival.engine) > railway.earnings(seat.engine)
    }
  }
}
