// Which commands have to be refused, and why.
part of lobby

// Every other command is accepted. All that this reads of a game is its round, so no refusal can
// give away anyone's orders.
pub spec fn refusal_due(lobby: Lobby, player: Str, command: Command) -> Refusal? {
  joined = lobby.visits.get(player)?.game_name
  match (command, joined) {
    (:help | :games, _) => none
    (:join(_), some(_)) => :already_in_game
    (:join(name), none) if lobby.games.has(name) => :already_started
    (:join(name), none) => if lobby.gatherings.get(name)?.size == 4 { :game_full } else { none }
    (_, none) => :not_in_game
    (:start, some(name)) => match lobby.gatherings.get(name) {
      some(players) if players.size < 2 => :too_few_players
      some(players) if first_person(players) is some(first) and first != player =>
        :only_starter(first)
      some(_) => none
      none => :already_started
    }
    (:add_robot | :remove_robot, some(name)) => match lobby.gatherings.get(name) {
      some(players) if first_person(players) is some(first) and first != player =>
        :only_starter_seats_robots(first)
      some(players) if command is :add_robot => if players.size == 4 { :game_full } else { none }
      some(players) => if players.any(is_robot) { none } else { :no_robot }
      none => :already_started
    }
    (:submit(_, some(named)), some(name)) if lobby.games.get(name) is some(game) => if named
        == game.round {
      none
    } else {
      :wrong_round(named, game.round)
    }
    (:map | :submit(_, _) | :rehearse(_), some(name)) => if lobby.games.has(name) {
      none
    } else {
      :not_started
    }
    (:say(_) | :leave, some(_)) => none
  }
}
