// A game after its start: taking orders, running rounds, losing players, and the end.
part of lobby

fn Lobby.open_round(edit self, edit tx: Tx, name: Str) {
  claim @games.has(name) and spares_other_games(old self, name, self)
  claim if @games.at(name).has_clock {
    any Clock.monotonic returned now { @deadlines.get(name) == now + @round_time }
  }

  claim @deadlines.has(name) == @games.at(name).has_clock
  claim only_readies_robots((old @games).at(name), @games.at(name))

  @games.at_to_edit(name).submit_for_robots()
  if @games.at(name).has_clock { @deadlines.put(name, Clock.monotonic() + @round_time) }
  @tell_all(edit tx, name, @situation(name))
}

fn Lobby.situation(self, name: Str) -> Text { report.situation(@games.at(name), @time_left(name)) }

fn Lobby.submit(edit self, edit tx: Tx, player: Str, plan: Plan, round: Round?) {
  // `obey` claims these too, and its proof relies on them here.
  claim if succeeds { reveals_only_readiness(old self, player, self) }
  claim if succeeds { only_stores(old self, player, plan, self) }

  name = @running_game_name_of(player)
  open = @games.at(name).round
  if round is some(named) and named != open { fail Refusal.wrong_round(named, open) }

  edit game = @games.at_to_edit(name)
  is_first_plan = not game.seat_of(player).has_plan()
  game.submit(player, plan)
  @tell(edit tx, player, report.your_orders(game.round, plan))

  // The others don't hear of a change of mind, which would also let a player flood them.
  if is_first_plan { @tell_all(edit tx, name, report.ready_notice(player)) }
  if @games.at(name).has_all_plans() { @play_round(edit tx, name) }
}

fn Lobby.play_round(edit self, edit tx: Tx, name: Str) {
  claim has_moved_on(old self, name, self) and not is_stalled(self, name)
  claim spares_other_games(old self, name, self)

  // If I'm in the last round, and nobody in it has earned more, I win or tie.
  spec played = (old @games).at(name)
  claim if played.round == 24 {
    any Game.leaders(ended) returned winners { names_best_of(played.seats, ended.railway, winners) }
  }

  edit game = @games.at_to_edit(name)
  round = game.round
  moves = game.play_round()
  spec ran = game
  @tell_all(edit tx, name, report.round_result(round, moves))
  for player in @games.at(name).absent_players() {
    invariant @games.get(name)?.round == round + 1
    invariant @games.get(name)?.has_clock == played.has_clock
    invariant if round == 24 { identical(@games.at(name), ran) }
    invariant every seat in @games.at(name).seats { not seat.has_plan() }
    invariant spares_other_games(old self, name, self)

    @tell(edit tx, player, report.you_are_out)
    @unseat(edit tx, player, name)
  }

  prove @games.at(name).is_over()
    or any seat in @games.at(name).seats { not is_robot(seat.player) and not seat.has_plan() }
  if @games.at(name).is_over() { @finish(edit tx, name) } else { @open_round(edit tx, name) }
}

fn Lobby.leave_running_game(edit self, edit tx: Tx, player: Str, name: Str) {
  @unseat(edit tx, player, name)
  if @games.at(name).is_over() { return @finish(edit tx, name) }
  if @games.at(name).has_all_plans() { @play_round(edit tx, name) }
}

fn Lobby.unseat(edit self, edit tx: Tx, player: Str, name: Str) {
  claim @games.has(name) and @games.get(name)?.round == (old @games).get(name)?.round
  claim @games.at(name).has_clock == (old @games).at(name).has_clock
  claim every seat in @games.at(name).seats { (old @games).at(name).seats.has(seat) }
  claim spares_other_games(old self, name, self)

  @visits.at_to_edit(player).game_name = none
  @games.at_to_edit(name).remove_player(player)
  @tell_all(edit tx, name, report.unseat_notice(player))
}

// If only robots are left, there's nobody to tell, so the game ends with no result.
fn Lobby.finish(edit self, edit tx: Tx, name: Str) {
  // Nobody is declared the winner of a game that still has rounds to play, and players for them
  // who include a person.
  proved require @games.get(name) is some(ended)
    and (ended.round > 24 or ended.seats.size < 2 or ended.seats.all(seat => is_robot(seat.player)))

  claim any Game.leaders(ended) returned winners {
    identical(ended, (old @games).at(name)) and names_best_of(ended.seats, ended.railway, winners)
  }

  claim not @games.has(name) and not @deadlines.has(name)
  claim spares_other_games(old self, name, self)

  @tell_all(edit tx, name, report.final_result(@games.at(name)))
  for player in @people_in(name) { @visits.at_to_edit(player).game_name = none }
  @games.remove(name)
  @deadlines.remove(name)
}
