// The state that all connections share: who is here, the games that they're in, and what each of
// them has yet to be sent. This file hands each command to one of the parts in lobby/. Those in
// lobby/spec/ define the terms of the claims, and only proofs use them.
part lobby/deadlines, lobby/gathering, lobby/messages, lobby/rounds
part lobby/spec/games, lobby/spec/hearing, lobby/spec/refusals, lobby/spec/secrecy, lobby/spec/views

import rate_limit { Bucket }
import shared_state { SharedState, Table, Tx, Visitor }
import tasks
import ./chatter { Chatter, bytes_left }
import ./commands { Command, Refusal, Remark, Round }
import ./game { Game, Seat, is_robot, max_players, min_players, only_readies_robots, robot_names }
import ./names { Name }
import ./orders { Plan }
import ./outbox { Outbox }
import ./railway { Railway }
import ./report

data Visit { allowance: Bucket, outbox: Outbox = Outbox {}, game_name: Text? = none }

// A game's name is in `gatherings` until it starts, and then in `games` until it ends.
pub type Lobby {
  round_time: Duration,
  visits: Table<Text, Visit> = Table(),           // Robots have none.
  gatherings: Table<Text, List<Text>> = Table(),  // in the order of joining
  games: Table<Text, Game> = Table(),
  deadlines: Table<Text, MonotonicTime> = Table(),  // for this round of each game with a clock
}
  claim every name: Text { not (@gatherings.has(name) and @games.has(name)) }
  claim every name: Text { not (@visits.has(name) and is_robot(name)) }
  claim every name: Text {
    if @gatherings.get(name) is some(players) { first_person(players) is not none }
  }
  claim every name: Text {
    if @deadlines.has(name) { @games.get(name)?.has_clock == true }
  }
  claim every method except [open_round] {
    every name: Text { keeps_deadline(old self, name, self) }
  }
  claim every method {
    every name: Text { keeps_clock(old self, name, self) }
  }
  claim every method except [open_round] {
    every name: Text { keeps_robots_orders(old self, name, self) }
  }
  claim every method except [unseat] {
    every name: Text {
      if is_stalled(self, name) { is_stalled(old self, name) }
    }
  }

pub shared port Shared = SharedState<Lobby>

fn Lobby.visit_tables(edit self, edit visitor: Visitor) {
  @visits.visit(edit visitor)
  @gatherings.visit(edit visitor)
  @games.visit(edit visitor)
  @deadlines.visit(edit visitor)
}

pub fn new(round_time: Duration) -> SharedState<Lobby> {
  shared_state.new(Lobby { round_time }, Lobby.visit_tables)
}

// Returns false if the name is taken.
pub fn Lobby.arrive(edit self, player: Name) -> Bool {
  claim if result {
    any Clock.monotonic returned now { bytes_left(@visits.at(player).allowance, now) == 16_384 }
  }

  if @visits.has(player) { return false }
  @visits.put(player, Visit { allowance: chatter.full_allowance(Clock.monotonic()) })
  true
}

pub fn Lobby.depart(edit self, edit tx: Tx, player: Str) {
  claim if game_of(old self, player) is none { crowds_out_nobody(old self, player, self) }
  claim displaces_no_starter(old self, player, self)
  claim before Game.play_round(game) {
    every seat in game.seats { seat.has_plan() }
  }

  if @visits.at(player).game_name is some(name) { @withdraw(edit tx, player, name) }
  @visits.remove(player)
}

pub fn Lobby.obey(edit self, edit tx: Tx, player: Str, command: Command) {
  claim if refusal_due(old self, player, command) is some(due) {
    fails refusal and refusal == due
  } else {
    succeeds
  }

  // A refused command changes no game and nobody's seat, and nobody hears of it.
  claim if fails {
    goes_unnoticed(old self, player, self) and view_of(self, player) == view_of(old self, player)
  }

  claim if command is :help | :games | :map | :rehearse(_) {
    goes_unnoticed(old self, player, self)
  }

  claim if succeeds and command is :submit(_, _) { reveals_only_readiness(old self, player, self) }
  claim if succeeds and command is :submit(plan, _) { only_stores(old self, player, plan, self) }

  claim if command is :say(_) { only_talks(old self, player, self) }
  claim if succeeds and command is :say(remark) {
    any Clock.monotonic returned now { passes_on(old self, player, remark, now, self) }
  }

  // Short of starting a game with me, nothing that a stranger types can get me cut off.
  claim if game_of(old self, player) is none and command is not :start {
    crowds_out_nobody(old self, player, self)
  }

  claim displaces_no_starter(old self, player, self)

  // Orders that name a round are only ever kept for that round.
  claim before Game.submit(game, _, _) {
    if command is :submit(_, some(named)) { game.round == named }
  }

  // No command runs a round, even on a copy, while someone may still send orders for it.
  claim before Game.play_round(game) {
    every seat in game.seats { seat.has_plan() }
  }

  // Whatever I type, a round that it runs has the orders that the robots had already chosen.
  claim before Game.play_round(game) {
    game_of(old self, player) is some(earlier) and has_same_robots(earlier, game)
  }

  // `only_stores` leaves out the orders that complete a round. Those run as they were sent too.
  claim before Game.play_round(game) {
    if command is :submit(plan, _) {
      game_of(old self, player) is some(earlier)
        and identical(game, with_plan(earlier, player, plan))
    }
  }

  match command {
    :help => @tell(edit tx, player, commands.help.trim_end())
    :games => @tell(edit tx, player, @list_gatherings())
    :join(name) => @join(edit tx, player, name)
    :add_robot => @add_robot(edit tx, player)
    :remove_robot => @remove_robot(edit tx, player)
    :start => @start(edit tx, player)
    :map => @tell(edit tx, player, @situation(@running_game_name_of(player)))
    :submit(plan, round) => @submit(edit tx, player, plan, round)
    :rehearse(all) => {
      game = @games.at(@running_game_name_of(player))
      @tell(edit tx, player, report.rehearsal(game, player, all))
    }
    :say(remark) => {
      name = @game_name_of(player)
      text = report.remark_notice(player, remark)
      @announce(edit tx, name, Chatter { sender: player, text })
    }
    :leave => {
      @withdraw(edit tx, player, @game_name_of(player))
      @tell(edit tx, player, report.you_left)
    }
  }
}

fn Lobby.game_name_of(self, player: Str) -> Text {
  @visits.at(player).game_name else fail Refusal.not_in_game
}

fn Lobby.running_game_name_of(self, player: Str) -> Text {
  name = @game_name_of(player)
  if not @games.has(name) { fail Refusal.not_started }
  name
}

fn Lobby.people_in(self, name: Str) -> List<Text> {
  people_among(@gatherings.get(name) else @games.at(name).seats.map(seat => seat.player))
}

fn people_among(players: [Text]) -> List<Text> { players.filter(player => not is_robot(player)) }

// Takes a player out of a game, whether or not it has started.
fn Lobby.withdraw(edit self, edit tx: Tx, player: Str, name: Str) {
  claim if not (old @games).has(name) { crowds_out_nobody(old self, player, self) }
  claim displaces_no_starter(old self, player, self)

  if @gatherings.has(name) {
    @leave_gathering(edit tx, player, name)
  } else {
    @leave_running_game(edit tx, player, name)
  }
}
