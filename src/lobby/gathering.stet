// A game before its start: finding it, joining and leaving it, seating robots, and starting it.
part of lobby

const max_games_listed = 20

// The person who has been in a gathering longest.
fn starter_of(players: [Text]) -> Text {
  claim first_person(players) == result

  players.first_where(player => not is_robot(player)) else panic("a gathering has a person")
}

fn Lobby.list_gatherings(self) -> Text {
  var open = @gatherings.keys_where((_, players) => players.size < max_players)
  open.sort()
  listed = open.first_items(max_games_listed)
  report.game_list(
    listed.map(name => report.game_listing(name, @gatherings.at(name))),
    unlisted_count: open.size - listed.size,
  )
}

fn Lobby.join(edit self, edit tx: Tx, player: Str, name: Str) {
  if @visits.at(player).game_name is not none { fail Refusal.already_in_game }
  if @games.has(name) { fail Refusal.already_started }
  if @is_full(name) { fail Refusal.game_full }

  @admit(player, name)
  @visits.at_to_edit(player).game_name = name
  @announce_join(edit tx, name, sender: player, newcomer: player)
}

fn Lobby.is_full(self, name: Str) -> Bool { @gatherings.get(name)?.size == max_players }

// Adds a person or a robot to a gathering.
fn Lobby.admit(edit self, player: Str, name: Str) {
  proved require not @games.has(name), @gatherings.has(name) or not is_robot(player)

  claim every other: Text {
    if (old @gatherings).get(other) is some(earlier) {
      @gatherings.get(other) is some(later) and first_person(later) == first_person(earlier)
    }
  }

  @gatherings.get_or_insert(name, []).push(player)
}

fn Lobby.announce_join(edit self, edit tx: Tx, name: Str, sender: Str, newcomer: Str) {
  players = @gatherings.at(name)
  text = report.join_notice(newcomer, name, players, starter_of(players))
  @announce(edit tx, name, Chatter { sender, text })
}

fn Lobby.leave_gathering(edit self, edit tx: Tx, player: Str, name: Str) {
  // `withdraw` claims these too, and its proof needs them here.
  claim crowds_out_nobody(old self, player, self)
  claim displaces_no_starter(old self, player, self)

  @visits.at_to_edit(player).game_name = none
  edit players = @gatherings.at_to_edit(name)
  was_starter = starter_of(players) == player
  players.retain(other => other != player)
  if players.all(is_robot) {
    @gatherings.remove(name)
  } else if was_starter {
    new_starter = starter_of(players)
    text = report.handover_notice(player, new_starter)
    @announce(edit tx, name, Chatter { sender: player, text, new_starter })
  } else {
    @announce(edit tx, name, Chatter { sender: player, text: report.leave_notice(player) })
  }
}

// The gathering whose robots this player may add and remove.
fn Lobby.gathering_led_by(self, player: Str) -> Text {
  name = @game_name_of(player)
  starter = starter_of(@gatherings.get(name) else fail Refusal.already_started)
  if starter != player { fail Refusal.only_starter_seats_robots(starter) }
  name
}

fn Lobby.add_robot(edit self, edit tx: Tx, player: Str) {
  name = @gathering_led_by(player)
  if @is_full(name) { fail Refusal.game_full }

  robot = robot_names[@gatherings.at(name).count(is_robot)]
  @admit(robot, name)
  @announce_join(edit tx, name, sender: player, newcomer: robot)
}

fn Lobby.remove_robot(edit self, edit tx: Tx, player: Str) {
  name = @gathering_led_by(player)
  at = @gatherings.at(name).find_last_where(is_robot) else fail Refusal.no_robot
  robot = @gatherings.at_to_edit(name).remove(at)
  @announce(edit tx, name, Chatter { sender: player, text: report.leave_notice(robot) })
}

fn Lobby.start(edit self, edit tx: Tx, player: Str) {
  name = @game_name_of(player)
  players = @gatherings.get(name) else fail Refusal.already_started
  if players.size < min_players { fail Refusal.too_few_players }
  if starter_of(players) != player { fail Refusal.only_starter(starter_of(players)) }

  @games.put(name, Game(players, Random.bytes(8).load_le64(0)))
  @gatherings.remove(name)
  @open_round(edit tx, name)
}
