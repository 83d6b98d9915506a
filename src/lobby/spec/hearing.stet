// Who hears chatter, and what a remark must leave alone.
part of lobby

// Whether a speaker has changed no game, cut nobody off, and reached nobody outside their own game.
pub spec fn only_talks(before: Lobby, speaker: Str, after: Lobby) -> Bool {
  changes_no_game(before, after)
    and crowds_out_nobody(before, speaker, after)
    and every other: Text {
      company_of(before, speaker).has(other) or view_of(after, other) == view_of(before, other)
    }
}

// Whether each person in the speaker's game was offered the remark, under the speaker's name.
pub spec fn passes_on(
  before: Lobby,
  speaker: Str,
  remark: Remark,
  now: MonotonicTime,
  after: Lobby,
) -> Bool {
  line = Chatter { sender: speaker, text: report.remark_notice(speaker, remark) }
  offers_just(before, company_of(before, speaker), line, now, after)
}

// The people in this player's game, whether or not it has started.
spec fn company_of(lobby: Lobby, player: Str) -> [Text] {
  name = lobby.visits.get(player)?.game_name else return []
  if lobby.gatherings.get(name) is some(players) {
    return players.filter(each => not is_robot(each))
  }

  game = lobby.games.get(name) else return []
  game.seats.map(seat => seat.player).filter(each => not is_robot(each))
}

// Whether these people were offered the line, and nobody was told anything else.
spec fn offers_just(
  before: Lobby,
  people: [Text],
  line: Chatter,
  now: MonotonicTime,
  after: Lobby,
) -> Bool {
  every player: Text {
    times = people.count(each => each == player)
    view_of(after, player)
      == if player == line.sender {
        told_repeatedly(view_of(before, player), line.text, times)
      } else {
        offered(view_of(before, player), player, line, now, times)
      }
  }
}

// Someone else's line is skipped if it would leave over 32 KB waiting. Otherwise it's told if it
// fits the allowance, or if it makes the game the listener's to start, which spends nothing.
spec fn offered(
  before: View?,
  listener: Str,
  line: Chatter,
  now: MonotonicTime,
  times: Int,
) -> View? {
  if times <= 0 { return before }
  view = try offered(before, listener, line, now, times - 1)
  if view.text.size + line.text.size + 1 > 32_768 { return view }
  if listener == line.new_starter { return told(view, line.text) }
  allowance = chatter.after_spending(view.allowance, line.text, now) else return view
  told(View { ..view, allowance }, line.text)
}
