// What it means for someone to be told a message, of any kind.
part of lobby

// All that the lobby holds for one player's connection.
pub spec data View { text: List<u8>, has_overflowed: Bool, game_name: Text?, allowance: Bucket }

pub spec fn view_of(lobby: Lobby, player: Str) -> View? {
  visit = try lobby.visits.get(player)
  View {
    text: visit.outbox.text.bytes,
    has_overflowed: visit.outbox.has_overflowed,
    game_name: visit.game_name,
    allowance: visit.allowance,
  }
}

// A message is added whole, unless that would leave over 64 KB waiting.
pub spec fn told(before: View?, message: Str) -> View? {
  view = try before
  text = view.text + message.bytes + ['\n']
  if view.has_overflowed or text.size > 65_536 {
    View { ..view, has_overflowed: true }
  } else {
    View { ..view, text }
  }
}

spec fn told_repeatedly(view: View?, message: Str, times: Int) -> View? {
  if times <= 0 { view } else { told(told_repeatedly(view, message, times - 1), message) }
}

// Whether these players were told the message, and nobody was told anything else.
spec fn tells_just(before: Lobby, players: [Text], message: Str, after: Lobby) -> Bool {
  every player: Text {
    view_of(after, player)
      == told_repeatedly(view_of(before, player), message, players.count(each => each == player))
  }
}

// Whether a player has cut nobody else off, and has left them half an outbox for a game's reports.
pub spec fn crowds_out_nobody(before: Lobby, player: Str, after: Lobby) -> Bool {
  every other: Text {
    if other != player and view_of(before, other) is some(earlier) {
      view_of(after, other) is some(later)
        and later.has_overflowed == earlier.has_overflowed
        and later.text.size <= max(earlier.text.size, 32_768)
    }
  }
}
