// The clock: when each round is due, and running those that are overdue.
part of lobby

// Returns none for a game with no clock.
fn Lobby.time_left(self, name: Str) -> Duration? {
  deadline = try @deadlines.get(name)
  max(deadline - Clock.monotonic(), 0s)
}

pub fn Lobby.overdue_games(self, now: MonotonicTime) -> List<Text> {
  claim every name: Text {
    if is_overdue(self, name, now) { result.has(name) }
  }

  @deadlines.keys_where((_, deadline) => deadline <= now)
}

// This looks at the deadline again, since the round may have run since `overdue_games` listed it.
pub fn Lobby.play_if_overdue(edit self, edit tx: Tx, name: Str, now: MonotonicTime) {
  claim if is_overdue(old self, name, now) {
    has_moved_on(old self, name, self)
  } else {
    identical(self, old self)
  }

  if @deadlines.get(name) is some(deadline) and deadline <= now { @play_round(edit tx, name) }
}
