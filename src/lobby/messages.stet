// Putting messages in people's outboxes, and handing those to their connections.
part of lobby

pub const output_added = tasks.Notify.new()

// Replies and news share one outbox, so a player sees them in the order that they happened.
pub fn Lobby.tell(edit self, edit tx: Tx, player: Str, message: Str) {
  claim every other: Text {
    view_of(self, other)
      == if other == player {
        told(view_of(old self, other), message)
      } else {
        view_of(old self, other)
      }
  }

  @visits.at_to_edit(player).outbox.add(message)
  wake_connection(edit tx, player)
}

fn Lobby.tell_all(edit self, edit tx: Tx, name: Str, message: Str) {
  claim tells_just(old self, (old self).people_in(name), message, self)

  people = @people_in(name)
  for i, player in people {
    invariant tells_just(old self, people[..i], message, self)

    @tell(edit tx, player, message)
  }
}

// Tells a line of chatter to its sender, and offers it to the game's other people.
fn Lobby.announce(edit self, edit tx: Tx, name: Str, line: Chatter) {
  claim any Clock.monotonic returned now {
    offers_just(old self, (old self).people_in(name), line, now, self)
  }

  // Callers' proofs rely on this. It follows from `offers_just`, but only by induction.
  claim crowds_out_nobody(old self, line.sender, self)

  now = Clock.monotonic()
  people = @people_in(name)
  for i, player in people {
    invariant crowds_out_nobody(old self, line.sender, self)
    invariant offers_just(old self, people[..i], line, now, self)

    if player == line.sender {
      @tell(edit tx, player, line.text)
    } else {
      @offer(edit tx, player, line, now)
    }
  }
}

// Tells a player someone else's line, unless they're to miss it.
fn Lobby.offer(edit self, edit tx: Tx, player: Str, line: Chatter, now: MonotonicTime) {
  claim every other: Text {
    times = if other == player { 1 } else { 0 }
    view_of(self, other) == offered(view_of(old self, other), other, line, now, times)
  }

  visit = @visits.at(player)
  allowance = line.allowance_after(player, visit.outbox, visit.allowance, now) else return
  edit listener = @visits.at_to_edit(player)
  listener.allowance = allowance
  listener.outbox.add_chatter(line.text)
  wake_connection(edit tx, player)
}

fn wake_connection(edit tx: Tx, player: Str) { tx.wake_all(output_added.derive_from_text(player)) }

pub fn Lobby.has_output(self, player: Str) -> Bool { @visits.at(player).outbox != Outbox {} }

pub fn Lobby.take_outbox(edit self, player: Str) -> Outbox {
  replace(edit @visits.at_to_edit(player).outbox, Outbox {})
}
