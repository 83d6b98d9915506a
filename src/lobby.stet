// The state that all connections share: who is here, and what each of them has yet to be sent.
import shared_state { SharedState, Table, Tx, Visitor }
import tasks

pub const max_outbox_size = 64 << 10
pub const output_added = tasks.Notify.new()

// Everyone sees a name, so it can't hold anything that could pass for the server's own words.
pub type Name = Text where is_name(it)

fn is_name(text: Str) -> Bool {
  1 <= text.size <= 16 and text.bytes.all(byte => byte is 'a'..='z' | '0'..='9')
}

// If `has_overflowed` is set, the player has stopped reading, and is disconnected after `text`.
pub data Outbox { text: Text = "", has_overflowed: Bool = false }

data Visit { outbox: Outbox = Outbox {} }

pub type Lobby { visits: Table<Text, Visit> = Table() }

pub shared port Shared = SharedState<Lobby>

fn Lobby.visit_tables(edit self, edit visitor: Visitor) { @visits.visit(edit visitor) }

pub fn new() -> SharedState<Lobby> { shared_state.new(Lobby {}, Lobby.visit_tables) }

// Returns false if the name is taken.
pub fn Lobby.arrive(edit self, player: Name) -> Bool {
  if @visits.has(player) { return false }
  @visits.put(player, Visit {})
  true
}

pub fn Lobby.depart(edit self, player: Str) { @visits.remove(player) }

// Replies and news both go through here, so a player sees them in the order that they happened.
pub fn Lobby.tell(edit self, edit tx: Tx, player: Str, message: Str) {
  edit outbox = @visits.at_to_edit(player).outbox
  if outbox.text.size + message.size >= max_outbox_size { outbox.has_overflowed = true }
  if not outbox.has_overflowed { outbox.text.add("{message}\n") }
  tx.wake_all(output_added.derive_from_text(player))
}

pub fn Lobby.has_output(self, player: Str) -> Bool { @visits.at(player).outbox != Outbox {} }

pub fn Lobby.take_outbox(edit self, player: Str) -> Outbox {
  replace(edit @visits.at_to_edit(player).outbox, Outbox {})
}
