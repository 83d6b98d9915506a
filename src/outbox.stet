// The messages that one person has yet to be sent.

pub const max_outbox_size = 64 << 10

// If `has_overflowed` is set, the player has stopped reading, and is disconnected after `text`.
pub data Outbox {
  text: Text = "",
  has_overflowed: Bool = false,

  // Where each line of others' chatter starts and ends in `text`. The notice that makes a game this
  // person's to start is marked too, on purpose: someone who is far behind misses even that.
  chatter: List<(Size, Size)> = [],
}

// Adds a message and a line feed. Once one hasn't fit, no more are added.
pub fn Outbox.add(edit self, message: Str) {
  if @text.size + message.size >= max_outbox_size { @has_overflowed = true }
  if not @has_overflowed { @text.add("{message}\n") }
}

pub fn Outbox.add_chatter(edit self, line: Str) {
  start = @text.size
  @add(line)
  @chatter.push((start, @text.size))
}

pub fn Outbox.without_chatter(self) -> Text {
  var kept = "", from = 0
  for (start, end) in @chatter {
    kept.add(@text[from..start])
    from = end
  }

  kept + @text[from..]
}
