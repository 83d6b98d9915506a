// Who misses chatter, which is news that someone can make as often as they like: a remark, or who
// has come or gone before the start. That can be faster than others read. Its sender never misses
// it, but for anyone else it has to pass three limits, each of which prevents a different harm.
//
// 1. The allowance keeps a slow reader from seeing a round too late. Their computer can accept
//    text minutes before they read it, and the other two limits don't count that.
// 2. `max_waiting` keeps chatter from overflowing an outbox, which would cut its owner off. Their
//    own commands can nearly fill it while their allowance is still whole.
// 3. `max_backlog` keeps chatter from filling a socket. A send would then wait, with the player's
//    orders unread, and after a minute would cut them off. The allowance keeps refilling for
//    someone who has stopped reading, and their outbox stays empty until the socket is full.
//
// The notice that makes a game someone's to start is excused from their allowance, but not from the
// other two.
import rate_limit { Bucket, BucketLimit, NeverAllowed }
import ./outbox { Outbox, max_outbox_size }

// These are in bytes. Someone who reads 1 KB a second gets through an allowance well within a
// round.
const allowance_limit = BucketLimit { n: 100, per: 1s, burst: 16_384 }
const max_waiting = max_outbox_size / 2  // The other half is kept for a game's reports.
const max_backlog = 64 << 10

pub data Chatter {
  sender: Str,
  text: Text,
  new_starter: Text? = none,  // whose game it now is to start, if that's the news
}

pub fn full_allowance(now: MonotonicTime) -> Bucket { Bucket.full(allowance_limit, now) }

// Applies the first two limits, as a line is about to go into a listener's outbox. Returns what it
// leaves of their allowance, or none if they miss it.
pub fn Chatter.allowance_after(
  self,
  listener: Str,
  outbox: Outbox,
  allowance: Bucket,
  now: MonotonicTime,
) -> Bucket? {
  if outbox.text.size + @text.size >= max_waiting { return none }
  if listener == @new_starter { allowance } else { after_spending(allowance, @text, now) }
}

// Applies the third limit, as an outbox is sent. `backlog` is how many bytes the client has yet to
// accept, which only its connection can find out.
pub fn text_to_send(take outbox: Outbox, backlog: Int) -> Text {
  if backlog < max_backlog { take outbox.text } else { outbox.without_chatter() }
}

// Returns none if the line, with its line feed, doesn't fit.
pub fn after_spending(take allowance: Bucket, line: Str, now: MonotonicTime) -> Bucket? {
  claim (result is not none) == (line.size + 1 <= bytes_left(old allowance, now))

  // Every time that the clock can give is in range.
  claim if result is some(rest) and (old allowance).is_in_time_range(rate_limit.micros_of(now)) {
    bytes_left(rest, now) == bytes_left(old allowance, now) - (line.size + 1)
  }

  size = line.size + 1
  decision = allowance.try_take_many(allowance_limit, now, size) catch NeverAllowed(_) {
    return none
  }

  if decision is :allowed { allowance } else { none }
}

// An allowance regains 100 bytes a second, up to 16,384.
pub spec fn bytes_left(allowance: Bucket, now: MonotonicTime) -> Int {
  allowance.remaining(BucketLimit { n: 100, per: 1s, burst: 16_384 }, now)
}
