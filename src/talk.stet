// Handles one connection: it asks for a name, and then reads commands and sends what's waiting.
import net
import shared_state
import tasks
import server/listener
import ./chatter
import ./commands { Refusal }
import ./lobby { Shared }
import ./names { Name }
import ./orders { UnknownOrder }
import ./outbox { max_outbox_size }

const max_line_size = 256

pub const options: listener.Options = listener.Options {
  shutdown_timeout: 4s,
  idle_timeout: 60s,  // With no `read_timeout`, this also applies in the middle of a line.
  files_per_connection: 0,
  memory_per_connection: 3 * max_outbox_size,
  limits: tasks.Limits { cpu: :per_slice(10s), memory: 4 << 20 },
}

// However a connection ends, even in a panic, dropping this takes its player out of the lobby.
unique type Presence { player: Text } cleanup depart(player)

fn depart(player: Str) {
  // A player who's cut off by a shutdown hasn't given up, so their rivals mustn't win by it.
  if listener.is_draining() { return }
  shared_state.change(Shared, (state, tx) => state.depart(edit tx, player))
}

pub fn handle_connection(edit connection: listener.Connection) {
  presence = sign_in(edit connection) else return
  player = presence.player
  connection.idle_timeout = forever  // A player may wait a long time for friends to come.
  tell(player, "Hello, {player}. Type help for the rules, or join NAME to join or open a game.")

  var is_line_refused = false  // whether what comes next is the rest of a line that's too long
  loop {
    outbox = shared_state.change(Shared, (state, _) => state.take_outbox(presence.player))
    has_overflowed = outbox.has_overflowed
    connection.send(chatter.text_to_send(outbox, backlog: Net.unacked_bytes(connection.socket)))
    if has_overflowed {
      return connection.send("You fell too far behind. Goodbye.\n")
    }

    connection.mark_idle()
    line = connection.read_line_or(
      max_line_size,
      lobby.output_added.derive_from_text(player),
      () => shared_state.read(Shared, state => state.has_output(player)),
    ) catch :too_long {
      if not is_line_refused { tell(player, Refusal.line_too_long.message()) }
      is_line_refused = true

      // This drops only what has arrived. `skip_line` would hold back news until the line ended.
      connection.skip(connection.buffered().find_or_end('\n'))
      continue
    } else continue

    if is_line_refused {
      is_line_refused = false
      continue
    }

    text = line.utf8_lossy().trim()
    if text.equals_no_case_ascii("quit") { return connection.send("Goodbye.\n") }
    if not text.is_empty() { run_command(player, text) }
  }
}

fn run_command(player: Str, text: Str) {
  shared_state.change(
    Shared,
    (state, tx) => state.obey(edit tx, player, commands.parse(text)),
  ) catch e {
    match e {
      Refusal(refusal) => tell(player, refusal.message())
      UnknownOrder(unknown) =>
        tell(player, "Order {unknown.position} isn't one that I know. Type help to list them.")
    }
  }
}

fn sign_in(edit connection: listener.Connection) -> Presence? {
  connection.send("Welcome to the Switchback Railway. What's your name?\n")
  loop {
    connection.mark_idle()
    line = connection.read_line(max_line_size).utf8_lossy()

    // This closes the connection, since the client may be speaking some other protocol.
    player = Name.of(line.trim().lower_ascii()) else {
      connection.send("A name is 1 to 16 letters or digits. Goodbye.\n")
      return none
    }

    if shared_state.change(Shared, (state, _) => state.arrive(player)) {
      return Presence { player }
    }

    connection.send("That name is taken. Try another.\n")
  }
}

fn tell(player: Str, message: Str) {
  shared_state.change(Shared, (state, tx) => state.tell(edit tx, player, message))
}

pub fn send_goodbye(socket: net.Conn, reason: listener.EndReason) {
  message = match reason {
    :full => "The server is full."
    :draining => "The server is shutting down."
    :idle => "You took too long."
    :too_long => "That line is too long."
    :stopped(_) | :closed | :aborted => return
  }

  _ = Net.write(socket, "{message} Goodbye.\n")
}
