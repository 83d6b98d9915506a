// switchback --listen HOST:PORT [--round-time 2m]
//
// Serves Switchback Railway to players who connect with a line-by-line client.

import cli
import net
import shared_state
import tasks
import server/listener
import ./lobby { Shared }
import ./talk

data Options is cli.Cli {
  listen: net.Address,        // where players connect
  round_time: Duration = 2m,  // how long players have to send each round's orders
} where round_time >= 1s, "--round-time has to be at least 1s"

// The exit code is 2 for a bad option, and 1 for any other failure.
fn main() {
  Options { listen: address, round_time } = cli.read<Options>("switchback")
  with Shared = lobby.new(round_time) {
    has_listened = listener.serve(
      address.host,
      address.port,
      talk.options,
      port => Console.line("listening on {address.line_with_port(port)}"),
      connection => talk.handle_connection(edit connection),
      talk.send_goodbye,
      background: play_overdue_rounds,
    )
    if not has_listened { tasks.quit(1) }
  }
}

// This stops as a shutdown begins, since players who have been cut off can't send their orders.
fn play_overdue_rounds() {
  while tasks.sleep(1s) is :woke and not listener.is_draining() {
    now = Clock.monotonic()
    for name in shared_state.read(Shared, state => state.overdue_games(now)) {
      // A panic in one game mustn't end the others.
      tasks.isolated(() => {
        shared_state.change(Shared, (state, tx) => state.play_if_overdue(edit tx, name, now))
      }) catch why {
        Log.line("couldn't play a round of {name}: {why}")
      }
    }
  }
}
