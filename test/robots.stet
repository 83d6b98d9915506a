// Plays a hundred games of one person and three robots at once on the built server, and checks that
// every reply comes within two seconds.
import net
import ./harness { read_until, start_server }

const game_count = 100
const max_reply_time = 2s

// Sends each person their line at once, and waits until all have been sent `wanted`. Returns how
// long that took, which is at least as long as any one reply did.
fn time_replies(clients: [net.Conn], line: fn(Int) -> Text, wanted: Str) -> Duration {
  start = Clock.monotonic()
  for i, client in clients { client.add("{line(i)}\n".bytes) }
  for client in clients { _ = read_until(client, wanted) }
  Clock.monotonic() - start
}

fn main() {
  server = start_server()
  var clients = List<net.Conn>()
  for _ in 0..game_count { clients.push(server.connect()) }
  robots = "\nadd robot".repeat(3)
  var times: List<Duration> = [
    time_replies(clients, i => "player{i}\njoin game{i}{robots}", "robot-3 joined"),
    time_replies(clients, _ => "start", "Round 1 of 24"),
  ]

  // Some people stand still, and the rest get in the robots' way and leave wagons about.
  plans = [
    "wait, wait, wait",
    "go, switch, go 3",
    "siding, collect front, go 4",
    "drop rear, reverse, go",
  ]
  for round in 1..=24 {
    wanted: Text = if round < 24 { "Round {round + 1} of 24" } else { "Game over." }
    times.push(time_replies(clients, i => plans[i * round % plans.size], wanted))
  }

  slowest = times.max() else panic("nothing was timed")
  Console.print("The slowest reply took at most {slowest}.")
  if slowest > max_reply_time { panic("a reply took over two seconds") }
  server.stop()
}
