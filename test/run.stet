// Tries the built server over real sockets, by playing a hundred full games at once.
import exec
import net
import settings
import unix

const player_count = 400

// Reads until the server has sent `wanted`.
fn read_until(client: net.Conn, wanted: Str) {
  var received = List<u8>()
  while not received.contains(wanted) {
    received.extend(client.next() else panic("the server hung up too soon"))
  }
}

fn main() {
  program = Env.get("PROGRAM") else panic("PROGRAM isn't set")
  port = settings.port("PORT") else panic("PORT isn't set")
  command = exec.any_program(program, ["--listen", "127.0.0.1:{port}"])
  :started(server) = exec.start(command, exec.Start { output: :pipe, error: :inherit })
    else panic("the server didn't start")
  if Exec.stream(server, :output)?.next() is none { panic("the server didn't start") }

  var clients = List<net.Conn>()
  for _ in 0..player_count { clients.push(net.connect("127.0.0.1", port)) }
  for i, client in clients { client.add("player{i}\n".bytes) }
  for i, client in clients { read_until(client, "Hello, player{i}.") }

  // This line is far over a connection's memory limit.
  for _ in 0..1000 { clients[0].add("x".repeat(64 << 10).bytes) }
  clients[0].add("\ngames\n".bytes)
  read_until(clients[0], "A line may have 256 bytes.\nNo game is waiting")

  // Whoever joins a game first is the one who can start it.
  for i in 0..player_count by 4 { clients[i].add("join game{i / 4}\n".bytes) }
  for i in 0..player_count by 4 { read_until(clients[i], "Waiting for another player.") }
  for i, client in clients {
    if i % 4 != 0 { client.add("join game{i / 4}\n".bytes) }
  }

  // Once help has been answered, the join before it has been too.
  for client in clients { client.add("help\n".bytes) }
  for client in clients { read_until(client, "front is marked") }
  for i in 0..player_count by 4 { clients[i].add("start\n".bytes) }

  plans = ["go, switch, go 6", "drop front, siding, collect front", "go, switch, siding"]
  for round in 1..=24 {
    for client in clients { read_until(client, "Round {round} of 24") }
    for client in clients { client.add("{plans[(round - 1) % plans.size]}\n".bytes) }
  }

  for client in clients { read_until(client, "Game over.") }

  // On Windows, :term is a kill.
  stopped = exec.stop(server, :term, 10s)
  if stopped is not :exited(0) and Process.system() is not :windows {
    panic("the server didn't stop cleanly")
  }
}
