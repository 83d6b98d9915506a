// Tries the built server over real sockets, by playing a hundred full games at once.
import net
import ./harness { read_until, start_server }

const player_count = 400

fn main() {
  server = start_server()
  var clients = List<net.Conn>()
  for _ in 0..player_count { clients.push(server.connect()) }
  for i, client in clients { client.add("player{i}\n".bytes) }
  for i, client in clients { _ = read_until(client, "Hello, player{i}.") }

  // This line is far over a connection's memory limit.
  for _ in 0..1000 { clients[0].add("x".repeat(64 << 10).bytes) }
  clients[0].add("\ngames\n".bytes)
  _ = read_until(clients[0], "A line may have 256 bytes.\nNo game is waiting")

  // Whoever joins a game first is the one who can start it.
  for i in 0..player_count by 4 { clients[i].add("join game{i / 4}\n".bytes) }
  for i in 0..player_count by 4 { _ = read_until(clients[i], "Waiting for another player.") }
  for i, client in clients {
    if i % 4 != 0 { client.add("join game{i / 4}\n".bytes) }
  }

  // Once help has been answered, the join before it has been too.
  for client in clients { client.add("help\n".bytes) }
  for client in clients { _ = read_until(client, "front is marked") }
  for i in 0..player_count by 4 { clients[i].add("start\n".bytes) }

  plans = ["go, switch, go 6", "drop front, siding, collect front", "go, switch, siding"]
  for round in 1..=24 {
    for client in clients { _ = read_until(client, "Round {round} of 24") }
    for client in clients { client.add("{plans[(round - 1) % plans.size]}\n".bytes) }
  }

  for client in clients { _ = read_until(client, "Game over.") }
  server.stop()
}
