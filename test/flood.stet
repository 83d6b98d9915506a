// Checks what a player who isn't keeping up is sent by the built server, and what she misses.
import net
import tasks
import unix
import ./harness { Server, read_until, start_server }

fn join(server: Server, player: Str, name: Str) -> net.Conn {
  client = server.connect()
  client.add("{player}\njoin {name}\n".bytes)
  _ = read_until(client, "{player} joined")
  client
}

// A player's own commands put her far behind, and leave her allowance nearly full. Her rival's
// hearing her remark shows that they've all been answered.
fn fall_far_behind(client: net.Conn, rival: net.Conn) {
  client.add("{"help\n".repeat(200)}say Busy\n".bytes)
  _ = read_until(rival, " says: Busy\n")
}

// Ann misses even the notice that the game is now hers, and can still act as its starter.
fn check_new_starter_far_behind(server: Server) {
  bob = join(server, "bob", "andes")
  ann = join(server, "ann", "andes")
  fall_far_behind(ann, bob)
  bob.add("leave\n".bytes)
  _ = read_until(bob, "You left the game.\n")
  _ = tasks.sleep(1s)

  backlog = read_until(ann, "ann says: Busy\n")
  ann.add("add robot\n".bytes)
  notice = "robot-1 joined andes, which now has ann, robot-1. ann can type start to begin.\n"
  if not backlog.ends_with("ann says: Busy\n") or read_until(ann, notice) != notice.bytes {
    panic("Ann was sent chatter while she was far behind")
  }

  ann.add("start\n".bytes)
  _ = read_until(ann, "Round 1 of 24")
}

// Cat misses chatter until she catches up.
fn check_far_behind(server: Server) {
  cat = join(server, "cat", "alps")
  dan = join(server, "dan", "alps")
  _ = read_until(cat, "dan joined")
  fall_far_behind(cat, dan)
  dan.add("leave\njoin alps\nsay Hello\n".bytes)
  _ = read_until(dan, "dan says: Hello\n")
  cat.add("add robot\n".bytes)
  _ = read_until(dan, "robot-1 joined")
  if not read_until(cat, "robot-1 joined").contains("cat says: Busy\nrobot-1 joined") {
    panic("Cat was sent chatter while she was far behind")
  }

  _ = tasks.sleep(500ms)  // Her system tells the server that she has caught up.
  dan.add("leave\n".bytes)
  _ = read_until(cat, "dan left.\n")
}

// Gus floods Eve with the largest remarks that there are. Her orders still count, and she gets
// every report.
fn check_flooded_game(server: Server) {
  eve = join(server, "eve", "urals")
  gus = join(server, "gus", "urals")
  _ = read_until(eve, "gus joined")
  eve.add("start\n".bytes)
  _ = read_until(gus, "Round 1 of 24")

  // Each of these bytes is passed on as three, so Gus says over 3 MB in a round.
  remark = concat(["say ", [0xe9; 252], "\n"])
  for round in 1..=3 {
    for _ in 0..100 {
      for _ in 0..50 { gus.add(remark) }
      gus.add("say over\n".bytes)
      _ = read_until(gus, "gus says: over\n")
    }

    eve.add("go 1, wait, wait\nsay Hush {round}\n".bytes)
    _ = read_until(gus, "eve is ready.\neve says: Hush")
    gus.add("wait, wait, wait\n".bytes)
    _ = read_until(gus, "Round {round + 1} of 24")
  }

  heard = read_until(eve, "Round 4 of 24")
  for round in 1..=3 {
    if not heard.contains("eve says: Hush {round}\ngus is ready.\n\nRound {round} ran:") {
      panic("Eve missed more than Gus's remarks")
    }
  }

  _ = tasks.sleep(200ms)  // Her allowance regains enough for one short remark.
  gus.add("say Sorry\n".bytes)
  _ = read_until(eve, "gus says: Sorry\n")
}

fn main() {
  // Windows doesn't say how much a client has yet to accept.
  if Process.system() is :windows { return }

  server = start_server()
  check_new_starter_far_behind(server)
  check_far_behind(server)
  check_flooded_game(server)
  server.stop()
}
