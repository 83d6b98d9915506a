// On the built server, floods a player who isn't keeping up with the largest remarks that there
// are, and checks that her orders still count, and that she gets every report. Then it checks what
// someone misses while their socket is backed up.
import tasks
import unix
import ./harness { Server, read_until, start_server }

fn check_far_behind(server: Server) {
  cat = server.connect()
  dan = server.connect()
  cat.add("cat\njoin alps\n".bytes)
  _ = read_until(cat, "cat joined")
  dan.add("dan\njoin alps\n".bytes)
  _ = read_until(cat, "dan joined")

  // Cat's own commands put her far behind, and leave her allowance nearly full.
  cat.add("{"help\n".repeat(200)}say Busy\n".bytes)
  _ = read_until(dan, "cat says: Busy\n")
  dan.add("leave\njoin alps\nsay Hello\n".bytes)
  _ = read_until(dan, "dan says: Hello\n")
  cat.add("add robot\n".bytes)
  _ = read_until(dan, "robot-1 joined")
  if not read_until(cat, "robot-1 joined").contains("cat says: Busy\nrobot-1 joined") {
    panic("Cat was sent chatter while she was far behind")
  }

  _ = tasks.sleep(500ms)  // Her system tells the server that she has caught up.
  dan.add("leave\n".bytes)
  _ = read_until(cat, "dan left.\n")
}

fn main() {
  // Windows doesn't say how much a client has yet to accept.
  if Process.system() is :windows { return }

  server = start_server()
  ann = server.connect()
  bob = server.connect()
  ann.add("ann\njoin andes\n".bytes)
  _ = read_until(ann, "ann joined")
  bob.add("bob\njoin andes\n".bytes)
  _ = read_until(ann, "bob joined")
  ann.add("start\n".bytes)
  _ = read_until(bob, "Round 1 of 24")

  // Each of these bytes is passed on as three, so Bob says over 3 MB in a round.
  remark = concat(["say ", [0xe9; 252], "\n"])
  for round in 1..=3 {
    for _ in 0..100 {
      for _ in 0..50 { bob.add(remark) }
      bob.add("say over\n".bytes)
      _ = read_until(bob, "bob says: over\n")
    }

    ann.add("go 1, wait, wait\nsay Hush {round}\n".bytes)
    _ = read_until(bob, "ann is ready.\nann says: Hush")
    bob.add("wait, wait, wait\n".bytes)
    _ = read_until(bob, "Round {round + 1} of 24")
  }

  heard = read_until(ann, "Round 4 of 24")
  for round in 1..=3 {
    if not heard.contains("ann says: Hush {round}\nbob is ready.\n\nRound {round} ran:") {
      panic("Ann missed more than Bob's remarks")
    }
  }

  _ = tasks.sleep(200ms)  // Her allowance regains enough for one short remark.
  bob.add("say Sorry\n".bytes)
  _ = read_until(ann, "bob says: Sorry\n")

  check_far_behind(server)
  server.stop()
}
