// These tests, and those in scenes/, run the real main on a simulated network and clock, so a wait
// takes no time and a race can be repeated. The ones here start and stop the server.
import server/scenarios { checkpoint, send_sigterm, wait, write_bytes, write_bytes_until }
import ./scenes/helpers { catch_up, gather, receive, send, sign_in, start_game, without_clock }

// With no `round_time`, the server is left to use its default.
pub fn with_server(round_time: Duration? = none, scene: fn()) {
  var settings: List<Text> = ["--listen", "127.0.0.1:8090"]
  if round_time is some(time) { settings.append(["--round-time", "{time}"]) }
  scenarios.run(main, settings: settings.map(setting => setting[..]), scene)
}

// Stops the server. A stranger who is halfway through a line keeps it going while `meanwhile` runs.
fn shut_down_during(meanwhile: fn() -> List<Text>) -> List<Text> {
  _ = write_bytes("typist", "typist\nhel", 1s)
  (heard, _) = tasks.all(
    () => {
      wait(100ms)
      meanwhile()
    },
    () => send_sigterm(),
  )

  heard
}

// What a player is doing as the server is stopped: how many maps they ask for, whether they've
// sent their orders, and whether they then stop partway through a line.
type MapCount = Int where 0 <= it <= 300
data Activity { map_count: MapCount, is_ready: Bool, is_mid_line: Bool }
type Activities = List<Activity> where 2 <= it.size <= 4

test "it won't start with a round time under a second, or on a port that's taken" with scenarios {
  with_server(() => {
    expect scenarios.run_command("--listen 127.0.0.1:8091 --round-time 999ms").exit_code == 2
    expect scenarios.run_command("--listen 127.0.0.1:8090 --round-time 1s").exit_code == 1
  })
}

test "a shutdown tells the players, and doesn't wait for them" with scenarios {
  with_server(() => {
    sign_in("ann")
    since = checkpoint()
    send_sigterm()
    expect since.exit_codes() == [0]
    expect checkpoint().at - since.at < 1000
    expect receive("ann") == "The server is shutting down. Goodbye.\n"
  })
}

test "a shutdown doesn't hand the game to whoever is cut off last" with scenarios {
  with_server(() => {
    start_game("andes", ["ann", "bob"])
    for line in ["go, switch, go 6", "drop front, wait, wait"] {
      _ = send("ann", line)
      _ = send("bob", "wait, wait, wait")
    }

    heard = shut_down_during(() => {
      tasks.map(
        [("ann", 1), ("bob", 500)],
        ((player, count)) => send(player, "map\n".repeat(count)),
      )
    })

    expect heard[1].ends_with("The server is shutting down. Goodbye.\n")
    expect heard[1].contains("ann has 20 soles") and not heard[1].contains("bob wins")
  })
}

test "a round that falls due during a shutdown doesn't run" with scenarios {
  with_server(round_time: 2s, () => {
    gather("andes", ["ann", "bob"])
    expect send("ann", "start").contains("Round 1 of 24")
    _ = receive("bob")
    heard = shut_down_during(() => [write_bytes("bob", "go", 5s).bytes().utf8_lossy()])
    expect heard == ["The server is shutting down. Goodbye.\n"]
  })
}

test "whatever players are doing, a shutdown leaves their game as it stood" (
  activities: Activities,
  is_round_due: Bool,
) with scenarios {
  set_time_limit(120s)
  with_server(() => {
    players = ["ann", "bob", "cat", "dan"][..activities.size]
    start_game("andes", players)
    for player in players { _ = send(player, "go, switch, go 5") }
    opened = checkpoint()

    // Ann never sends orders for round 2, so only a departure or the timer could run it.
    for i in 1..players.size {
      if activities[i].is_ready { _ = send(players[i], "drop front, wait, wait") }
    }

    catch_up(players)
    board = without_clock(send("ann", "map"))
    if is_round_due { wait(118s - Duration.from_ms(checkpoint().at - opened.at)) }
    heard = shut_down_during(() => {
      tasks.map_index(players.size, i => {
        Activity { map_count, is_mid_line, .. } = activities[i]
        lines = "map\n".repeat(map_count) + if is_mid_line { "go" } else { "" }
        write_bytes_until(players[i], lines, 5s, reply => reply.is_closed()).bytes().utf8_lossy()
      })
    })

    for i, text in heard {
      expect without_clock(text)
        == "{board}\n".repeat(activities[i].map_count) + "The server is shutting down. Goodbye."
    }
  })
}
