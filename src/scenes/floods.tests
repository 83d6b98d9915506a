// Players who read slowly or not at all, and those who flood them with chatter.
import net
import shared_state
import tasks
import server/listener
import server/scenarios { close, wait, write_bytes }
import ../lobby { Shared }
import ../main { with_server }
import ../talk
import ./helpers { gather, receive, send, sign_in, start_game }

// A client that takes `bytes_per_read` from its socket every 0.1 seconds.
type SlowClient { socket: net.Conn, bytes_per_read: Int, pending: List<u8> = [] }

fn SlowClient.new(bytes_per_read: Int) -> SlowClient {
  SlowClient { socket: net.connect("127.0.0.1", 8090), bytes_per_read }
}

fn SlowClient.send(self, line: Str) { @socket.add("{line}\n".bytes) }

// Reads to the end of the next `wanted`.
fn SlowClient.read_past(edit self, wanted: Str) {
  loop {
    if @pending.find_bytes(wanted) is some(at) { return @pending.remove_range(0, at + wanted.size) }
    @pending = copy @pending.last_items(wanted.size)
    wait(100ms)
    expect tasks.limit_waits(1m, () => Net.read(@socket, edit @pending, @bytes_per_read)) is :ok(_)
  }
}

// Sends these lines a hundred times, and expects a reply to each. Returns all that arrived.
fn send_burst(player: Str, lines: Str) -> Text {
  burst = "{lines}\n".repeat(100)
  replies = write_bytes(player, burst, 1s).bytes().utf8_lossy()
  expect replies.count("\n") >= burst.count("\n")
  replies
}

fn repeat_for(time: Duration, action: fn()) {
  end = Clock.monotonic() + time
  while Clock.monotonic() < end { action() }
}

// Bob says 200 lines of 256 bytes, and then types `ending`. Returns the lines.
fn talk_too_much(ending: Str) -> List<Text> {
  texts = List.filled_by(200, i => "{i}".pad_end(245, 'x'))
  remarks = texts.map(text => "bob says: {text}\n")
  expect send("bob", texts.map(text => "say {text}\n").join("") + ending)
    .starts_with(remarks.join(""))
  remarks
}

// No player can fill another's outbox, so this server does it to Ann itself.
fn overflowing_main() -> u8 {
  with Shared = lobby.new(2m) {
    _ = listener.serve(
      "127.0.0.1",
      8090,
      talk.options,
      _ => {},
      connection => talk.handle_connection(edit connection),
      talk.send_goodbye,
      background: () => {
        _ = tasks.sleep(10s)
        shared_state.change(Shared, (state, tx) => {
          for size in [1, 65_536] { state.tell(edit tx, "ann", "x".repeat(size)) }
        })
      },
    )
  }

  0
}

test "a player who stops reading is cut off, and doesn't hold up the others" with scenarios {
  with_server(() => {
    sign_in("bob")
    ann = net.connect("127.0.0.1", 8090)
    ann.add("ann\njoin andes\n{"help\n".repeat(100)}".bytes)
    for _ in 0..20 { _ = send("bob", "join andes\nleave\n".repeat(100)) }
    expect send("bob", "games") == "andes: ann\n"

    wait(50s)
    expect send("bob", "games") == "andes: ann\n"
    wait(10s)
    expect send("bob", "games").starts_with("No game is waiting")
    expect tasks.limit_waits(1s, () => Net.wait_for_close(ann)) is :closed
  })
}

test "a player whose outbox overflows is sent what fitted, and cut off" with scenarios {
  scenarios.run(overflowing_main, () => {
    gather("andes", ["ann"])
    sign_in("bob")
    wait(10s)
    reply = write_bytes("ann", "", 1s)
    expect reply.bytes().utf8_lossy() == "x\nYou fell too far behind. Goodbye.\n"
    expect reply.is_closed()
    expect send("bob", "games").starts_with("No game is waiting")
  })
}

test "I'm told only as many of others' remarks as my allowance has room for" with scenarios {
  with_server(() => {
    gather("andes", ["bob", "ann"])
    remarks = talk_too_much("")
    expect receive("ann") == remarks[..64].join("")
    expect send("ann", "say enough") == "ann says: enough\n"
    expect receive("bob") == "ann says: enough\n"
    wait(3s)
    expect send("bob", "say sorry") == "bob says: sorry\n"
    wait(5m)
    expect receive("ann") == "bob says: sorry\n"
  })
}

test "with my allowance spent, I'm still told that the game is mine to start" with scenarios {
  ending = each("leave", "quit")
  with_server(() => {
    gather("andes", ["bob", "ann"])
    remarks = talk_too_much(ending)
    expect receive("ann") == remarks[..64].join("") + "bob left. It's now ann's game to start.\n"
  })
}

test "with my allowance spent, I'm still told the whole opening of the game" with scenarios {
  with_server(() => {
    gather("andes", ["bob", "ann"])
    remarks = talk_too_much("start")
    expect receive("ann") == remarks[..64].join("") + send("bob", "map")
  })
}

test "a new connection has a new allowance" with scenarios {
  with_server(() => {
    gather("andes", ["bob", "ann"])
    remarks = talk_too_much("")
    expect receive("ann") == remarks[..64].join("")
    expect send("ann", "quit") == "Goodbye.\n"

    close("ann")
    gather("andes", ["ann"])
    _ = receive("bob")
    _ = talk_too_much("")
    expect receive("ann") == remarks[..64].join("")
  })
}

test "a stranger who keeps coming and going can't get a waiting player cut off" with scenarios {
  with_server(() => {
    gather("andes", ["ann"])
    for player in ["bob", "eve"] { sign_in(player) }

    // Ann reads, but not as fast as Eve writes.
    for _ in 0..2 {
      for _ in 0..20 { _ = send("eve", "join andes\nleave\n".repeat(100)) }
      expect not write_bytes("ann", "", 1s).is_closed()
    }

    wait(1s)  // Her allowance regains enough for one more notice.
    _ = send("bob", "join andes")
    expect receive("ann").starts_with("bob joined andes, which now has ann, bob.")
    expect send("ann", "start").contains("Round 1 of 24: ann, then bob.")
  })
}

test "a rival who never stops talking can't get me cut off, or crowd out a round" with scenarios {
  with_server(() => {
    start_game("andes", ["ann", "bob"])

    // Ann reads, but not as fast as Bob writes.
    for round in 1..=2 {
      _ = send("ann", "wait, wait, wait")
      for _ in 0..10 {
        expect send("bob", "say {"x".repeat(252)}\n".repeat(100)).count("bob says: ") == 100
      }

      _ = send("bob", "wait, wait, wait")
      reply = write_bytes("ann", "", 1s)
      expect not reply.is_closed() and reply.bytes().contains("Round {round + 1} of 24")
    }

    _ = send("bob", "say Sorry")
    expect receive("ann") == "bob says: Sorry\n"
  })
}

test "after a stranger floods for seven minutes, a slow reader can start her game" with scenarios {
  set_time_limit(120s)
  with_server(() => {
    var ann = SlowClient(bytes_per_read: 200)
    ann.send("ann\njoin andes")
    ann.read_past("ann joined andes")
    gather("andes", ["bob"])
    sign_in("eve")
    end = Clock.monotonic() + 7m
    _ = tasks.all(
      () => {
        while Clock.monotonic() < end - 1s { ann.read_past("\n") }
      },
      () => repeat_for(7m, () => {
        _ = send_burst("eve", "join andes\nleave")
        expect not write_bytes("bob", "", 1ms).bytes().contains("ann left")
      }),
    )

    ann.send("start")
    ann.read_past("Round 1 of 24")
    expect Clock.monotonic() - end <= 30s
  })
}

test "a flood doesn't keep a slow reader from playing every round" with scenarios {
  set_time_limit(120s)
  remark = "say {"x".repeat(250)}"
  (flooder, lines, time) = each(
    ("eve", "join andes\nleave", 15s),
    ("bob", "add robot\nremove robot", 15s),
    ("bob", remark[..], 5s),
  )
  with_server(() => {
    gather("andes", ["bob"])
    sign_in("eve")
    var ann = SlowClient(bytes_per_read: 100)
    ann.send("ann\njoin andes")
    ann.read_past("ann joined andes")
    start = Clock.monotonic() + time
    _ = tasks.all(
      () => {
        for round in 1..=24 {
          ann.read_past("Round {round} of 24")
          expect round > 1 or Clock.monotonic() - start <= 30s
          ann.send("round {round}: wait, wait, wait")
          ann.read_past("Your orders for round {round}:")
        }

        ann.read_past("Game over. It's a tie between bob and ann.")
      },
      () => {
        repeat_for(time, () => { _ = send_burst(flooder, lines) })
        _ = send("bob", "start")
        for round in 1..=24 {
          var heard = send("bob", "wait, wait, wait")
          while not heard.contains("Round {round} ran") {
            heard = if lines == remark { send_burst("bob", remark) } else { receive("bob") }
          }

          expect not heard.contains("ann left")
        }
      },
    )
  })
}
