// What the scenes share. Each player has a connection that goes by their name.
import clock { FakeRandom }
import server/scenarios { write_bytes }
import ../game { is_robot }
import ../main { with_server }

pub const long_line_refusal: Str = "That line is too long. A line may have 256 bytes.\n"

pub const no_game_refusal: Str = "You aren't in a game. Type games to list them, or join NAME.\n"

// Sends a line on the named connection, which stays open, and returns what arrives within a second.
pub fn send(connection: Str, line: Str) -> Text {
  write_bytes(connection, "{line}\n", 1s).bytes().utf8_lossy()
}

pub fn receive(connection: Str) -> Text { write_bytes(connection, "", 1s).bytes().utf8_lossy() }

// Reads all that these players have been sent so far.
pub fn catch_up(players: [Str]) {
  for player in players {
    if not is_robot(player) { _ = receive(player) }
  }
}

pub fn without_clock(reply: Str) -> Text {
  reply.lines().map(line => line.cut_text(" Orders are due in").0).join("\n")
}

pub fn sign_in(player: Str) { expect send(player, player).contains("Hello, {player}.") }

// Seats these players in order, and leaves nothing unread. Each person signs in first, and a name
// such as robot-1 adds a robot.
pub fn gather(name: Str, players: [Str]) {
  for player in players {
    notice = if is_robot(player) {
      send(players[0], "add robot")
    } else {
      sign_in(player)
      send(player, "join {name}")
    }

    expect notice.contains("{player} joined {name}")
  }

  catch_up(players)
}

pub fn start_game(name: Str, players: [Str]) {
  gather(name, players)
  expect send(players[0], "start").contains("Round 1 of 24")
  catch_up(players)
}

// Starts andes on a new server, and returns what `scene` hears of it. Every call gets the same
// wagons, so a test can compare two.
pub fn with_same_wagons(players: [Str], scene: fn() -> Text) -> Text {
  var heard = ""
  with Random = FakeRandom {} {
    with_server(() => {
      start_game("andes", players)
      heard = scene()
    })
  }

  heard
}
