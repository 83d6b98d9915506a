// Lines that are too long or can't be obeyed, which cost a player nothing.
import server/scenarios { close, send_sigterm, write_bytes }
import ../main { with_server }
import ./helpers { long_line_refusal, receive, send, sign_in, start_game, without_clock }

// What would cost a player their connection, seat or orders, if it were obeyed.
table Danger | line: Str {
  nothing    | ""
  quit       | "quit"
  leave      | "leave"
  new_orders | "wait, wait, wait"
}

table Misfit    | line: Str {
  late_start    | "start"
  second_game   | "join alps"
  two_orders    | "wait, wait"
  unknown_order | "wait, fly, wait"
  empty_try     | "try"
  bad_round     | "round 25: wait, wait, wait"
  wrong_round   | "round 2: wait, wait, wait"
}

type Excess = Int where 1 <= it <= 100_000
type Mistake = junk(List<u8>) | misfit(Misfit) | too_long(Danger, Excess, Danger)

fn Mistake.line(self) -> List<u8> {
  match self {
    :junk(bytes) => concat(["?", bytes.filter(byte => byte != '\n' and byte != '\r')])
    :misfit(misfit) => copy misfit.line.bytes
    :too_long(head, excess, tail) =>
      concat([head.line.pad_end(256 + excess - tail.line.size), tail.line])
  }
}

// A line arrives in pieces of these sizes, and then the rest of it.
type PieceSize = Int where 1 <= it <= 600
type PieceSizes = List<PieceSize> where it.size <= 4
data Slip { mistake: Mistake, piece_sizes: PieceSizes, has_crlf: Bool }
type Slips = List<Slip> where it.size <= 6

fn send_in_pieces(connection: Str, bytes: [u8], piece_sizes: [PieceSize]) -> Text {
  var heard = "", sent = 0
  for size in piece_sizes {
    piece = bytes[sent..].first_items(size)
    heard += write_bytes(connection, piece, 1s).bytes().utf8_lossy()
    sent += piece.size
  }

  heard + write_bytes(connection, bytes[sent..], 1s).bytes().utf8_lossy()
}

test "a mistyped command or a huge line doesn't close the connection" with scenarios {
  with_server(() => {
    sign_in("ann")
    expect send("ann", "dance").starts_with("That isn't a command.")
    expect send("ann", "x".repeat(300)) == long_line_refusal
    expect send("ann", "{"x".repeat(300)}\n{"y".repeat(300)}\ndance")
      == "{long_line_refusal}{long_line_refusal}That isn't a command. Type help to list them.\n"
  })
}

test "a name can have 16 characters, and a line 256 bytes" with scenarios {
  with_server(() => {
    name = "abcxyz0123456789"
    sign_in(name)
    expect send(name, "join {name}0").starts_with("A game's name is")
    expect send(name, "join {name}".pad_end(256)).starts_with("{name} joined {name},")
    expect send(name, "games".pad_end(257)) == long_line_refusal
    expect send(name, "games".pad_end(256)) == "{name}: {name}\n"
  })
}

test "a line's ending doesn't count toward its 256 bytes, wherever it's split" with scenarios {
  size = each(256, 257)
  bytes = concat(["games".pad_end(size), each("\n", "\r\n")])
  first_piece = each(255..=258)
  with_server(() => {
    sign_in("ann")
    _ = send("ann", "join andes")
    expect send_in_pieces("ann", bytes, [first_piece])
      == if size == 256 { "andes: ann\n" } else { long_line_refusal }
    expect send("ann", "games") == "andes: ann\n"
  })
}

test "bad orders are refused, and leave the earlier ones in place" with scenarios {
  with_server(() => {
    sign_in("cat")
    expect send("cat", "go, go, go").starts_with("You aren't in a game.")
    start_game("andes", ["ann", "bob"])
    _ = send("ann", "go 2, wait, wait")
    expect send("ann", "go").starts_with("Send exactly three orders")
    expect send("ann", "go, go, go, go").starts_with("Send exactly three orders")
    expect send("ann", "go, fly, go").starts_with("Order 2 isn't one that I know.")
    expect send("bob", "wait, wait, wait").contains("ann: go 2 - ran 2")
  })
}

test "a long line is only refused, and no part of it is obeyed" with scenarios {
  line = each("try " + ["drop front"; 30].join(", "), "wait, wait, wait" + " ".repeat(300) + "quit")
  with_server(() => {
    start_game("andes", ["ann", "bob"])
    _ = send("ann", "go, switch, go 6")
    _ = receive("bob")
    expect send("ann", line) == long_line_refusal
    expect receive("bob") == ""
    expect send("bob", "wait, wait, wait").contains("  ann: go 6 - ran 6\n")
  })
}

test "a player gets the news while a huge line is unfinished, and one refusal" with scenarios {
  with_server(() => {
    start_game("andes", ["ann", "bob"])
    _ = send("ann", "go, switch, go 6")
    expect write_bytes("ann", "x".repeat(1_000_000), 1s).bytes() == long_line_refusal.bytes
    _ = send("bob", "wait, wait, wait")
    news = receive("ann")
    expect news.starts_with("bob is ready.\n\nRound 1 ran:\n") and news.contains("Round 2 of 24")

    board = without_clock(send("ann", "\nmap"))
    expect board.contains("ann has 0 soles") and without_clock(news).ends_with(board)
  })
}

test "in the middle of a huge line, a hang-up is leaving and a shutdown says goodbye"
    with scenarios {
  with_server(() => {
    start_game("andes", ["ann", "bob", "cat"])
    for player in ["ann", "bob"] { _ = write_bytes(player, "x".repeat(300), 1s) }
    close("ann")
    expect receive("bob") == "ann left, and their engine is off the line.\n"
    send_sigterm()
    expect receive("bob") == "The server is shutting down. Goodbye.\n"
  })
}

test "whatever line is refused, I'm told once, and keep my connection, seat and orders" (
  slips: Slips,
) with scenarios {
  with_server(() => {
    start_game("andes", ["ann", "bob"])
    _ = send("ann", "go, switch, go 6")
    _ = receive("bob")
    for slip in slips {
      line = slip.mistake.line()
      ending = if slip.has_crlf { "\r\n" } else { "\n" }
      reply = send_in_pieces("ann", concat([line, ending]), slip.piece_sizes)
      expect reply.count("\n") == 1 and (reply == long_line_refusal) == (line.size > 256)
      expect send("ann", "games").starts_with("No game is waiting")
    }

    expect receive("bob") == ""
    expect send("bob", "wait, wait, wait").contains("  ann: go 6 - ran 6\n")
    expect receive("ann").contains("Round 2 of 24: bob, then ann.")
  })
}

test "a blank line gets no reply, and quit or leave with more words is only refused"
    with scenarios {
  with_server(() => {
    start_game("andes", ["ann", "bob"])
    for line in ["", "   ", "\t"] { expect send("ann", line) == "" }
    for line in ["quit now", "leave andes"] {
      expect send("ann", line) == "That isn't a command. Type help to list them.\n"
    }

    expect receive("bob") == ""
  })
}
