// Words all that the lobby tells people, apart from the help and the refusals in `commands`.
// Nothing here can read a player's secret orders.
import ./chart
import ./commands { Remark }
import ./game { Game, Move, max_missed_rounds, min_players, rehearse, round_count }
import ./names { is_name }
import ./orders { Order, Plan }
import ./railway { Engine, Obstacle, Outcome, Railway }
import ./track { Place }
import ./train { Wagon }

pub const you_left: Str = "You left the game."
pub const you_are_out: Text = "You've missed {max_missed_rounds} rounds in a row, so you're out."

pub fn game_listing(name: Str, players: [Text]) -> Text { "{name}: {players.join(", ")}" }

pub fn game_list(take listings: List<Text>, unlisted_count: Int) -> Text {
  if listings.is_empty() {
    return "No game is waiting for players. Type join NAME to open one."
  }

  if unlisted_count > 0 { listings.push("and {unlisted_count} more") }
  listings.join("\n")
}

pub fn join_notice(newcomer: Str, name: Str, players: [Text], starter: Str) -> Text {
  hint = if players.size < min_players {
    "Waiting for another player. Type add robot to play the computer."
  } else {
    "{starter} can type start to begin."
  }

  "{newcomer} joined {name}, which now has {players.join(", ")}. {hint}"
}

pub fn leave_notice(player: Str) -> Text { "{player} left." }

pub fn handover_notice(player: Str, new_starter: Str) -> Text {
  "{player} left. It's now {new_starter}'s game to start."
}

pub fn unseat_notice(player: Str) -> Text { "{player} left, and their engine is off the line." }

pub fn ready_notice(player: Str) -> Text { "{player} is ready." }

pub fn remark_notice(speaker: Str, remark: Remark) -> Text {
  claim result.bytes == speaker.bytes + " says: ".bytes + remark.bytes
  claim if is_name(speaker) { shows_as_one_line(result) } by {
    printable_ascii_is_plain(speaker.bytes)
  }

  "{speaker} says: {remark}"
}

pub fn your_orders(round: Int, plan: Plan) -> Text {
  "Your orders for round {round}: {orders.to_line(plan)}"
}

pub fn rehearsal(game: Game, player: Str, all: [Order]) -> Text {
  (railway, rehearsed) = rehearse(game.railway, game.seat_of(player), all)
  "If nobody else moved:\n{moves(rehearsed)}\n\n{chart.draw(railway)}\n\nThat was only a try."
}

// `time_left` is none in a game with no clock.
pub fn situation(game: Game, time_left: Duration?) -> Text {
  "\n{board(game)}\n\n{round_heading(game)} {describe_time(time_left)}"
}

pub fn round_heading(game: Game) -> Text {
  running_order = game.seats.map(seat => seat.player).join(", then ")
  "Round {game.round} of {round_count}: {running_order}."
}

fn describe_time(time_left: Duration?) -> Text {
  time = time_left else return "Take your time."
  "Orders are due in {time.ms().ceil_div(1000).with_noun("second", "seconds")}."
}

pub fn round_result(round: Int, all: [Move]) -> Text { "\nRound {round} ran:\n{moves(all)}" }

pub fn final_result(game: Game) -> Text {
  "\n{board(game)}\n\n{ending(game)} Type join NAME to play again."
}

fn ending(game: Game) -> Text {
  match game.leaders() {
    [] => "Game over. Nobody is left."
    [winner] => "Game over. {winner} wins."
    leaders => "Game over. It's a tie between {leaders.join(" and ")}."
  }
}

// The chart, and below it a line for each train and each loose wagon.
pub fn board(game: Game) -> Text {
  describe_line(game.railway, game.seats.map(seat => (seat.engine, seat.player)))
}

// This isn't given the seats, which hold the players' orders.
fn describe_line(railway: Railway, drivers: [(Engine, Text)]) -> Text {
  var lines: List<Text> = [chart.draw(railway), ""]
  for (engine, player) in drivers.sorted() { lines.push(describe_train(railway, engine, player)) }
  for entry in railway.loose.entry_list().sorted_by(entry => entry.value.id) {
    lines.push("{describe_place(entry.key)}: a wagon for {describe_job(entry.value)}")
  }

  lines.join("\n")
}

fn describe_train(railway: Railway, engine: Engine, player: Str) -> Text {
  train = railway.trains[engine]
  symbols = chart.vehicle_symbols(engine, train).join("=")
  jobs = train.vehicles.filter_map(vehicle => {
    if vehicle is :wagon(wagon) { describe_job(wagon) } else { none }
  })

  load: Text = match jobs {
    [] => "no wagons"
    [job] => "a wagon for {job}"
    else => "wagons for {jobs.join(", ")}"
  }

  earnings = railway.earnings(engine)
  "{player} has {earnings} soles, and {symbols} on the {train.slope.village} slope, with {load}"
}

fn describe_job(wagon: Wagon) -> Text { "{wagon.destination.village} ({wagon.fare})" }

fn describe_place(place: Place) -> Text {
  match place.track {
    :main(slope) => "{slope.village} slope, column {place.column}"
    :siding(slope) => "{slope.village} siding, column {place.column}"
    :dead_end(dead_end) => "Dead end above {dead_end.below.village}, column {place.column}"
  }
}

fn moves(all: [Move]) -> Text {
  all
    .map(move => "  {move.player}: {move.order.words()} - {describe_outcome(move.outcome)}")
    .join("\n")
}

fn describe_outcome(outcome: Outcome) -> Text {
  match outcome {
    :ran(distance, none) => "ran {distance}"
    :ran(distance, some(obstacle)) => "ran {distance}, halted by {describe_obstacle(obstacle)}"
    :no_siding_ahead => "there's no siding ahead"
    :changed_ends => "the other end leads"
    :changed_slope(slope) => "set for the {slope.village} slope"
    :not_in_dead_end => "the train isn't all in a dead end"
    :collected(wagon) => "coupled a wagon for {describe_job(wagon)}"
    :nothing_to_collect => "no loose wagon touches that end"
    :dropped(wagon) => "left a wagon for {describe_job(wagon)} standing"
    :delivered(wagon) => "DELIVERED to {wagon.destination.village} for {wagon.fare} soles"
    :nothing_to_drop => "there's no wagon at that end"
    :waited => "stood still"
  }
}

fn describe_obstacle(obstacle: Obstacle) -> Text {
  match obstacle {
    :buffers => "the buffers"
    :train(engine) => "train {engine}"
    :wagon => "a loose wagon"
  }
}

// Whether text has no control character, nothing else at which Unicode ends a line, and nothing
// that embeds, overrides or isolates a direction of writing.
pub spec fn shows_as_one_line(text: Str) -> Bool {
  not text.has_controls() and every code in utf8_chars(text) {
    code is not 0x2028 | 0x2029 and code is not 0x202a..=0x202e | 0x2066..=0x2069
  }
}

proof fn printable_ascii_is_plain(bytes: [u8]) {
  require every byte in bytes { 0x20 <= byte < 0x7f }

  claim every code in utf8_chars(bytes) { 0x20 <= code < 0x7f }

  if bytes.size > 0 { printable_ascii_is_plain(bytes[1..]) }
}
