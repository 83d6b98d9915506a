// Puts a game into words. Nothing here can read a player's secret orders.
import ./chart
import ./game { Game, Move, rehearse, round_count }
import ./orders { Order }
import ./railway { Engine, Obstacle, Outcome, Railway }
import ./track { Place }
import ./train { Wagon }

// The chart, and below it a line for each train and each loose wagon.
pub fn board(game: Game) -> Text {
  describe_line(game.railway, game.seats.map(seat => (seat.engine, seat.player)))
}

// This isn't given the seats, which hold the players' orders.
fn describe_line(railway: Railway, drivers: [(Engine, Text)]) -> Text {
  var lines: List<Text> = [chart.draw(railway), ""]
  for (engine, player) in drivers.sorted() { lines.push(describe_train(railway, engine, player)) }
  for entry in railway.loose.entry_list().sorted_by(entry => entry.value.id) {
    lines.push("{describe_place(entry.key)}: a wagon for {describe_job(entry.value)}")
  }

  lines.join("\n")
}

fn describe_train(railway: Railway, engine: Engine, player: Str) -> Text {
  train = railway.trains[engine]
  symbols = chart.vehicle_symbols(engine, train).join("=")
  jobs = train.vehicles.filter_map(vehicle => {
    if vehicle is :wagon(wagon) { describe_job(wagon) } else { none }
  })

  load: Text = match jobs {
    [] => "no wagons"
    [job] => "a wagon for {job}"
    else => "wagons for {jobs.join(", ")}"
  }

  earnings = railway.earnings(engine)
  "{player} has {earnings} soles, and {symbols} on the {train.slope.village} slope, with {load}"
}

fn describe_job(wagon: Wagon) -> Text { "{wagon.destination.village} ({wagon.fare})" }

fn describe_place(place: Place) -> Text {
  match place.track {
    :main(slope) => "{slope.village} slope, column {place.column}"
    :siding(slope) => "{slope.village} siding, column {place.column}"
    :dead_end(dead_end) => "Dead end above {dead_end.below.village}, column {place.column}"
  }
}

pub fn moves(all: [Move]) -> Text {
  all
    .map(move => "  {move.player}: {move.order.words()} - {describe_outcome(move.outcome)}")
    .join("\n")
}

fn describe_outcome(outcome: Outcome) -> Text {
  match outcome {
    :ran(distance, none) => "ran {distance}"
    :ran(distance, some(obstacle)) => "ran {distance}, halted by {describe_obstacle(obstacle)}"
    :no_siding_ahead => "there's no siding ahead"
    :changed_ends => "the other end leads"
    :changed_slope(slope) => "set for the {slope.village} slope"
    :not_in_dead_end => "the train isn't all in a dead end"
    :collected(wagon) => "coupled a wagon for {describe_job(wagon)}"
    :nothing_to_collect => "no loose wagon touches that end"
    :dropped(wagon) => "left a wagon for {describe_job(wagon)} standing"
    :delivered(wagon) => "DELIVERED to {wagon.destination.village} for {wagon.fare} soles"
    :nothing_to_drop => "there's no wagon at that end"
    :waited => "stood still"
  }
}

fn describe_obstacle(obstacle: Obstacle) -> Text {
  match obstacle {
    :buffers => "the buffers"
    :train(engine) => "train {engine}"
    :wagon => "a loose wagon"
  }
}

pub fn rehearsal(game: Game, player: Str, all: [Order]) -> Text {
  (railway, rehearsed) = rehearse(game.railway, game.seat_of(player), all)
  "If nobody else moved:\n{moves(rehearsed)}\n\n{chart.draw(railway)}\n\nThat was only a try."
}

pub fn round_heading(game: Game) -> Text {
  running_order = game.seats.map(seat => seat.player).join(", then ")
  "Round {game.round} of {round_count}: {running_order}."
}

pub fn ending(game: Game) -> Text {
  match game.leaders() {
    [] => "Game over. Nobody is left."
    [winner] => "Game over. {winner} wins."
    leaders => "Game over. It's a tie between {leaders.join(" and ")}."
  }
}
