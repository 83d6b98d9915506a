// Random visits to the lobby, and the plain model that they have to agree with.
import server/scenarios { close, wait, write_bytes }
import ../main { with_server }
import ./helpers { no_game_refusal, receive, send, sign_in, start_game }

type Visitor = ann | bob | cat | dan | eve

type Action =
  | join_andes
  | join_alps
  | add_robot
  | remove_robot
  | start
  | send_orders
  | orders_for_round_1
  | orders_for_round_2
  | long_line
  | map
  | speak
  | leave
  | hang_up
  | sit_out_round

// In so few steps, no game reaches its last round, and only `sit_out_round` uses up a round's time.
type Steps = List<(Visitor, Action)> where it.size <= 20

fn act(visitor: Visitor, action: Action) -> scenarios.Reply {
  line: Text = match action {
    :join_andes => "join andes"
    :join_alps => "join alps"
    :add_robot => "add robot"
    :remove_robot => "remove robot"
    :start => "start"
    :send_orders => "go, switch, drop front"
    :orders_for_round_1 => "round 1: go, switch, drop front"
    :orders_for_round_2 => "round 2: go, switch, drop front"
    :long_line => "leave".pad_end(257)
    :map => "map"
    :speak => "say go, go, go"
    :leave => "leave"
    :hang_up => {
      close(visitor.name)
      wait(1s)
      visitor.name
    }
    :sit_out_round => {
      wait(121s)
      "games"
    }
  }

  write_bytes(visitor.name, "{line}\n", 1s)
}

// A plain model of who is in which game, and of whose turn it is, written from NOTES.md.
data ModelSeat { player: Text, is_robot: Bool = false, is_ready: Bool = false, misses: Int = 0 }

data ModelGame {
  name: Text,
  seats: List<ModelSeat> = [],
  round: Int? = none,
  has_clock: Bool = true,
}

fn ModelGame.has(self, player: Str) -> Bool { @seats.any(seat => seat.player == player) }

fn ModelGame.players(self) -> List<Text> { @seats.map(seat => seat.player) }

fn ModelGame.people(self) -> List<ModelSeat> { @seats.filter(seat => not seat.is_robot) }

fn ModelGame.robot_count(self) -> Int { @seats.count(seat => seat.is_robot) }

fn ModelGame.may_be_started_by(self, player: Str) -> Bool {
  @round is none and @people().first()?.player == player
}

fn ModelGame.make_ready(edit self, player: Str) {
  for edit seat in @seats {
    if seat.player == player { seat.is_ready = true }
  }
}

fn ModelGame.end_round(edit self) {
  round = @round else return
  @round = round + 1
  @seats = (@seats[1..] + @seats[..1])
    .map(seat => ModelSeat {
      player: seat.player,
      is_robot: seat.is_robot,
      misses: if seat.is_ready or seat.is_robot { 0 } else { seat.misses + 1 },
    })
    .filter(seat => seat.misses < 3)
}

fn ModelGame.follow(edit self, player: Str, action: Action, is_free: Bool) {
  match action {
    :join_andes | :join_alps => if action.name == "join_{@name}"
        and is_free
        and @round is none
        and @seats.size < 4 {
      @seats.push(ModelSeat { player })
    }
    :add_robot => if @may_be_started_by(player) and @seats.size < 4 {
      @seats.push(ModelSeat { player: "robot-{@robot_count() + 1}", is_robot: true })
    }
    :remove_robot => if @may_be_started_by(player) {
      newest = "robot-{@robot_count()}"
      @seats.retain(seat => seat.player != newest)
    }
    :start => if @may_be_started_by(player) and @seats.size >= 2 {
      @round = 1
      @has_clock = @people().size >= 2
    }
    :send_orders => if @round is not none { @make_ready(player) }
    :orders_for_round_1 => if @round == 1 { @make_ready(player) }
    :orders_for_round_2 => if @round == 2 { @make_ready(player) }
    :leave | :hang_up => @seats.retain(seat => seat.player != player)
    :sit_out_round => if @has_clock { @end_round() }
    :map | :speak | :long_line => {}
  }

  @close_if_deserted()
  if @people().all(seat => seat.is_ready) { @end_round() }
}

fn ModelGame.close_if_deserted(edit self) {
  if @people().is_empty() or (@round is not none and @seats.size < 2) {
    self = ModelGame { name: @name }
  }
}

fn expect_agreement(model: [ModelGame]) {
  open = model.filter(game => game.round is none and 1 <= game.seats.size < 4)
  listing = open.map(game => "{game.name}: {game.players().join(", ")}\n").join("")
  expect send("eve", "games")
      .trim_prefix("No game is waiting for players. Type join NAME to open one.\n")
    == listing

  for visitor in Visitor.all {
    expected: Text = match model.first_where(game => game.has(visitor.name)) {
      some(game)
        if game.round is some(round) => "Round {round} of 24: {game.players().join(", then ")}. "
          + if game.has_clock { "Orders are due in" } else { "Take your time." }
      some(_) => "The game hasn't started."
      none => "You aren't in a game."
    }

    expect send(visitor.name, "map").lines().last() is some(line) and line.starts_with(expected)
  }
}

fn expect_remark_heard(model: [ModelGame], speaker: Visitor, reply: Str) {
  game = model.first_where(each => each.has(speaker.name))
  remark = "{speaker.name} says: go, go, go\n"
  expect reply == if game is none { no_game_refusal } else { remark }
  for other in Visitor.all.filter(each => each != speaker) {
    expect receive(other.name) == if game?.has(other.name) == true { remark } else { "" }
  }
}

fn expect_model_to_follow(take model: List<ModelGame>, steps: [(Visitor, Action)]) {
  // At the end, everyone tries to get into one game.
  for (visitor, action) in steps + Visitor.all.map(each => (each, Action.join_alps)) {
    reply = act(visitor, action).bytes().utf8_lossy()
    if action is :speak { expect_remark_heard(model, visitor, reply) }
    _ = receive("eve")
    is_free = not model.any(game => game.has(visitor.name))
    for edit game in model { game.follow(visitor.name, action, is_free) }
    expect_agreement(model)
  }
}

test "whatever players do, each is answered, and every name is free afterward" (
  steps: List<(Visitor, Action)>,
) with scenarios {
  with_server(() => {
    start_game("andes", ["ann", "bob", "cat"])
    for player in ["dan", "eve"] { sign_in(player) }
    for (visitor, action) in steps {
      reply = act(visitor, action)
      expect not reply.is_closed() and not reply.bytes().is_empty()
    }

    for visitor in Visitor.all { close(visitor.name) }
    wait(1s)
    for visitor in Visitor.all { sign_in(visitor.name) }
    for name in ["andes", "alps"] {
      expect send("ann", "join {name}\nleave").starts_with("ann joined {name}, which now has ann.")
    }
  })
}

test "the lobby agrees with a plain model" (steps: Steps) with scenarios {
  set_time_limit(120s)
  with_server(() => {
    start_game("andes", ["cat", "ann", "bob"])
    for player in ["dan", "eve"] { sign_in(player) }
    seats = ["cat", "ann", "bob"].map(player => ModelSeat { player })
    model: List<ModelGame> = [
      ModelGame { name: "alps" },
      ModelGame { name: "andes", seats, round: 1 },
    ]
    expect_model_to_follow(model, steps)
  })
}

// Random steps seldom get as far as starting a game with robots, so here some are under way.
test "the lobby agrees with that model when robots play" (steps: Steps, is_dan_playing: Bool)
    with scenarios {
  set_time_limit(120s)
  var opening: List<(Visitor, Action)> = [
    (:ann, :join_andes),
    (:ann, :add_robot),
    (:bob, :join_andes),
    (:ann, :add_robot),
    (:ann, :start),
    (:dan, :join_alps),
    (:dan, :add_robot),
  ]
  if is_dan_playing { opening.push((:dan, :start)) }
  with_server(() => {
    for visitor in Visitor.all { sign_in(visitor.name) }
    expect_model_to_follow(
      [ModelGame { name: "alps" }, ModelGame { name: "andes" }],
      opening + steps,
    )
  })
}
