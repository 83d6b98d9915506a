// One game: who plays, the orders that they've sent, and how a round is played.
import random
import ./orders { Order, Plan, orders_per_round }
import ./railway { Engine, Outcome, Railway }
import ./robot
import ./track { Slope }
import ./train { Fare }

pub const min_players = 2
pub const max_players = 4

// Two, three or four players each get to move first equally often.
pub const round_count = 24

// A train that never moves can block the line, so its player is put out after this many rounds.
pub const max_missed_rounds = 3

// With five villages, this leaves a siding free of wagons.
const wagons_on_offer = 4

// In the order that they're added. No person's name can have a hyphen.
pub const robot_names: List<Text> = ["robot-1", "robot-2", "robot-3"]

pub fn is_robot(player: Str) -> Bool { robot_names.has(player) }

// `plan` is private, so the code that words messages can't read it.
pub type Seat {
  pub readonly player: Text,
  pub readonly engine: Engine,
  pub readonly missed_rounds: Int = 0,  // in a row
  plan: Plan? = none,
}

pub fn Seat.has_plan(self) -> Bool { @plan is not none }

pub type Game {
  pub readonly railway: Railway,
  pub readonly seats: List<Seat>,  // in the order that they move this round
  pub readonly round: Int = 1,
  pub readonly has_clock: Bool,  // Someone who starts as the only person keeps nobody waiting.
  rng: random.Rng,
}
  // Each player has a train of their own, and no train is left on the line without a player.
  claim every engine: Engine {
    @seats.count(seat => seat.engine == engine) == if @railway.trains.has(engine) { 1 } else { 0 }
  }

  // No orders outlast the round that they were sent in.
  claim every method {
    @round == old @round or every seat in @seats { not seat.has_plan() }
  }

// An order that has run.
pub data Move { player: Text, order: Order, outcome: Outcome }

// Where each engine starts, and where its first wagon is bound. Each has a dead end to itself for
// this first job, since trains that start head-on tend to jam before anyone has earned anything.
const first_jobs: List<(Slope, Slope)> = [
  (:belen, :chicla),
  (:dorada, :chicla),
  (:arani, :belen),
  (:espinar, :dorada),
]

pub fn Game.new(players: [Text], seed: u64) -> Game {
  require min_players <= players.size <= max_players

  claim result.round == 1 and result.seats.map(seat => seat.player) == players
  claim every seat in result.seats { not seat.has_plan() and seat.missed_rounds == 0 }
  claim is_stocked(result.railway)
  claim result.has_clock == (players.count(player => not is_robot(player)) >= 2)

  var railway = Railway(), seats = List<Seat>()
  for i, player in players {
    (slope, destination) = first_jobs[i]

    // allow(slow-guard): there are at most four trains.
    railway.add_train(i + 1, slope, destination, fare_between(slope, destination))
    seats.push(Seat { player, engine: i + 1 })
  }

  has_clock = players.count(player => not is_robot(player)) >= 2
  var game = Game { railway, seats, has_clock, rng: random.new(seed) }
  game.offer_wagons()
  game
}

fn fare_between(origin: Slope, destination: Slope) -> Fare {
  10 + 10 * (Int(destination) - Int(origin)).abs()
}

pub spec fn is_stocked(railway: Railway) -> Bool {
  railway.loose.size >= 4 or every slope: Slope { not railway.is_siding_empty(slope) }
}

// Puts wagons in empty sidings, until enough are loose.
fn Game.offer_wagons(edit self) {
  claim is_stocked(@railway)
  claim @railway.loose.size <= max((old @railway).loose.size, 4)

  while @railway.loose.size < wagons_on_offer {
    origin = @rng.choice(Slope.all.filter(slope => @railway.is_siding_empty(slope))) else return
    destination =
      @rng.choice(Slope.all.filter(slope => slope != origin)) else panic("there are other villages")
    @railway.add_wagon(origin, destination, fare_between(origin, destination))
  }
}

fn Game.position_of(self, player: Str) -> Int {
  claim 0 <= result < @seats.size and @seats[result].player == player

  @seats.find_where(seat => seat.player == player) else panic("the player isn't in this game")
}

pub fn Game.seat_of(self, player: Str) -> read Seat { @seats[@position_of(player)] }

// Replaces any orders that the player has already sent for this round.
pub fn Game.submit(edit self, player: Str, plan: Plan) {
  // Nothing on the line gives the orders away.
  claim identical(@railway, old @railway)

  // They're kept for this player alone.
  spec at = (old self).position_of(player)
  claim @seats.map(seat => seat.player) == (old @seats).map(seat => seat.player)
  claim every i, seat in old @seats {
    @seats[i] == if i == at { Seat { ..seat, plan } } else { seat }
  }

  @seats[@position_of(player)].plan = plan
}

// A robot is given the line and not the game, so it can't see anyone's plan, or the wagons to come.
pub fn Game.submit_for_robots(edit self) {
  // A robot does nothing but give three orders, which then run as a person's do.
  claim only_readies_robots(old self, self)
  claim before robot.choose_orders(railway, _) { identical(railway, old @railway) }

  for edit seat in @seats {
    if is_robot(seat.player) { seat.plan = robot.choose_orders(@railway, seat.engine) }
  }
}

// Whether each robot now has orders, and nothing else has changed.
pub spec fn only_readies_robots(before: Game, after: Game) -> Bool {
  identical(
    (after.railway, after.round, after.has_clock, after.rng),
    (before.railway, before.round, before.has_clock, before.rng),
  )
    and after.seats.size == before.seats.size
    and every i, seat in before.seats {
      after.seats.get(i) is some(later)
        and if is_robot(seat.player) {
          later.has_plan() and later == Seat { ..seat, plan: later.plan }
        } else {
          later == seat
        }
    }
}

// The player gives up their engine, their orders and their chance to win.
pub fn Game.remove_player(edit self, player: Str) {
  // The others keep their turns and their orders.
  spec at = (old self).position_of(player)
  claim @seats == (old @seats)[..at] + (old @seats)[at + 1..]

  seat = @seats.remove(@position_of(player))
  @railway.remove_engine(seat.engine)
}

// Those who are to be put out. After the last round, nobody can hold anything up, so they all stay.
pub fn Game.absent_players(self) -> List<Text> {
  if @round > round_count { return [] }
  @seats.filter(seat => seat.missed_rounds >= max_missed_rounds).map(seat => seat.player)
}

pub fn Game.has_all_plans(self) -> Bool { @seats.all(seat => seat.has_plan()) }

pub fn Game.is_over(self) -> Bool {
  @round > round_count or @seats.size < min_players or @seats.all(seat => is_robot(seat.player))
}

// Runs everyone's first order, then everyone's second, and then everyone's third. A player who
// sent none waits.
pub fn Game.play_round(edit self) -> List<Move> {
  require not @is_over()

  // No orders can keep the server busy for ever.
  claim terminates

  // Each train is given just its own player's orders, and each of those runs in its turn.
  claim before Railway.carry_out(_, engine, order) {
    is_next(old @seats, Railway.carry_out.calls.size, engine, order)
  }

  claim Railway.carry_out.calls.size == 3 * (old @seats).size
  claim result.map(move => (move.player, move.order)) == turns(old @seats, 3)

  // The first move passes to the next player.
  claim @round == old @round + 1
  claim @seats.size == (old @seats).size
  claim every i, seat in old @seats {
    is_carried_over(seat, @seats[if i == 0 { @seats.size - 1 } else { i - 1 }])
  }

  // This follows from `is_carried_over`. The lobby's proof that a leader in round 24 wins needs it
  // in this form, which doesn't mention where a seat has moved to.
  claim all_seated(old @seats, @seats) and all_seated(@seats, old @seats)

  claim @is_over() or is_stocked(@railway)

  var moves = List<Move>()
  for step in 0..orders_per_round {
    invariant Railway.carry_out.calls.size == step * @seats.size
    invariant moves.map(move => (move.player, move.order)) == turns(@seats, step)

    for i, seat in @seats {
      invariant Railway.carry_out.calls.size == step * @seats.size + i
      invariant moves.map(move => (move.player, move.order))
        == turns(@seats, step) + turn(@seats[..i], step)

      order: Order = if seat.plan is some(plan) { plan[step] } else { :wait }
      moves.push(Move {
        player: seat.player,
        order,
        outcome: @railway.carry_out(seat.engine, order),
      })
    }
  }

  for edit seat in @seats {
    seat.missed_rounds = if seat.has_plan() { 0 } else { seat.missed_rounds + 1 }
    seat.plan = none
  }

  first = @seats.remove(0)
  @seats.push(first)
  @round += 1
  if not @is_over() { @offer_wagons() }
  moves
}

spec fn orders_of(seat: Seat) -> [Order] { seat.plan else [:wait, :wait, :wait] }

// Whether this is the order to run once `done` others have.
spec fn is_next(seats: [Seat], done: Int, engine: Engine, order: Order) -> Bool {
  any step in 0..3 {
    seats.get(done - step * seats.size) is some(seat)
      and seat.engine == engine
      and orders_of(seat).get(step) == order
  }
}

// One order from each player.
spec fn turn(seats: [Seat], step: Int) -> [(Text, Order)] {
  seats.map(seat => (seat.player, orders_of(seat).get(step) else :wait))
}

spec fn turns(seats: [Seat], count: Int) -> [(Text, Order)] {
  if count <= 0 { [] } else { turns(seats, count - 1) + turn(seats, count - 1) }
}

// A round uses up a player's orders. Having sent some clears their count of missed rounds.
spec fn is_carried_over(before: Seat, after: Seat) -> Bool {
  (after.player, after.engine) == (before.player, before.engine)
    and after.plan is none
    and after.missed_rounds == if before.plan is none { before.missed_rounds + 1 } else { 0 }
}

// Whether each of these players has the same engine in `others`.
spec fn all_seated(seats: [Seat], others: [Seat]) -> Bool {
  every seat in seats {
    any other in others { other.player == seat.player and other.engine == seat.engine }
  }
}

// Runs one player's orders on a copy of the line. It isn't given the game, so it can't reveal
// anyone's plan, or the wagons to come.
pub fn rehearse(take railway: Railway, seat: Seat, all: [Order]) -> (Railway, List<Move>) {
  var moves = List<Move>()
  for order in all {
    moves.push(Move { player: seat.player, order, outcome: railway.carry_out(seat.engine, order) })
  }

  (railway, moves)
}

// Those who have earned the most.
pub fn Game.leaders(self) -> List<Text> {
  spec most = @seats.map(seat => @railway.earnings(seat.engine)).max()
  claim every player: Text {
    result.has(player) == any seat in @seats {
      seat.player == player and @railway.earnings(seat.engine) == most
    }
  }

  @seats
    .filter(
      seat => @seats.all(other => @railway.earnings(other.engine) <= @railway.earnings(seat.engine))
    )
    .map(seat => seat.player)
}
