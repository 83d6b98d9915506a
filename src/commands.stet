// What a player can type, and what they're told when it can't be done.
import ./game { round_count }
import ./names { Name }
import ./orders { Order, Plan }

pub type Round = Int where 1 <= it <= round_count

// Others see a remark, so it can't hold anything that could begin a line or redraw their screen.
pub type Remark = Text
  where not it.is_empty() and not it.has_controls() and not has_layout_marks(it)

// These are Unicode's line and paragraph separators, and its embeddings, overrides and isolates.
fn has_layout_marks(text: Str) -> Bool {
  claim result == any code in utf8_chars(text) { code is 0x2028..=0x202e | 0x2066..=0x2069 }

  text.char_list().any(char => Int(char) is 0x2028..=0x202e | 0x2066..=0x2069)
}

pub type Command =
  | help
  | games
  | join(Name)
  | add_robot
  | remove_robot
  | start
  | map
  | submit(Plan, Round?)  // With no round, the orders are for whichever is open.
  | rehearse(List<Order>)
  | say(Remark)
  | leave

pub const help: Str = embed "help.txt"

pub type Refusal =
  | unknown_command
  | line_too_long
  | bad_game_name
  | already_in_game
  | not_in_game
  | game_full
  | already_started
  | not_started
  | too_few_players
  | only_starter(Text)
  | only_starter_seats_robots(Text)
  | no_robot
  | wrong_order_count
  | bad_round
  | wrong_round(Round, Int)  // the one that was named, and the one that's open
  | nothing_to_say
  | not_plain_text

pub fn Refusal.message(self) -> Text {
  match self {
    :unknown_command => "That isn't a command. Type help to list them."
    :line_too_long => "That line is too long. A line may have 256 bytes."
    :bad_game_name => "A game's name is 1 to 16 letters or digits, as in: join andes"
    :already_in_game => "You're already in a game. Type leave first."
    :not_in_game => "You aren't in a game. Type games to list them, or join NAME."
    :game_full => "That game already has four players."
    :already_started => "That game has already started."
    :not_started => "The game hasn't started. Type start once two or more have joined."
    :too_few_players => "A game needs at least two players."
    :only_starter(starter) => "Only {starter} can start this game."
    :only_starter_seats_robots(starter) => "Only {starter} can add or remove robots."
    :no_robot => "This game has no robot."
    :wrong_order_count =>
      "Send exactly three orders, with commas between, as in: go 3, reverse, wait"
    :bad_round => "A round is 1 to 24, as in: round 5: go, switch, go 6"
    :wrong_round(named, open) => "Those orders are for round {named}, but this is round {open}."
    :nothing_to_say => "Say what? As in: say I'll back out"
    :not_plain_text => "You can only say plain text."
  }
}

// Case is ignored, except in the text of a remark.
pub fn parse(typed: Str) -> Command {
  line = typed.lower_ascii()
  match line.words().list() {
    ["help"] => :help
    ["games"] => :games
    ["join", name] => :join(Name.of(name) else fail Refusal.bad_game_name)
    ["join", ..] => fail Refusal.bad_game_name
    ["add", "robot"] => :add_robot
    ["remove", "robot"] => :remove_robot
    ["start"] => :start
    ["map"] => :map
    ["try", ..] => :rehearse(orders.parse(line.trim_start().trim_prefix("try")))
    ["say", ..] => :say(parse_remark(typed.trim_start()["say".size..].trim()))
    ["leave"] => :leave
    else => parse_submission(line)
  }
}

fn parse_remark(text: Str) -> Remark {
  if text.is_empty() { fail Refusal.nothing_to_say }
  Remark.of(text) else fail Refusal.not_plain_text
}

// Reads "go, switch, go 6" or "round 5: go, switch, go 6".
fn parse_submission(line: Str) -> Command {
  (label, rest) = line.cut(':')
  match (label.words().list(), rest) {
    (["round", number], some(plan)) => {
      round = parse_round(number) else fail Refusal.bad_round
      :submit(parse_plan(plan), round)
    }
    (["round", ..], _) => fail Refusal.bad_round
    else => :submit(parse_plan(line), none)
  }
}

fn parse_round(word: Str) -> Round? { Round.of(try word.to_int()) }

fn parse_plan(line: Str) -> Plan {
  all = orders.parse(line) catch unknown {
    if not line.has(',') { fail Refusal.unknown_command }
    fail unknown
  }

  Plan.of(all) else fail Refusal.wrong_order_count
}
