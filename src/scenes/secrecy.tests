// Nothing that others are sent gives away a player's orders.
import server/scenarios { wait }
import ../main { with_server }
import ../orders { Plan }
import ./helpers { receive, send, sign_in, start_game, with_same_wagons, without_clock }

// All that the others are sent, in a round where Ann sends these plans and then goes before it
// runs. Eve isn't in the game.
fn overheard(plans: [Plan], parting: Str) -> Text {
  all_heard = with_same_wagons(["ann", "bob", "cat"], () => {
    var heard = ""
    sign_in("eve")
    for plan in plans {
      line = orders.to_line(plan)
      expect send("ann", line).contains("Your orders for round 1: {line}\n")
      for player in ["bob", "cat", "eve"] {
        heard += send(player, "map\ngames\ntry go, switch, go, collect front\njoin andes\nstart")
      }

      heard += send("bob", "go, switch, go")
    }

    _ = send("ann", parting)
    wait(2m)
    for player in ["bob", "cat", "eve"] { heard += receive(player) }
    heard
  })

  expect all_heard.count("ann is ready.\n") == 2 and all_heard.count("Round 1 ran") == 2
  all_heard
}

test "what a rival sees doesn't depend on my orders" with scenarios {
  secret = each("go, switch, go 6", "drop rear, siding 4, reverse", "wait, wait, wait")
  with_server(() => {
    start_game("andes", ["ann", "bob", "cat"])
    probe = "map\ngames\ntry go, switch, go"
    before = without_clock(send("bob", probe))
    _ = send("ann", "collect front, go 1, go 2")
    _ = send("ann", secret)
    expect receive("bob") == "ann is ready.\n"
    expect without_clock(send("bob", probe)) == before
  })
}

test "nobody can tell what orders I sent, first or last, if they never run" (
  first: Plan,
  second: Plan,
  quits: Bool,
) with scenarios {
  parting = if quits { "quit" } else { "leave" }
  idle: Plan = [:wait, :wait, :wait]
  expect overheard([first, second], parting) == overheard([idle, idle], parting)
}
