# Switchback Railway

Switchback Railway is a programming game for two to four players, and this is its server. Players connect with any line-by-line client, such as `nc`. Robots can take seats, so one person can play alone.

Each player runs a short train on a mountain line, which climbs by running into a dead end and backing out onto the next slope. In each round, everyone secretly sends three orders. The server interleaves them, halts trains that conflict, and pays for wagons that reach their villages. Whoever has earned the most soles after 24 rounds wins.

## Your first game

Build the server with the Stet toolchain, and start it from this folder:

    stet build
    tmp/main --listen 127.0.0.1:9000

It prints `listening on 127.0.0.1:9000`, and runs until you press Ctrl-C. Connect to it from a second terminal:

    nc 127.0.0.1 9000

Below, `>` marks each line that you type, and isn't typed itself. Give your name, open a game, add a robot, and start.

```
Welcome to the Switchback Railway. What's your name?
> ann
Hello, ann. Type help for the rules, or join NAME to join or open a game.
> join andes
ann joined andes, which now has ann. Waiting for another player. Type add robot to play the computer.
> add robot
robot-1 joined andes, which now has ann, robot-1. ann can type start to begin.
> start

          1   2   3   4   5   6   7   8   9  10  11  12  13  14  15  16  17
                                    /--- (b) ---\
Espinar                 /--- --- ---+--- --- ---+--- --- ---|
            |--- --- ---+           /--- (b) ---\
Dorada                  \--- --- ---+[c]=[2> ---+--- --- ---\
                                    /--- --- ---\           +--- --- --- ---|
Chicla                  /--- --- ---+--- --- ---+--- --- ---/
        |--- --- --- ---+           /--- (a) ---\
Belen                   \--- --- ---+--- <1]=[c]+--- --- ---\
                                    /--- (b) ---\           +--- --- ---|
Arani                   |--- --- ---+--- --- ---+--- --- ---/

ann has 0 soles, and <1]=[c] on the Belen slope, with a wagon for Chicla (20)
robot-1 has 0 soles, and [c]=[2> on the Dorada slope, with a wagon for Chicla (20)
Espinar siding, column 9: a wagon for Belen (40)
Belen siding, column 9: a wagon for Arani (20)
Dorada siding, column 9: a wagon for Belen (30)
Arani siding, column 9: a wagon for Belen (20)

Round 1 of 24: ann, then robot-1. Take your time.
```

Each `---` is a length of track. Your train is `<1]=[c]`, which is engine 1, heading west with a wagon for Chicla. `(b)` is a loose wagon for Belen, and the list gives each wagon's fare. A village covers columns 8 to 10 of its slope, on both the main line and the siding above it.

The four loose wagons are random, so yours will have other places, villages and fares. Everything else is the same in each game, until the robot has delivered its first wagon.

Now run into the dead end, set the points for Chicla, and back six lengths up that slope, with your wagon leading. From here on, `...` stands for lines of the board that aren't shown.

```
> go, switch, go 6
Your orders for round 1: go, switch, go 6
ann is ready.

Round 1 ran:
  ann: go - ran 8, halted by the buffers
  robot-1: go 8 - ran 8
  ann: switch - set for the Chicla slope
  robot-1: switch - set for the Chicla slope
  ann: go 6 - ran 6
  robot-1: go 6 - ran 6

...
Chicla                  /--- --- [1]=[c> --- <c]=[2] --- ---/
...
Round 2 of 24: robot-1, then ann. Take your time.
```

Your wagon is now in its village, so drop it, and you're paid. The robot's second and third orders may differ, since they depend on the loose wagons.

```
> drop front, wait, wait
Your orders for round 2: drop front, wait, wait
ann is ready.

Round 2 ran:
  robot-1: drop front - DELIVERED to Chicla for 20 soles
  ann: drop front - DELIVERED to Chicla for 20 soles
  robot-1: go 1 - ran 1
  ann: wait - stood still
  robot-1: wait - stood still
  ann: wait - stood still

...
ann has 20 soles, and [1> on the Chicla slope, with no wagons
...
Round 3 of 24: ann, then robot-1. Take your time.
```

To earn more, collect a loose wagon and haul it to its village. You can see what any orders would do before you send them, as in `try reverse, go, switch`. Type `help` for all the commands, or `quit` to disconnect.

## Playing with friends

Everyone connects to the same server and types `join andes`, or any other name for a game. For friends on other computers, give `--listen` an address that they can reach. Anyone may join, but only the person who has been in the game longest can start it. If they go quiet, leave and open another.

Players have two minutes for each round's orders, which an option such as `--round-time 45s` changes. A game that starts with just one person has no clock.

## Orders

| Order | What it does |
|-|-|
| `go`, `go N` | Runs until something stops it, or for N lengths at most |
| `siding`, `siding N` | The same, but turns into the siding. With no N, it stops at the siding's far end |
| `reverse` | Makes the other end the front |
| `switch` | Changes slopes and faces out of the dead end, if the whole train is in it |
| `collect front`, `collect rear` | Couples a loose wagon that touches that end |
| `drop front`, `drop rear` | Uncouples the wagon at that end. In its own village it's paid for, and anywhere else it blocks the track until someone collects it |
| `wait` | Does nothing |

Everyone's first order runs, then everyone's second, and then everyone's third. The first move passes to the next player each round. A train halts just short of whatever is in its way, and then goes on to its next order. In a game with a clock, if you send no orders for three rounds in a row, you're out and can't win, but nobody is put out once the last round has run.

A round runs as soon as every person has sent orders, and until then you can replace yours. The server can't tell which round bare orders were meant for, so a correction that just misses its round runs in the next, from wherever your train then is. To rule that out, name the round, as in `round 5: go, switch, go 6`. Those orders are refused unless round 5 is the one that's open.

## Talking

Type `say I'll back out`, and each person in your game, you included, is told `ann says: I'll back out`. That works before and after the start, and as often as you like. The text is passed on as you typed it, and the whole line may have 256 bytes. It can't have control characters, or those that break or reorder a line (U+2028 to U+202E, and U+2066 to U+2069). Talking isn't sending orders, so if you only talk, you still miss the round.

### The limit on chatter

*Chatter* is other people's remarks, and the notices of joining and leaving that others cause before the start, robots' included. You have an allowance for it, so that if you read at least 1 KB a second, no flood can get you disconnected or make you late for a round of two minutes.
- It begins at 16,384 bytes when you give your name, and regains 100 bytes a second, up to that size.
- Each line of chatter spends its bytes, line feed included. A line that doesn't fit is skipped whole, for you alone, and spends nothing.
- Nothing else is counted or skipped by the allowance. Nor is the notice that makes a game yours to start.

Someone who has fallen tens of kilobytes behind in reading also misses chatter until they catch up, and even that notice. They can still start the game, and they still get every round's report. The server can see how far behind a client's socket is only on Linux or macOS, but the allowance applies everywhere.

Nobody is told of anything that's missed, and no command is refused for coming too often.

## Robots

Before the start, whoever can start the game may type `add robot`, which seats robot-1, then robot-2, then robot-3. `remove robot` takes out the one added last. A robot plays by the same rules as you, and can win. It chooses its orders from the board as each round opens, so no round waits for it, and it never sees yours. A game ends with no result when its last person goes.

If some three orders would deliver a wagon, a robot gives such orders. Otherwise it heads for the fare that best repays the trip, as if other trains will stand still. If they block every fare, it pulls into a village whose other track is empty, to let them by, and moves again if a wagon appears there. It never misses such a place within three orders. If it finds none, it pulls in beside a loose wagon, or else backs away from any train that it touches.

These are its average earnings in soles, beside one person who joined first and only waits:

| | Over the tests' 100 games | Over 10,000 games | Required |
|-|-|-|-|
| A lone robot | 222 | 221 | 180 |
| Three robots | 113, 109 and 104 | 105, 110 and 107 | 85 each |

With a hundred games of three robots being played at once, every reply has to come within two seconds, and the slowest took about 0.2. To keep it so, a robot's search is limited, and can miss a fare that takes a lot of shunting. Robots can also keep getting in each other's way: about 2 in 100 of those three-robot games had ten rounds in a row with no delivery.

## Other limits

- Games are kept only in memory, and there are no passwords.
- The server queues up to 64 KB of messages for you, and cuts you off if that overflows.
- A long remark may wrap on a narrow screen, and look like news.
- Silent players can keep the server full.
- A name stays taken until a lost connection is noticed.
- A client must send only plain lines, without telnet's option codes.
- Robots can jam each other until the game ends.
- A robot that gives way may leave a wagon on the single line, where it blocks the track until someone collects it.

## What's proved

`stet prove --thorough` proves these for every input.

- **Trains.** No two vehicles share a length of track, and no train passes through anything. A train changes slopes only if all of it is in the dead end.
- **Wagons.** They keep their order, and come and go only at the end that an order names. Each is in one train, is loose, or was delivered once. Dropping one in its village earns its fare, and no other order earns anything.
- **Rounds.** Everyone's latest orders run on their own train, once each and interleaved. Orders that name a round are kept only for that round. No round waits once it has every person's orders, and nothing that a player does moves its deadline.
- **Winning.** No winner is declared until 24 rounds have run, or too few players remain. If you're in the game when round 24 runs, and nobody in it has earned more, you win or tie.
- **Commands.** A well-formed command is refused exactly when it doesn't apply. A refusal changes no game, and nobody else hears of it. Once a game is yours to start, nobody can take it over.
- **Secrecy.** Until the round runs, sending orders tells others only that you're ready. The board and a rival's `try` are the same whichever orders you sent, and nobody hears of your own `try`.
- **Robots.** A robot chooses its orders from the line alone, and nothing that's typed changes them. No game is left with only robots.
- **Remarks.** Given a name of letters and digits, a remark is one line that begins with that name and "says:". It changes no game, is queued for nobody outside the speaker's game, and can't overflow anyone else's queue.

The proofs are about calls that don't panic. That a player is in the game that they act on, and that their train is on the line, is checked on every call. If such a check failed, that change would be dropped, and other games would go on.

## What's only tested

`stet test --thorough --scripts` tests these, and they aren't proved.

- **Who is in which game** is compared with a plain model on random visits. That includes who starts it next, and your being out once you leave, disconnect or miss three rounds.
- **Sending what's in your queue** is only tested, as is how an allowance refills. So is that no flood can cut you off or make you late if you read 1 KB a second.
- **Reading and wording** are only tested. That covers names, commands, the map, the result and the limits on lines and connections.
- **The details of play** are only tested, such as the lengths of the track, which way a train faces, the lane and distance that an order asks for, where trains and wagons start, and the size of fares.
- **Timekeeping** is only tested: that a round lasts the time that was set, and that stopping the server decides no game.
- **How a robot drives** is compared with a search of every three orders on random lines. Its longer routes, earnings, time and memory are only tested too.
- **That nothing else gives your orders away** is tested by playing a scene twice with different orders. Nothing checks whether the time that a reply takes could.

## The code

| In src/ | What it does |
|-|-|
| `track`, `train`, `railway` | Give the layout of the line, and carry out an order on it |
| `names`, `orders`, `commands` | Read what's typed, and word the refusals |
| `robot`, `region` | Choose a robot's orders. The parts in robot/ seek fares, give way, search and try orders |
| `game` | Seats the players, and plays a round |
| `chart`, `report` | Draw the map, and word the lobby's other messages |
| `outbox`, `chatter` | Queue a person's messages, and decide who misses chatter |
| `lobby` | Holds the shared state. The parts in lobby/ handle gatherings, rounds, deadlines and messages, and those in lobby/spec/ define the terms of its claims |
| `talk`, `main` | Handle a connection, and run the server and its timer |

A module's tests are beside it, in a .tests file. Those in src/main.tests and src/scenes/ run the whole server on a simulated network and clock, with a file for each subject. The scripts in test/ run the built server: run.stet plays a hundred games at once, robots.stet times a hundred with robots, and flood.stet checks what a player misses when she isn't keeping up.
