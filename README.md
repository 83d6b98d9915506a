# Switchback Railway

A programming game for two to four players, on a zigzag mountain line. Robots can take seats, so one person can play alone. Each round, everyone secretly sends three orders for their train. The server interleaves them, halts trains that conflict, and pays for wagons that reach their villages. Whoever has earned the most after 24 rounds wins.

## Running it

    stet build
    tmp/main --listen 127.0.0.1:9000

Players connect with any line-by-line client, such as `nc 127.0.0.1 9000`. They have two minutes for each round's orders, which `--round-time 45s` changes. A game that starts with just one person has no clock. Games are kept only in memory, and there are no passwords.

## Playing

Type your name, and then `join andes`, or any other name for a game. Once a friend has joined it too, or you've typed `add robot`, type `start`. Anyone may join, but only the person who has been in the game longest can start it. If they go quiet, leave and open another. `help` has all the commands.

```
          1   2   3   4   5   6   7   8   9  10  11  12  13  14  15  16  17
                                    /--- (b) ---\
Espinar                 /--- --- ---+--- --- ---+--- --- ---|
            |--- --- ---+           /--- --- ---\
Dorada                  \--- --- ---+[c]=[2> ---+--- --- ---\
                                    /--- (d) ---\           +--- --- --- ---|
Chicla                  /--- --- ---+--- --- ---+--- --- ---/
        |--- --- --- ---+           /--- (d) ---\
Belen                   \--- --- ---+--- <1]=[c]+--- --- ---\
                                    /--- (c) ---\           +--- --- ---|
Arani                   |--- --- ---+--- --- ---+--- --- ---/
```

Each `---` is a length of track. `<1]=[c]` is engine 1, heading west with a wagon for Chicla, and `(d)` is a loose wagon for Dorada. A village covers columns 8 to 10 of its slope, on both the main line and the siding above it.

Train 1 can send `go, switch, go 6`. It runs into the dead end, sets the points for Chicla, and backs up that slope with the wagon leading. Next round, `drop front, wait, wait` earns 20 soles. To see all that beforehand, type `try go, switch, go 6, drop front`.

| Order | What it does |
|-|-|
| `go`, `go N` | Runs until something stops it, or for N lengths at most |
| `siding`, `siding N` | The same, but turns into the siding. With no N, it stops at the siding's far end |
| `reverse` | Makes the other end the front |
| `switch` | Changes slopes and faces out of the dead end, if the whole train is in it |
| `collect front`, `collect rear` | Couples a loose wagon that touches that end |
| `drop front`, `drop rear` | Uncouples the wagon at that end. In its own village it's paid for, and anywhere else it blocks the track until someone collects it |
| `wait` | Does nothing |

Everyone's first order runs, then everyone's second, and then everyone's third. The first move passes to the next player each round. A train halts just short of whatever is in its way, and then goes on to its next order. In a game with a clock, if you send no orders for three rounds in a row, you're out and can't win, but nobody is put out once the last round has run.

A round runs as soon as every person has sent orders, and until then you can replace yours. The server can't tell which round bare orders were meant for, so a correction that just misses its round runs in the next, from wherever your train then is. To rule that out, name the round, as in `round 5: go, switch, go 6`. Those orders are refused unless round 5 is the one that's open.

## Talking

Type `say I'll back out`, and each person in your game, you included, is told `ann says: I'll back out`. That works before and after the start, and as often as you like. The text is passed on as you typed it, and the whole line may have 256 bytes. It can't have control characters, or those that break or reorder a line (U+2028 to U+202E, and U+2066 to U+2069). Talking isn't sending orders, so if you only talk, you still miss the round.

### The limit on chatter

*Chatter* is other people's remarks, and the notices of joining and leaving that others cause before the start, robots' included. You have an allowance for it, so that if you read at least 1 KB a second, no flood can get you disconnected or make you late for a round of two minutes.
- It begins at 16,384 bytes when you give your name, and regains 100 bytes a second, up to that size.
- Each line of chatter spends its bytes, line feed included. A line that doesn't fit is skipped whole, for you alone, and spends nothing.
- Nothing else is counted or skipped by the allowance. Nor is the notice that makes a game yours to start.

Someone who has fallen tens of kilobytes behind in reading also misses chatter until they catch up, and even that notice. They can still start the game, and they still get every round's report.

Nobody is told of anything that's missed, and no command is refused for coming too often.

## Robots

Before the start, whoever can start the game may type `add robot`, which seats robot-1, then robot-2, then robot-3. `remove robot` takes out the one added last. A robot plays by the same rules as you, and can win. It chooses its orders from the board as each round opens, so no round waits for it, and it never sees yours. A game ends with no result when its last person goes.

If some three orders would deliver a wagon, a robot gives such orders. Otherwise it heads for the fare that best repays the trip, as if other trains will stand still. If they block every fare, it pulls into a village whose other track is empty, to let them by, and moves again if a wagon appears there. It never misses such a place within three orders. If it finds none, it pulls in beside a loose wagon, or else backs away from any train that it touches.

These are its average earnings in soles, beside one person who joined first and only waits:

| | Over the tests' 100 games | Over 10,000 games | Required |
|-|-|-|-|
| A lone robot | 222 | 221 | 180 |
| Three robots | 113, 109 and 104 | 105, 110 and 107 | 85 each |

With a hundred games of three robots being played at once, the slowest reply took about 0.2 seconds. To keep it so, a robot's search is limited, and can miss a fare that takes a lot of shunting. Robots can also keep getting in each other's way: about 2 in 100 of those three-robot games had ten rounds in a row with no delivery.

## Other limits

- A long remark may wrap on a narrow screen, and look like news.
- Silent players can keep the server full.
- A name stays taken until a lost connection is noticed.
- A client must send only plain lines, without telnet's option codes.
- Robots can jam each other until the game ends.
- A robot that gives way may leave a wagon on the single line, where it blocks the track until someone collects it.

## What's proved, and what's tested

Two gaps apply throughout:
- **Who is in which game is only tested,** against a plain model on random visits. That includes your being out of a game once you leave, disconnect or miss three rounds, and so hearing no more of it.
- **The proofs about messages stop at your queue,** where the server holds up to 64 KB for you, and cuts you off if that overflows. Sending them from there is only tested. So is that others can't cut you off or make you late if you read 1 KB a second: the tests draw floods of any commands, and play whole games through a slow client.

**On the line,** it's proved for every sequence of orders that:
- No two vehicles share a length of track, and no train runs past the buffers. A slope's two lanes part only in its village, and two slopes meet only in their dead end.
- Only `go` and `siding` move a train. It covers only clear track, never hops between lanes, and stops short only if the next length isn't clear.
- A train changes slopes exactly when it's told to while all of it is in a dead end, and then it's on that dead end's other slope.
- A train's vehicles keep their order. A wagon comes or goes only at the end that the order named, and no order changes anyone else's train.
- `collect` takes the loose wagon that touches that end, and the siding's if there are two. `drop` uncouples the wagon at that end, which stays where it stood unless it's delivered. When an engine is taken off, its wagons stay where they stood.
- Each train has one engine. Each wagon is in just one train, or is loose, or was delivered once.
- Dropping a wagon in its own village earns its fare for that train, and no other order earns anything.

The lengths of the slopes and dead ends are only tested. So are the lane and the distance that an order asks for, which way a train faces after `reverse` or `switch`, and which obstacle is named.

**In a game,** it's proved that:
- Each player has a train of their own. A round runs everyone's latest orders on their own trains, once each and interleaved, with three waits for a player who sent none. Then the first move passes on.
- A round that a player sent orders for sets their count of missed rounds back to 0, and any other adds one.
- At the start, and as each round but the last ends, at least four wagons are loose or no siding is empty. That's before absent players are put out, which can empty a siding.
- A game ends only after 24 rounds, or once fewer than two players remain, or only robots do. The winners are those remaining players who have earned the most.
- If you're in the game when round 24 runs, and nobody in it has earned more, you win or tie. That you're sent the final board and the result is only tested.
- No orders can make a round run for ever.

Where trains start, where new wagons are bound, and their fares are only tested.

**Of time and commands,** it's proved that:
- A game that starts with two or more people keeps its clock to the end. Any other game has no deadlines.
- With a clock, each round has a deadline, and nothing that a player does moves it. When the timer finds that it has passed, the round runs.
- A round never waits once it has every remaining person's orders, and no command or disconnection runs it sooner.
- A well-formed command is refused exactly when it doesn't apply, as when a game is full or hasn't started, someone else is its starter, or orders name a round that isn't open. A refusal changes no game and nobody's seat or orders, and nobody else hears of it.
- Orders that name a round are kept only while that round is open, and no orders outlast their round. Reading the round's number from the line is only tested.
- Once a game is yours to start, nobody else can start it or take it over. That it passes to the person who joined next is only tested.
- Someone who isn't in a running game can't overflow your queue by disconnecting, or by any command other than `start`.

It's only tested that a round lasts the time that was set, that the timer looks each second, and that stopping the server decides no game. It isn't proved that a running game's reports fit in your queue.

**Of robots,** it's proved that:
- A robot has its orders in from the moment that a round opens. Nothing that anyone then types changes them, and those are the orders that run.
- It chooses them from the line alone. Choosing changes nothing else, and its orders run as anyone's do, so all that's proved on the line holds for robots too.
- No game is left with only robots, before or after the start. A robot is never the starter, and no person has a robot's name.

How a robot drives is only tested: that it never misses a delivery or a place to be passed within three orders, or waits against a train that three orders would clear. Those are compared with a search of every order on random lines. Also only tested are its longer routes, its averages, the time and memory that it takes, which robot is added or removed, and that none is announced as ready or put out.

**Of secrecy,** it's proved that:
- Until the round runs, sending orders tells the others only that you're ready, and replacing them tells them nothing.
- The board, the running order and what a rival's `try` shows are the same whichever orders you sent. No refusal depends on them.
- `try`, `map`, `games` and `help` change no game, and tell nobody else anything.

It's only tested that nothing else in the server gives your orders away. The test plays a scene twice with different orders, and compares what the others are sent. Nothing checks how long a reply takes.

**Of remarks,** it's proved that:
- A remark is queued for nobody outside the speaker's game. It's queued for each person in that game, except a listener whose allowance it doesn't fit, or whose queue would then hold over 32 KB.
- An allowance begins at 16,384 bytes. A remark that's queued for a listener spends its bytes from theirs, and one that isn't spends nothing. The speaker's own is left alone.
- Speaking doesn't change anyone's orders, readiness, deadline or count of missed rounds, or anything else in a game. It can't overflow anyone else's queue.
- A remark is the speaker's name, "says:" and the text, on one line. It has no control character, and none from U+2028 to U+202E or U+2066 to U+2069, so long as the name is letters and digits.

Reading the text that was typed is only tested, as is the order in which people see remarks and other news. So are how an allowance refills, and which notices count as chatter.

A queued remark may still not be sent. While your client has 64 KB yet to accept, chatter is dropped, so that your orders are still read. That's only tested, and works only if the server is on Linux or macOS. The allowance applies everywhere.

**Everything else** is only tested: reading what's typed, drawing the map, wording messages, and the limits on names, lines and connections. So is that a line that's too long or badly written is refused at no cost to you, and that no refusal ends your connection.

The proofs are about calls that don't panic. That a player is in the game that they act on, and that their train is on the line, is checked on every call. If such a check failed, that change would be dropped, and other games would go on.

## The code

From the bottom up, in src/: `track` is the layout, `train` and `railway` are the rules, `orders` and `commands` read what's typed, `robot` chooses orders with help from `region`, and `game` plays rounds. `chart` and `report` describe a game, `lobby` is the shared state, `secrecy` states what it may reveal, `hearing` states who hears chatter, and `talk` handles a connection. test/run.stet plays a hundred games at once on the built server, test/robots.stet times a hundred with robots, and test/flood.stet floods a player who isn't keeping up.
