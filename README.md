# Switchback Railway

A programming game for two to four players, on a zigzag mountain line. Each round, everyone secretly sends three orders for their train. The server interleaves them, halts trains that conflict, and pays for wagons that reach their villages. Whoever has earned the most after 24 rounds wins.

## Running it

    stet build
    tmp/main --listen 127.0.0.1:9000

Players connect with any line-by-line client, such as `nc 127.0.0.1 9000`. They have two minutes for each round's orders, which `--round-time 45s` changes. Games are kept only in memory, and there are no passwords.

## Playing

Type your name, and then `join andes`, or any other name for a game. Once a friend has joined it too, type `start`. `help` has all the commands.

```
          1   2   3   4   5   6   7   8   9  10  11  12  13  14  15  16  17
                                    /--- (b) ---\
Espinar                 /--- --- ---+--- --- ---+--- --- ---|
            |--- --- ---+           /--- --- ---\
Dorada                  \--- --- ---+[c]=[2> ---+--- --- ---\
                                    /--- (d) ---\           +--- --- --- ---|
Chicla                  /--- --- ---+--- --- ---+--- --- ---/
        |--- --- --- ---+           /--- (d) ---\
Belen                   \--- --- ---+--- <1]=[c]+--- --- ---\
                                    /--- (c) ---\           +--- --- ---|
Arani                   |--- --- ---+--- --- ---+--- --- ---/
```

Each `---` is a length of track. `<1]=[c]` is engine 1, heading west with a wagon for Chicla, and `(d)` is a loose wagon for Dorada. A village covers columns 8 to 10 of its slope, on both the main line and the siding above it.

Train 1 can send `go, switch, go 6`. It runs into the dead end, sets the points for Chicla, and backs up that slope with the wagon leading. Next round, `drop front, wait, wait` earns 20 soles. To see all that beforehand, type `try go, switch, go 6, drop front`.

| Order | What it does |
|-|-|
| `go`, `go N` | Runs until something stops it, or for N lengths at most |
| `siding`, `siding N` | The same, but turns into the siding. With no N, it stops at the siding's far end |
| `reverse` | Makes the other end the front |
| `switch` | Changes slopes and faces out of the dead end, if the whole train is in it |
| `collect front`, `collect rear` | Couples a loose wagon that touches that end |
| `drop front`, `drop rear` | Uncouples the wagon at that end. In its own village it's paid for, and anywhere else it blocks the track until someone collects it |
| `wait` | Does nothing |

Everyone's first order runs, then everyone's second, and then everyone's third. The first move passes to the next player each round. A train halts just short of whatever is in its way, and then goes on to its next order.

## What's proved, and what's tested

Proved, for every sequence of orders:
- No two vehicles share a length of track, and no train runs past the buffers.
- A running train covers only clear track, and stops short only if the next length isn't clear.
- A train changes slopes exactly when it's told to while all of it is in a dead end.
- A train's vehicles keep their order. A wagon comes or goes only at the end that the order named, and no order changes anyone else's train.
- Each train has one engine. Each wagon is in just one train, or is loose, or was delivered once.
- Dropping a wagon in its own village earns its fare for that train, and no other order earns anything.

Those proofs rest on the track's layout and on which lengths a train covers, which are only tested. So are which wagon `collect` finds, reading orders, interleaving them, fares, the winner, the map and messages, the lobby and the time limits.

That orders stay secret is tested. They're also private to src/game.stet, so the code that draws and describes a game can't read them. That an order is for a train that's on the line is checked on every call.

## The code

From the bottom up, in src/: `track` is the layout, `train` and `railway` are the rules, `orders` and `commands` read what's typed, and `game` plays rounds. `chart` and `report` describe a game, `lobby` is the shared state, and `talk` handles a connection. test/run.stet plays a hundred games at once on the built server.
