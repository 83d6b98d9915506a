# Reviews

## 2027-01-08, at 2a51765
Two bugs, both of which need a flood and a player who reads slowly. I found none in the rules of the line, the robots or the reading of remarks.

### What I tried
All of it was on the built server, over loopback on Linux, with the system's usual socket buffers.
- 2,374 whole games of one to four people and up to three robots, against a model written from README.md and NOTES.md. Every outcome, vehicle on the map, fare and winner agreed, with up to 11 loose wagons and trains of 8 vehicles. In 48,072 robots' turns, none missed a delivery within three orders.
- About 50 odd lines: control characters, bytes that aren't UTF-8, lines at and over 256 bytes, huge distances, and badly written rounds. Also a player named `says`, and a hang-up in mid-line.
- A whole game sent at once, bursts of up to 5,000 remarks, 5,000 open games, a hundred games of robots at once, and a full server.
- Round times from a second to centuries, a player who only talks, a game that everyone abandons, and a shutdown in mid-game.
- Floods of remarks, and of `join` and `leave`, at players who read from 0.1 KB to 1 MB a second. I couldn't try Windows.

### Bugs
Below, "Ann reads 2 KB a second" means that her client takes 200 bytes from its socket every 0.1 seconds, and never stops. "Eve floods" means that Eve sends `join andes` and `leave` 100 times each, reads her replies, pauses for 50 ms, and repeats that.

**1. A stranger can get a waiting player disconnected.**
- Input: Ann joins andes, and then Bob does. Ann reads 2 KB a second, and Eve floods.
- Right answer: Ann stays connected, and andes stays hers to start. Rule 8 of NOTES.md says "Nothing that another player does can get me disconnected, so long as I read what I'm sent."
- What happened: after about four minutes, in all three runs, the server cut Ann off. Bob was told "ann left. It's now bob's game to start.", and the log said that a peer "didn't read anything for 60000 ms or more". It also happened at 0.5, 1 and 5 KB a second, after two to seven minutes. At 10 KB a second, she lasted the seven minutes that I tried.

**2. A short flood before the start can make a player lose without ever seeing the board.**
- Input: Bob joins andes, and then Ann does. Ann reads 1 KB a second, and sends orders as soon as she sees a round's heading. Eve floods for 15 seconds and quits. Bob types `start`, and sends orders in each round. Rounds last the usual two minutes.
- Right answer: Ann sees round 1 in time to play it, as she does within 2 seconds when there's no flood. Someone who isn't in a game shouldn't be able to decide it.
- What happened: in both runs, Ann was put out six minutes after the start, and Bob was told "Game over. bob wins." She was still being sent Eve's comings and goings, and hadn't been shown that the game had begun. At 2 KB a second, she first saw round 1 after 283 seconds, having missed two rounds.

### For the owner to decide
- **Should there be a limit on how fast someone can talk?** A rival can still win by flooding a slow reader with remarks. Bob said 400 lines of 250 letters a second, from five seconds before the start. Ann, reading 1 KB a second, stayed connected, but saw each board after its round had run. Her orders named their rounds, so they were refused, she was put out, and Bob won. At 10 KB a second she was 20 seconds behind, and could play. The ticket allows talking "as often as they like", but also says that it changes nobody's missed rounds.
- **Should a remark be able to look like the server's news?** `say .`, 69 spaces and `bob left, and their engine is off the line.` is passed on as one line, whose second part would begin a row of its own on an 80-column screen. U+2028 and U+202E are passed on too, as NOTES.md already asks about.
- **Should someone who has a name, but is in no game, be able to stay silent for ever?** One client that gave a name on each free connection kept everyone else out with "The server is full." Games in progress went on. I tried it for a minute, on a server with room for 125.
- **Should a bad name get a second try?** `José`, or an empty line, in place of a name ends the connection, as NOTES.md says.

## 2027-01-08, at ce43cd1
A second review of the same code, which looks where the one above didn't. I found one small bug, in how a robot gives way. I didn't try the two bugs above again, and no code has changed since.

### What I tried
All of it was on the built server, over loopback on Linux.
- About 28,000 games of one to three robots, beside a person who shunts at random for up to eight rounds and then stands still. I looked for boards that repeat with no more deliveries. No lone robot went round in circles, or stopped for good with a fare that a separate search could reach.
- Some 39,000 boards, from 8,000 more such games, on which a robot waited a whole round. The search looked for a fare, a place to be passed, or room to back away. Apart from the bug below, it found one missed fare, of 18 orders, and six missed places to pull in.
- Clients that vanish without closing their connections, as when a laptop loses its network.
- A server filled with 14,936 players, nearly all with a game of their own, who then all hang up at once.
- Up to 5,000 connections that pour in robot games, or `games`, beside an ordinary game. Its slowest reply took 0.03 seconds with 100 of them, 0.4 with 1,000, and 2.8 with 5,000.
- Pausing the server across a deadline, with orders already sent, which ran in the right round. Also Ctrl-C, twelve odd round times, a half-closed connection, odd first lines, and about 20 near misses of commands.

### Bugs
**1. A robot in a dead end can stand nose to nose with a player for the rest of the game, with clear track behind it.**
- Input: Ann joins andes and types `add robot` twice. Bob joins, and Ann starts. In round 1, Ann sends `go, switch, go 11`, and Bob sends `go, switch, go 9`. In each later round, Ann sends `go, switch, wait`, and Bob sends `wait, wait, wait`. Round 2 opens with robot-1, which has engine 2, touching Ann's train:
  ```
  Dorada                  \--- --- ---+--- --- ---+[4]=[d> ---\
                                      /--- (b) ---\           +<c]=[2] --- ---|
  Chicla                  /--- --- ---+--- --- ---+--- [1]=[c>/
  ```
- Right answer: robot-1 backs away from Ann, as with `reverse, go 1, wait`. It does just that if Bob sends `go 10` in place of `go 9`, and everyone then waits. NOTES.md says that a robot that can't pull into a village "backs away from any train that it touches", and the robots' ticket (a9b698f) says that it "doesn't just stand nose to nose".
- What happened: in all 50 runs, robot-1 gave `switch, wait, wait` in round 2, which moved nothing, and then only waited in rounds 3 to 24. Ann was told "go - ran 0, halted by train 2" in all 23 rounds. It's rare by chance: a robot waited like this on five boards in the 8,000 games.

### For the owner to decide
- **Should a robot that gives way leave the village's other track clear?** It pulls in beside a loose wagon, so a train can only get by if it couples that wagon and pushes it on. Ann starts with one robot, sends `go, switch, go 2`, and then waits. The robot gave way in 292 of 300 games, and in 247 of those a wagon stood on the other track. In one, Ann's `try go` was "halted by train 2", and her `try siding` was "halted by a loose wagon". NOTES.md says that it pulls in "where it can be passed".
- **Should robots break out of a loop?** README.md says that they can keep getting in each other's way, and that can last to the end of the game. Beside a person who only waits, nothing was delivered from round 13 on in 19 of 2,000 games with three robots, and in 6 of 2,000 with two. In 3 of those with three, nothing was delivered from round 5 on.
- **Should a player whose network drops be able to take their name back sooner?** Until the server notices, they're told "That name is taken", and a game that's theirs to start can't be started. That lasted about 3 minutes if the server had nothing to send them, and about 16 if it did, as when someone joined their game.
- **Should telnet's own bytes be ignored in a name?** A name that follows telnet's option codes or a byte order mark, or has a backspace in it, gets "A name is 1 to 16 letters or digits. Goodbye." So a client that always sends those codes first can never sign in. I sent the bytes by hand, and tried no real telnet client.
