# Reviews

## 2027-01-08, at 2a51765
Two bugs, both of which need a flood and a player who reads slowly. I found none in the rules of the line, the robots or the reading of remarks.

### What I tried
All of it was on the built server, over loopback on Linux, with the system's usual socket buffers.
- 2,374 whole games of one to four people and up to three robots, against a model written from README.md and NOTES.md. Every outcome, vehicle on the map, fare and winner agreed, with up to 11 loose wagons and trains of 8 vehicles. In 48,072 robots' turns, none missed a delivery within three orders.
- About 50 odd lines: control characters, bytes that aren't UTF-8, lines at and over 256 bytes, huge distances, and badly written rounds. Also a player named `says`, and a hang-up in mid-line.
- A whole game sent at once, bursts of up to 5,000 remarks, 5,000 open games, a hundred games of robots at once, and a full server.
- Round times from a second to centuries, a player who only talks, a game that everyone abandons, and a shutdown in mid-game.
- Floods of remarks, and of `join` and `leave`, at players who read from 0.1 KB to 1 MB a second. I couldn't try Windows.

### Bugs
Below, "Ann reads 2 KB a second" means that her client takes 200 bytes from its socket every 0.1 seconds, and never stops. "Eve floods" means that Eve sends `join andes` and `leave` 100 times each, reads her replies, pauses for 50 ms, and repeats that.

**1. A stranger can get a waiting player disconnected.**
- Input: Ann joins andes, and then Bob does. Ann reads 2 KB a second, and Eve floods.
- Right answer: Ann stays connected, and andes stays hers to start. Rule 8 of NOTES.md says "Nothing that another player does can get me disconnected, so long as I read what I'm sent."
- What happened: after about four minutes, in all three runs, the server cut Ann off. Bob was told "ann left. It's now bob's game to start.", and the log said that a peer "didn't read anything for 60000 ms or more". It also happened at 0.5, 1 and 5 KB a second, after two to seven minutes. At 10 KB a second, she lasted the seven minutes that I tried.

**2. A short flood before the start can make a player lose without ever seeing the board.**
- Input: Bob joins andes, and then Ann does. Ann reads 1 KB a second, and sends orders as soon as she sees a round's heading. Eve floods for 15 seconds and quits. Bob types `start`, and sends orders in each round. Rounds last the usual two minutes.
- Right answer: Ann sees round 1 in time to play it, as she does within 2 seconds when there's no flood. Someone who isn't in a game shouldn't be able to decide it.
- What happened: in both runs, Ann was put out six minutes after the start, and Bob was told "Game over. bob wins." She was still being sent Eve's comings and goings, and hadn't been shown that the game had begun. At 2 KB a second, she first saw round 1 after 283 seconds, having missed two rounds.

### For the owner to decide
- **Should there be a limit on how fast someone can talk?** A rival can still win by flooding a slow reader with remarks. Bob said 400 lines of 250 letters a second, from five seconds before the start. Ann, reading 1 KB a second, stayed connected, but saw each board after its round had run. Her orders named their rounds, so they were refused, she was put out, and Bob won. At 10 KB a second she was 20 seconds behind, and could play. The ticket allows talking "as often as they like", but also says that it changes nobody's missed rounds.
- **Should a remark be able to look like the server's news?** `say .`, 69 spaces and `bob left, and their engine is off the line.` is passed on as one line, whose second part would begin a row of its own on an 80-column screen. U+2028 and U+202E are passed on too, as NOTES.md already asks about.
- **Should someone who has a name, but is in no game, be able to stay silent for ever?** One client that gave a name on each free connection kept everyone else out with "The server is full." Games in progress went on. I tried it for a minute, on a server with room for 125.
- **Should a bad name get a second try?** `José`, or an empty line, in place of a name ends the connection, as NOTES.md says.
