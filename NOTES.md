# Notes

## Rules that must always hold
1. No two vehicles ever share a length of track, and no train passes through anything.
2. A train changes slopes only if all of it fits in the dead end.
3. My wagons keep their order. They come and go only at the ends of my train, and only by my orders.
4. A wagon has at most one engine, and never vanishes before it's delivered.
5. I'm paid for each wagon that I drop at its own village, and no wagon is paid for twice.
6. Nobody learns my orders before they run. That includes a robot, whose orders for a round are the same whatever I send or try in it.
7. No round waits for a robot. In a game that started with two or more people, nobody can hold it up by going quiet or disconnecting.
8. Nothing that others do can get me disconnected, so long as I read what I'm sent. Whatever they type, reading 1 KB a second is enough for that, and for seeing each round in time to play it in the usual two minutes.
9. If I'm still in the game when round 24 runs, and nobody in it has earned more, I win or tie.
10. Once I have a name, a line that's refused costs me nothing: my connection, my seat and my orders are as they were.
11. Orders that name a round run in that round or not at all.
12. No game outlasts its last person.
13. A robot can do nothing on the line that I couldn't do in its seat.
14. A robot with no fare in reach never just waits against my train when it could back clear.
15. What I say reaches nobody outside my game.
16. Speaking changes nobody's orders, readiness, deadline or missed rounds.
17. A remark is always one line that begins with its speaker's name and "says:".

## Other rules
These are the ones that neither SPEC.md nor README.md gives.

### Connections
- A name, for a person or a game, is 1 to 16 letters or digits, and case is ignored. A person's name is theirs until they disconnect.
- A bad name, a line over 256 bytes in place of one, or a minute's silence before giving one ends the connection. Someone who has a name may pause for any time, even in the middle of a line.
- After the name, a line over 256 bytes, not counting its ending, is refused once, without waiting for its end. No part of it is obeyed, and news still arrives while it's unfinished.
- A person is disconnected if their client stops accepting messages for a minute.
- Someone whose connection drops has left their game, and can't come back to it.
- Stopping the server decides no game. From then on, a lost connection doesn't count as leaving, and no round runs out of time.

### Before the start
- `games` lists the first 20 games that have room, by name. Nobody can join or watch a game that has started.
- The *starter* is the person who can start a game. Anyone else's `start` is refused, and nobody else hears of it.
- The notice of a join names the starter once there are two players, and the notice that the starter has gone names the next one. A robot's coming or going is announced as a person's is.
- `add robot` and `remove robot` are refused for the first of these that applies: being in no game, a game that has started, not being the starter, and a full game or one with no robot.

### The line
- Engines are numbered in the order that players joined, and start in Belen, Dorada, Arani and Espinar. Each has a wagon for the next village toward Chicla.
- Before each round, new wagons appear in random empty sidings until four are loose, or no siding is empty. That's done before absent players are put out.
- A fare is 10 soles, plus 10 for each slope between where the wagon appeared and its village.
- A train may be any length, and can't push a wagon that it hasn't coupled.
- At a village's points, if a wagon touches the train on each track, `collect` takes the siding's. From a dead end, it reaches only the slope that the train is set for.
- `siding` with no number does nothing if no siding lies ahead. With a number, it then acts as `go`.

### Rounds
- Rivals aren't told when someone replaces their orders.
- Orders that name the open round are the same as bare orders. Those that name another don't count as sending orders, and rivals hear nothing of them.
- A line whose first word is `round`, or `round:`, is refused for the first of these that applies: no number from 1 to 24 and colon, badly written orders, being in no game, a game that hasn't started, and the wrong round.
- A game that starts with two or more people keeps its clock, whoever leaves. Someone who has sent nothing when time is up waits three times.
- Someone who leaves can't win. When they leave or are put out, their engine is taken off, and their wagons are left loose where they stood.
- Everyone who was in round 24 gets the final board and the result. Equal earnings are a tie.
- A game ends early when fewer than two players remain, and the one who's left wins. However it ends, even before the start, its name is then free.

### Robots
- A robot is never announced as ready or put out. It keeps its orders even if someone leaves during the round.
- A robot also gives way when its search is too short to find the way to a fare. It may couple a wagon to do so, and a place in a village counts only if no train touches it there.
- A train touches a robot's if it's on a length next to any of the robot's vehicles. That includes either slope of a dead end, and either track of a village, however the points are set.

### Remarks and other chatter
- A line whose first word is `say`, in any case, is a remark. Its text is the rest, less the white space at its ends, with U+FFFD for bytes that aren't UTF-8. No part of it is obeyed.
- White space, in a remark as in any line, is a space, a tab, a carriage return or a form feed. Any other space, such as a no-break one, is text.
- A remark is refused for the first of these that applies: no text, a character that isn't plain text, and being in no game. The control characters are U+0000 to U+001F, and U+007F to U+009F.
- A remark is told at once, and in the same order as other news. It isn't kept for those who join later. Robots neither speak nor listen.
- An allowance lasts as long as the connection, so joining another game doesn't renew it. The notice that names a new starter spends the allowance of the others who hear it.
- Someone is far behind if a line of chatter would leave over 32 KB of messages waiting for them, or if their client has yet to accept 64 KB of what has been sent. Chatter that's missed in the second way still spends their allowance. Their own remark, join, `add robot` or `remove robot` is always answered.
