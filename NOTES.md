# Notes

## Open questions about the spec
- The allowance never skips the notice that makes a game yours to start, but someone who is far behind misses others' comings and goings. Should they get that notice all the same? For now they miss it, though they can still start the game.

## Rules that must always hold
1. No two vehicles ever share a length of track, and no train passes through anything.
2. A train changes slopes only if all of it fits in the dead end.
3. My wagons keep their order. They come and go only at the ends of my train, and only by my orders.
4. A wagon has at most one engine, and never vanishes before it's delivered.
5. I'm paid for each wagon that I drop at its own village, and no wagon is paid for twice.
6. Nobody learns my orders before they run.
7. In a game that started with two or more people, a player who goes quiet or disconnects can't hold it up.
8. Nothing that another player does can get me disconnected, so long as I read what I'm sent.
9. If I'm still in the game when round 24 runs, and nobody in it has earned more, I win or tie.
10. Once I have a name, a line that's refused costs me nothing: my connection, my seat and my orders are as they were.
11. Orders that name a round run in that round or not at all.
12. A robot's orders for a round are the same whatever I send or try in that round.
13. A robot can do nothing on the line that I couldn't do in its seat.
14. No round waits for a robot, and no game outlasts its last person.
15. What I say reaches nobody outside my game.
16. Speaking changes nobody's orders, readiness, deadline or missed rounds.
17. A remark is always one line that begins with its speaker's name and "says:".
18. If I read at least 1 KB a second, nothing that others type can get me disconnected, or make me see a round too late to play it in the usual two minutes.
19. A robot with no fare in reach never just waits against my train when it could back clear.

## Other rules
- A player is a person or a robot. The rules about connections, commands and missed rounds are for people.
- A name, for a person or a game, is 1 to 16 letters or digits, and case is ignored. A player's name is theirs until they disconnect.
- A bad name, a line over 256 bytes in place of one, or a minute's silence before giving one ends the connection. Other mistakes only get a message. A player who has a name may pause for any time, even in the middle of a line.
- Once a player has a name, a line over 256 bytes, not counting its ending, is refused once, without waiting for its end. No part of it is obeyed, and news still arrives while it's unfinished.
- Anyone may join a game, but only its starter, the person who has been in it longest, may start it. Nobody can join or watch after that.
- Until then, anyone else's `start` is refused, and nobody else hears of it. The notice of a join names the starter once there are two players, and the notice that the starter has gone names the next one.
- Before the start, `add robot` seats robot-1, then robot-2, then robot-3, and `remove robot` takes out the one added last. Each is announced as a person's join or leave is.
- Those two commands are refused for the first of these that applies: being in no game, a game that has started, not being the starter, and a full game or one with no robot.
- A robot counts toward the least of two players and the most of four. It gets its engine, moves first, is paid and wins as a person does. It's never the starter, announced as ready or put out.
- A robot chooses its orders as the round opens, from the board alone. It keeps them even if someone then leaves.
- If some three orders would deliver a wagon with nobody else moving, a robot's orders would too. Otherwise it works toward a fare, which it picks by its pay and the orders that it takes.
- If trains block every fare, or a robot's search is too short to find the way to one, it gives way. It waits in a village whose other track is empty, touching no train, and moves again if a wagon appears on that track. If any three orders would reach such a place, its orders do.
- If it finds no such place, it pulls into a village beside loose wagons, or failing that, backs away from any train that it touches. It may couple a wagon, or leave one standing, to give way.
- A train touches a robot's if it's on a length next to any of the robot's vehicles. That includes either slope of a dead end, and either track of a village, however the points are set.
- Beside one person who joined first and only waits, over a hundred games, a lone robot averages at least 180 soles, and three robots at least 85 each.
- With a hundred games of one person and three robots being played at once, every reply comes within two seconds.
- A game that starts with one person has no deadlines and no missed rounds, and its headings end "Take your time." One that starts with two or more people keeps its clock, whoever leaves.
- A player whose connection drops has left the game, and can't come back to it.
- Each village has a passing siding, which is separate from the dead ends.
- Engines are numbered in the order that players joined, and start in Belen, Dorada, Arani and Espinar. Each has a wagon for the next village toward Chicla.
- Before each round, new wagons appear in random empty sidings until four are loose, or no siding is empty. That's done before absent players are put out.
- A fare is 10 soles, plus 10 for each slope between where the wagon appeared and its village. It goes to whoever drops it there.
- A train may be any length, and can't push a wagon that it hasn't coupled.
- At a village's points, if a wagon touches the train on each track, `collect` takes the siding's. From a dead end, it reaches only the slope that the train is set for.
- `siding` with no number does nothing if no siding lies ahead. With a number, it then acts as `go`.
- Orders are interleaved a whole order at a time, and not a length at a time.
- A halt costs only the rest of that run. The train carries out its later orders from wherever it stopped.
- A round runs as soon as every person has sent orders. Until then, new orders replace the earlier ones, and rivals aren't told of that.
- Bare orders that arrive just after a round has run count for the next one. The reply names the round.
- Orders may name their round, as in `round 5: go, switch, go 6`. If that round is open, they're the same as bare orders. If not, they're refused: nothing is kept, rivals hear nothing, and it doesn't count as sending orders.
- A line whose first word is `round`, or `round:`, is refused for the first of these that applies: no number from 1 to 24 and colon, badly written orders, being in no game, a game that hasn't started, and the wrong round.
- A player who has sent nothing when time is up waits three times. After three such rounds in a row, they're out, unless the third is round 24. Everyone who was in that round gets the final board and the result.
- A player who leaves or is put out can't win. Their engine is taken off, and their wagons are left loose where they stood.
- The game ends early when fewer than two players remain, and the one who's left wins. Equal earnings are a tie.
- When a game's last person leaves, disconnects or is put out, before or after the start, it ends with no result, and its name is free.
- Stopping the server decides no game. From then on, a lost connection doesn't count as leaving, and no round runs out of time.
- A line whose first word is `say`, in any case, is a remark. The rest, less the white space at its ends, is passed on as typed, with U+FFFD for bytes that aren't UTF-8. No part of it is obeyed.
- White space, in a remark as in any line, is a space, a tab, a carriage return or a form feed. Any other space, such as a no-break one, is text.
- Unless they miss it as chatter, each person in the speaker's game, the speaker included, is told a remark at once, before or after the start, and in the same order as other news. It isn't kept for those who join later. Robots neither speak nor listen.
- A remark is refused for the first of these that applies: no text, a character that isn't plain text (U+0000 to U+001F, U+007F to U+009F, U+2028 to U+202E, or U+2066 to U+2069), and being in no game.
- `games` lists the first 20 games that have room, by name.
- The allowance for chatter, which README.md gives, lasts as long as the connection. Joining another game doesn't renew it. The notice that names a new starter is free for that person, and is chatter for the rest.
- A player who has 32 KB of messages waiting isn't told what others say, or who joins or leaves their game before it starts, even if that makes it theirs to start. Their own remark, join, `add robot` or `remove robot` is always answered.
- Nor is a player told those things while their client has yet to accept 64 KB of what has already been sent. Chatter that's missed in that way still spends their allowance.
- A player is disconnected if over 64 KB of messages are waiting, or if their client stops accepting them for a minute.
