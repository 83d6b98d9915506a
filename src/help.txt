Haul wagons to their villages. Whoever has earned the most after 24 rounds wins.

Commands
  games           list the games that are waiting for players
  join NAME       join a game, or open it
  add robot       seat a computer player, if the game is yours to start
  remove robot    take out the robot that was added last
  start           begin, with two to four players, if no person joined before you
  A, B, C         send your three secret orders, as in: go, switch, go 6
  round N: A, B, C
                  the same, but only if it's round N, as in: round 5: go, switch, go 6
  try A, B, ...   see what orders would do if nobody else moved
  map             show the line again
  say TEXT        talk to the people in your game, as in: say I'll back out
  leave, quit     give up the game, or disconnect

Orders
  go [N]          run N lengths, or until something stops you
  siding [N]      like go, but by the siding; with no N, stop at its far end
  reverse         make the other end lead
  switch          change slopes and face out; the whole train must be in a dead end
  collect END     couple the loose wagon that touches your front or rear
  drop END        uncouple the wagon at your front or rear
  wait            do nothing

Everyone's first order runs, then everyone's second, and then everyone's third.
A train halts short of anything in its way, and then goes on to its next order.
Drop a wagon on columns 8 to 10 of its village's slope, and you're paid its fare.

On the map, [1] is engine 1, [c] is a coupled wagon for Chicla, and (c) is a loose
one. A train's front is marked < or >.
