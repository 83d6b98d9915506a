# Notes

## Open questions about the spec
SPEC.md is a short brief, so these were decided here. The owner may want them otherwise.
- **Are the sidings the dead ends?** Here they're separate. Each village has a passing siding, since with dead ends alone, loaded trains could hardly ever pass each other.
- **What does a halt cost?** Only the rest of that run. The train still carries out its later orders, from wherever it stopped.
- **How finely are orders interleaved?** A whole order at a time, and not a length at a time.
- **What if a connection drops?** That player has left the game, and can't come back to it. There are no accounts, and nothing is saved.

## Rules that must always hold
1. No two vehicles ever share a length of track, and no train passes through anything.
2. A train changes slopes only if all of it fits in the dead end.
3. My wagons keep their order. They come and go only at the ends of my train, and only by my orders.
4. A wagon has at most one engine, and never vanishes before it's delivered.
5. I'm paid for each wagon that I drop at its own village, and no wagon is paid for twice.
6. Nobody learns my orders before they run.
7. A player who goes quiet or disconnects can't hold up the game.
