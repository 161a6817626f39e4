# Crane move dependency server

A planner uploads a ship's stow and its container moves, and quay cranes ask for work. The server
holds each move back until the boxes in its way are clear, the cranes have room, and the ship stays
stable however the moves under way finish. SPEC.md has the protocol, and NOTES.md has what it left
open.

## Running it

    stet build
    PORT=7000 DATA=data tmp/main

It listens on 127.0.0.1, and keeps its state in the folder DATA. To try it from bash:

    exec 3<>/dev/tcp/127.0.0.1/7000
    printf 'PLAN v 30 100 100 2 A:20:0:1:1 D:A\nNEXT v q1 -50 50\nDONE 1 100\n' >&3
    head -n 3 <&3

That prints:

    OK 1 20 0 20
    MOVE 1 1 A 20 0:1:1 quay 0
    OK 1 0 0 0 0

## What's proved
- **Blockers (P1).** `moves.first_blocker` gives the least earlier move that isn't done and shares a
  stack or the box, and gives none exactly when there isn't one.
- **Safety (P2).** `stability.unstable_axis` allows some moves exactly when every choice of not
  begun, lifted or set down leaves all three moments within limits. Otherwise it names the first
  axis that fails.
- **Choosing (P3).** `Ship.choose` gives the lowest-numbered pending move in range that isn't
  blocked, is near no active move and is safe, and gives none exactly when there isn't one.
- **History (P4).** `history.replay` gives exactly the confirmations that it was given, by stamp and
  then move number, each with the starting moments plus the changes so far.
- **No harm.** These hold for a new ship's record, and each dispatch, confirmation and abort keeps
  them: no way of finishing the active moves takes its recorded moments past a limit, no two active
  moves are closer than the gap, and no active move is done already or has an unfinished blocker.

## What's checked at run time
The store refuses a change that would give one crane or one ticket to active moves on two ships, put
a ticket in the history twice, turn the ticket counter back, or leave more than 32 ships.

## What's only tested
Everything else, including what feeds the proved functions: parsing, checking a plan, working out
what a box contributes to the moments, saving and reloading a ship's record, tickets, floors, and the
text of replies.
- **P5:** src/traffic.tests compares random traffic with a plain model of the spec, and checks that
  every history entry is within limits.
- **P6 and P7:** src/main.tests runs the whole server under races, crashes, power failures and a bad
  disk. test/run.stet takes the built server through the largest ship, with 50 cranes and a kill.

## How it's built
- **talk.stet** handles a connection. It makes each command one change to the store, and replies
  once that's on disk. **protocol.stet** parses a line, and **replies.stet** and **refusal.stet**
  write the answer.
- **commands.stet** and **queries.stet** carry out the requests, on the tables in **state.stet**.
- **plans.stet**, **moves.stet**, **stability.stet**, **ships.stet** and **history.stet** have the
  rules, as functions on plain values.

On a four-core machine, the largest PLAN took 35 ms, a NEXT on that ship under 1 ms, a TRACE of its
full history 4 ms, and its DROP about 100 ms. With 32 such ships, nearly all complete, the server
used 160 MB and restarted in about a second.
