# Crane move dependency server

A planner uploads a ship's stow and its container moves, and quay cranes ask for work. The server
holds each move back until the boxes in its way are clear, the cranes have room, and the ship stays
stable however the moves under way finish. The planner can see a working ship with SHOW, cancel or
add moves with AMEND, and change its limits and gap with LIMITS, which refuses values that the ship
or its active moves already break. SPEC.md has the protocol, and NOTES.md has what it left open.

## Running it

    stet build
    PORT=7000 DATA=data tmp/main

It listens on 127.0.0.1, and keeps its state in the folder DATA. To try it from bash:

    exec 3<>/dev/tcp/127.0.0.1/7000
    printf 'PLAN v 30 100 100 2 A:20:0:1:1 D:A\nNEXT v q1 -50 50\nDONE 1 100\n' >&3
    head -n 3 <&3

That prints:

    OK 1 20 0 20
    MOVE 1 1 A 20 0:1:1 quay 0
    OK 1 0 0 0 0

It opens the data of a release from before SHOW and AMEND, whose ships get `ERR NO_STOW` from those
two. That release won't start on the data once this one has planned a ship, so take a copy first if
you may need to go back.

## What's proved
The spec's promises:
- **Blockers (P1).** `moves.first_blocker` gives the least earlier move that isn't done or cancelled
  and shares a stack or the box, and gives none exactly when there isn't one.
- **Safety (P2).** `stability.unstable_axis` allows some moves exactly when every choice of not
  begun, lifted or set down leaves all three moments within limits. Otherwise it names the first
  axis that fails.
- **Choosing (P3).** `Ship.choose` gives the lowest-numbered pending move in range that isn't
  blocked, is near no active move and is safe, and gives none exactly when there isn't one.
- **History (P4).** `history.replay` gives exactly the confirmations that it was given, by stamp and
  then move number, each with the starting moments plus the changes so far.
- **Amending (P8).** An accepted AMEND changes one ship's plan, and no active move, ticket, history
  or moments. That a refused one changes nothing rests on the store, as for any refusal.
- **Real boxes (P9).** On a ship whose stow was kept, however it was amended, each active move's box
  is at its source with nothing on it, and its target is empty with something under it.
- **Showing (P10).** SHOW's stow has just the boxes that are aboard, by bay, row and tier, and has
  the ship's current moments. Its moves are just the active and pending ones, by rising number and
  each with its state. Played on that stow, they pass R3 and keep their weights, sources and
  targets.
- **Changing limits (P11 and P12).** An accepted LIMITS gives one ship the limits and gap that it
  sent, which are the ones that NEXT and STATUS go by, and changes nothing else. NEXT, DONE, ABORT
  and AMEND keep those values. That they survive a restart is only tested.

Of the stored data, for a new server and after every change that the program can make, including any
command that's added later (valid_state.stet and timeline.stet):
- **Stability.** A ship's moments are its starting moments with the done moves applied, and no way
  of finishing its active moves takes them past its present limits.
- **Room to work.** No two active moves on a ship are closer than its present gap, and none is done
  or cancelled, or has an unfinished blocker. They're kept by rising move number.
- **Plans.** If a ship's stow was kept, it passes R2, and the moves that aren't cancelled pass R3.
- **Cranes and tickets.** No crane holds two moves, no move is held twice, and no two moves have the
  same ticket. Each dispatch has a ticket that was never issued before, and its floor is the ship's
  greatest stamp. Tickets start at 1. There are at most 32 ships.
- **The history** has one row for each done move and no others, and puts every move after its
  blockers. Only an active move gets a row, with its own ticket and a stamp past its floor.
- **Nothing is rewritten.** A numbered move and a row of the history stay as they are until their
  ship is dropped, and a ship with an active move isn't dropped. A plan changes only by gaining
  moves, having pending ones cancelled or getting new limits and gap, and a cancelled move stays
  cancelled.

Of each request, once it's parsed (commands.stet and queries.stet):
- **PLAN** is accepted exactly if its name is free, there's room, and it passes R2 to R4. Otherwise
  those checks name its first fault. The saved plan has the stow and its moments (R1), and each
  move has the box, weight, source and target that playing the list gives.
- **NEXT** gives a free crane the move that P3 chooses, unless the tickets have run out. If there's
  none, it changes nothing, and names the candidate, reason and other move or axis of R10, or is
  idle. A crane that holds a move gets that one again, or is refused as busy.
- **DONE** finishes the move that has its ticket exactly if the stamp is past the floor, and
  **ABORT** gives that move back. Neither touches another move or ship. Repeats and refusals are as
  R13, R15 and R16 say. DONE reports the moments that the ship then has.
- **AMEND** is accepted exactly if R21 allows it, and otherwise gets R21's first refusal. It cancels
  just the moves that it lists, and adds the ones that it sent, numbered from `last` + 1.
- **LIMITS** is accepted exactly if R23 allows it, and otherwise gets R23's first refusal. The
  values that a ship already has are always accepted.
- **DROP** removes all of one ship, exactly if it has no active move.
- **TRACE** works out the done moves in order, each with the right moments. The last has the ship's
  current moments. Every entry is within the limits of its time, as P5 defines them, however late
  its confirmation arrived. It may be outside later ones.
- **STATUS** works out the state that R17 gives.
- **SHOW** is refused with `ERR NO_STOW` exactly if its ship is held and has no stow.
- NEXT, AMEND, LIMITS, DROP, TRACE, STATUS and SHOW are refused with `ERR NO_SHIP` if their ship
  isn't held.

### Where the proofs stop
- They begin after parsing and after a request is passed to its command, and end before the text of
  the reply.
- They take the store's word that its tables and indexes work, that changes take effect one at a
  time, that a refused one is discarded, and that what was saved is what's read back. Nothing checks
  at startup that the data in DATA is valid.
- They're about calls that return, so they don't rule out a panic.
- For a ship with no stow, they show that R6's blockers are respected, but not P9.

## What's checked at run time
The store also refuses a change that would give one crane or one ticket to active moves on two
ships, put a ticket in the history twice, turn the ticket counter back, or leave more than 32 ships.

## What's only tested
Everything else: framing, parsing, the text of replies, DONE's `position` and `later`, STATUS's
counts, AMEND's count of pending moves, TRACE's choice of a page, slow clients, and saving and
reloading.
- **Parsing:** src/protocol.tests tries every field at both ends of its range and past them, and
  each byte in every name.
- **P5:** src/traffic.tests compares random traffic with a plain model of the spec, both with small
  numbers and all over the ship with numbers up to their limits. It also plays each history with
  real boxes, none of which may be buried or floating, and sends what SHOW gives to the model
  as a new plan.
- **P6 and P7:** src/main.tests runs the whole server under races, crashes, power failures and a bad
  disk. It also compares it with the model across restarts, with four requests at a time, and with
  pauses of up to a month. test/run.stet takes the built server through the largest ship, with 50
  cranes and a kill, and checks every entry of its history. It also sends the largest AMEND and
  SHOW, and a LIMITS for that ship.
- **Old data:** src/main.tests starts the server on test/before_amend/, which the last release
  without SHOW and AMEND wrote.

## How it's built
- **talk.stet** handles a connection. It makes each command one change to the store, and replies
  once that's on disk. **protocol.stet** parses a line, and **replies.stet** and **refusal.stet**
  write the answer.
- **commands.stet** and **queries.stet** carry out the requests, on the tables in **state.stet**.
- **plans.stet**, **amendments.stet**, **moves.stet**, **stability.stet**, **ships.stet**,
  **history.stet** and **showing.stet** have the rules, as functions on plain values.
- **valid_state.stet**, **changes.stet**, **timeline.stet**, **work.stet** and **plan_rules.stet**
  have the terms that the claims use, and src/proofs/ has the lemmas. None of that runs.

On a four-core machine, the largest PLAN took 20 ms, the largest AMEND 27 ms and its SHOW 12 ms. A
NEXT or a DONE on that ship took about 0.1 ms, a TRACE of its full history 4 ms, and its DROP about
100 ms. With 32 such ships the server used 180 MB and restarted in about a second. They fit in a
memory limit of 256 MB, but not in 192.

The limits, the gap, the stow and the cancelled moves are saved with the plan, so NEXT and DONE
don't write them. Each AMEND or LIMITS writes the whole plan again, which for the largest ship takes
up to 4 MB of disk until the store compacts its log, about a minute after a burst of them. A LIMITS
on that ship takes about half as long as its PLAN.
