# Crane move dependency server

This server tells the cranes on a quay which container to move next, as they load and unload ships.
A planner sends it a ship and a numbered list of moves, and each crane asks for a move whenever it's
free. The server holds a move back while another container is in its way, while another crane is
working too close, or if the move could make the ship unstable. It also keeps a history of the
finished moves, in the order that they really happened.

## The words it uses
- A **box** is a container. Its place on a ship is a **slot**, written `bay:row:tier`. Bays are
  counted along the ship from its middle, rows across it from its centre line, and tiers upward
  from 1. The slots with one bay and row make a **stack**.
- A ship's **stow** is the list of boxes aboard, each with its weight and slot.
- A **move** discharges a box to the quay, loads one from the quay, or shifts one to another stack.
  It's **pending** until a crane is given it, then **active**, and then **done**.
- A ship's three **moments** measure its balance. **Heel** is the sum of each box's weight times its
  row, **trim** is the same with its bay, and **height** is the same with its tier. The planner
  gives each a **limit**, which for heel and trim applies in both directions.
- The **gap** is the least distance, in bays, between two active moves on one ship.
- To **dispatch** a move is to give it to a crane, which also gets a **ticket**, the number that it
  uses to report on that move.
- A **stamp** is the time at which a move finished, on a clock that the cranes share. A move's
  **floor** is the ship's greatest stamp when the crane got it, and its own stamp has to be greater.

## Trying it
Build the server, and start it with an empty folder for its data:

    stet build
    PORT=7000 DATA=$(mktemp -d) tmp/main

Each request is one line of text, and gets one line back. Paste this into bash in a second terminal:

    exec 3<>/dev/tcp/127.0.0.1/7000
    ask() { echo "$*" >&3; read -r reply <&3; echo "$reply"; }
    ask PLAN v 30 1000 1000 2 A:20:0:1:1,B:10:0:1:2,C:20:4:-1:1 D:B,D:A,D:C,L:E:30:8:1:1
    ask NEXT v q1 -50 50
    ask NEXT v q2 0 0
    ask NEXT v q2 0 8
    ask NEXT v q3 8 8
    ask DONE 2 200
    ask DONE 1 100
    ask TRACE v 1 10
    ask NEXT v q1 -50 50

The first request plans a ship named v. Its limits are 30 for heel and 1000 for trim and height, and
its gap is 2. Its stow has three boxes, each written as a name, a weight and a slot: B lies on A in
bay 0, and C is in bay 4. Its four moves discharge B, A and C, and load a box E into bay 8. Each
NEXT then names a crane, and the first and last bay that it can reach. The replies are:

    OK 4 10 80 60
    MOVE 1 1 B 10 0:1:2 quay 0
    WAIT 2 BLOCKED 1
    MOVE 2 3 C 20 4:-1:1 quay 0
    WAIT 4 UNSTABLE HEEL
    OK 1 0 30 0 40
    OK 1 1 20 0 20
    TRACE 2 1:100:0:80:40,3:200:20:0:20
    MOVE 3 2 A 20 0:1:1 quay 200

1. The plan is accepted. It has 4 moves, and the ship starts with heel 10, trim 80 and height 60.
2. Crane q1 gets ticket 1 for move 1. It's to take box B, which weighs 10 kg, from slot 0:1:2 to the
   quay. The floor is 0, since no move is done yet.
3. Crane q2 asks for bay 0 alone, and is told to wait. Move 2 is blocked by move 1, because B still
   lies on A.
4. It asks again for bays 0 to 8, and gets ticket 2 for move 3. Lifting C takes heel to 30, which is
   just within the limit.
5. Crane q3 has to wait too. If move 4 loaded E now, heel could reach 60.
6. Crane q2 reports that ticket 2 was done at time 200. That move is number 1 in the history, with 0
   moves after it, and the ship now has heel 30, trim 0 and height 40.
7. Crane q1 reports late that ticket 1 was done at time 100. So its move becomes number 1 in the
   history, with 1 move after it. The ship now has heel 20, trim 0 and height 20.
8. TRACE reads up to 10 entries of the history, starting at the first. There are 2, and each has a
   move, its stamp, and the three moments just after it.
9. B is gone, so move 2 can now go, and crane q1 gets it under ticket 3. Its floor is 200.

A crane can also be told that a move is `NEAR` another crane's, or that it's `IDLE` because no move
is pending in its bays. It asks again later. A request that's refused gets a line that begins with
`ERR`, and changes nothing. There are six more requests, and SPEC.md describes all ten in full:
- **ABORT** gives a move back, when its box is again where it began.
- **STATUS** says whether a ship is COMPLETE, WORKING, READY for a crane, or STUCK because none of
  its pending moves can go.
- **SHOW** lists a ship's present stow and its remaining moves.
- **AMEND** cancels pending moves and adds new ones, even while cranes work. It has to give `last`,
  the ship's greatest move number, so that a resend can't add the moves twice.
- **LIMITS** changes a ship's limits and gap, unless the ship or its active moves already break the
  new ones.
- **DROP** deletes a ship, with its moves and its history.

## Running it for real
The server listens on 127.0.0.1 at the port in PORT, and won't start without one. It has no login.
It keeps its state in the folder that DATA names, or else in `data`, and saves each change there
before it replies.

**Don't move or replace DATA while the server runs.** It may go on to acknowledge a change or two
that are saved only in the folder that you moved. A restart then loses those, and can issue their
tickets again. Stop the server first.

### Memory
<!-- test/driver.stet reads the figure from the next sentence, and runs every script under it. Keep
the words around both numbers, and don't use those words elsewhere in this file. -->
**A memory limit of 384 MB is enough** (`STET_MEMORY=384M`) for 32 of the largest ships, through all
800,000 moves and any restarts. They take about 220 MB, and the server keeps a quarter of its limit
in reserve. The figure leaves room for the cranes and a few large requests at a time. Dozens of the
largest at once may need more, and one that runs out of memory has its connection closed.

### Disk
**Allow 2 GB for DATA.** The most that 32 ships can hold takes about 100 MB, but each change is
added to a log, and a PLAN, AMEND or LIMITS of the largest ship adds 2 MB. The server rewrites the
log once it passes 140 MB, and goes on answering meanwhile.
- While cranes work, however fast, DATA stays under 300 MB.
- In a burst of the largest requests from one or two planners, however long, it stays under 500 MB.
  From 900 connections at once, it reached 1 GB.
- Within 30 seconds of a burst's end it's under 300 MB again, with no restart or further request.

## What a planner has to know
**A wrong stamp can't be corrected.** DONE takes any stamp past its floor, and every move that's
dispatched on that ship afterwards needs a greater one. After a stamp of 10^12 there is none, so a
NEXT that would dispatch gets `ERR FULL`, and STATUS says STUCK in place of READY. To recover:
1. Stop the ship's cranes, and confirm or abort their active moves.
2. Read the ship with SHOW, and save its history with TRACE if you need it, since DROP deletes it.
3. DROP it, and PLAN it again with SHOW's stow and moves, leaving off each `number:PENDING:`. The
   moves are numbered from 1 again, and the floor is 0.

The limits and gap have to come from your own records. PLAN takes at most 25,000 boxes, so enter any
more as the first loads, and confirm those yourself.

**A refused LIMITS holds back no work.** After `ERR NEAR` or `ERR UNSTABLE`, the cranes go on under
the old limits and gap until new ones are accepted, so they may take the ship further from the
values that you asked for. If that's unsafe, stop the cranes yourself, and send LIMITS again once
the ship and its active moves keep the new values.

**A late resend can undo newer work.** A request doesn't show its age, so requests apply in the
order that they arrive. If you set the limit for heel to 90, then to 10, and resend the first
LIMITS, it's 90 again. An AMEND that's resent after its ship was dropped and planned again can
cancel the new plan's moves. A resend is safe in these cases:
- **STATUS, SHOW, TRACE, DONE and ABORT:** always, since a ticket is never reused.
- **NEXT:** until the crane confirms or aborts the move that it got. After that it takes a new move.
- **LIMITS:** until anyone sends that ship another LIMITS, or drops it.
- **AMEND and PLAN:** until the ship is dropped. If the first was accepted, the resend changes
  nothing.
- **DROP:** until the name is planned again.

So have one planner for each ship, and get a reply to each change, resending it if need be, before
you send the next. A request that you gave up on may still arrive, so wait on its connection for as
long as that's open. A new name for each new plan keeps old requests away from it.

**An AMEND that only cancels leaves `last` as it was.** So if you resend it you get
`ERR NOT_PENDING`, and another planner's AMEND gets no `ERR CONFLICT` because of it.

## What's proved
Stet's compiler proves the rules below for every input, where a test tries only some. What the
proofs leave out is under "Where the proofs stop". A move's **blockers** are the earlier moves, not
cancelled, that share a stack or its box. A move is **safe** if the ship stays within its limits
whether that move and each active one is not begun, has lifted its box or has set it down. To
**play** a plan is to make its moves in order, on a copy of the stow.

These hold on a new server, and after every change that the program can make, including any command
that's added later:
- **Stability.** A ship's moments are those of its starting stow with the done moves applied. They
  stay within its present limits, whether each active move is not begun, lifted or set down.
- **Room to work.** No two active moves on a ship are closer than its present gap. No active move is
  done or cancelled, or has an unfinished blocker.
- **Real boxes.** However a ship was amended, its plan can be played from its starting stow. No
  crane holds a move whose box is absent or buried, or whose target is filled or in mid-air.
- **Cranes and tickets.** No crane holds two moves, and no move is held twice. Tickets start at 1,
  and each dispatch gets a new one. There are at most 32 ships.
- **Moves can be confirmed.** No move is dispatched unless there's a stamp that DONE would accept
  for it.
- **The history** has each done move once and no others, and puts every move after its blockers. A
  move gets there only from being active, with a stamp past its floor. The floor is the ship's
  greatest stamp when the move was dispatched.
- **Nothing is rewritten.** A numbered move, and a done move's stamp and ticket, stay as they are
  until their ship is dropped. A plan changes only by gaining moves, having pending ones cancelled
  or getting new limits and gap. A cancelled move stays cancelled.

These hold of each request:
- **PLAN** is accepted exactly if its name is free, there's room, its stow and moves are possible,
  and it starts within its limits. Otherwise it names the first fault. The ship gets the stow,
  limits and gap that were sent, and each move gets the box, weight, source and target that playing
  the list gives.
- **NEXT** gives a free crane the lowest-numbered pending move in its range that has no unfinished
  blocker, is no closer than the gap to an active move, and is safe. It gives `ERR FULL` in that
  move's place exactly if the tickets or the ship's stamps have run out. If there's no such move, it
  changes nothing. The crane is then idle if no move is pending in its range, and otherwise is told
  the first of those three conditions that the lowest-numbered one fails. A crane that holds a move
  gets that one again, or is refused as busy if it asks about another ship.
- **DONE** finishes the active move that has its ticket exactly if the stamp is past the floor, and
  reports the moments that the ship then has. It touches no other move or ship. A repeat changes
  nothing, and is refused exactly if its stamp is different. A ticket that was aborted, was dropped
  with its ship or was never issued is refused.
- **ABORT** makes the active move that has its ticket pending again, and touches no other move or
  ship. It refuses a ticket that's done or was never issued, and changes nothing for any other.
- **AMEND** is accepted exactly if `last` is right, the moves to cancel are pending, and the amended
  plan can be played with no kept move changed. Otherwise it names the first fault. It cancels just
  the moves that it lists, and adds the ones that it sent, numbered from `last` + 1. It alters no
  active move, ticket, history, moment or other ship.
- **LIMITS** is accepted exactly if the ship and its active moves already keep the new values, so
  the values that it has are always accepted. Otherwise it names the first fault. It changes the
  three limits and the gap, and nothing else. NEXT and STATUS go by them until the next accepted
  LIMITS. That they survive a restart is only tested.
- **DROP** removes all of one ship, exactly if it has no active move.
- **TRACE** works out the done moves by stamp and then move number, each with the right moments. The
  last has the ship's current moments.
- **Past limits.** Each history entry is within the limits that the ship had when it first accepted
  a DONE with that stamp or a later one. So an entry may be outside newer limits, even if its own
  DONE arrived after they were set.
- **STATUS** says COMPLETE exactly if every move is done or cancelled, WORKING exactly if one is
  active, and READY exactly if none is active, one could go and the ship's stamps haven't run out.
  Otherwise it says STUCK. The rest of its reply is only tested.
- **SHOW** has just the boxes that are aboard, by bay, row and tier, and they add up to the ship's
  current moments. It has just the active and pending moves, by rising number and each with its
  state. They can be played on that stow, with the same weights, sources and targets. It's never
  refused for a ship that this release planned.
- A request other than PLAN that names a ship that isn't held gets `ERR NO_SHIP`.

### Where the proofs stop
- **Requests and replies.** Reading a request, passing it to the right command and writing the reply
  are only tested. That includes putting the right box, weight and slots in a MOVE reply.
- **Saving.** The proofs trust the store to keep its tables and indexes right, to make one change at
  a time, to discard a refused one, and to read back what it saved. Nothing checks at startup that
  the data keeps the rules above. So an old or cut-off copy of DATA can lose work and repeat
  tickets.
- **Other failures.** The proofs don't rule out a panic, and a request that they accept is still
  refused if it can't be saved.
- **Finishing.** A plan that's accepted may still get STUCK.
- **Older releases.** Ships that they planned have the exceptions under "Data from older releases".

## What's checked at run time
The store also refuses a change that would give one crane or one ticket to active moves on two
ships, put a ticket in the history twice, turn the ticket counter back, or leave more than 32 ships.

## What's only tested
Everything else is only tested. That includes splitting a connection into lines, parsing them,
writing replies, serving slow clients, and saving and reloading. It also includes the place in the
history that DONE reports, the counts, moments and active moves in STATUS's reply, AMEND's count of
pending moves, and TRACE's choice of a page.
- **Parsing.** src/protocol.tests tries every field at both ends of its range and past them, and
  each byte in every name.
- **Replies.** src/commands.tests has worked examples of each request. src/traffic.tests compares
  the replies to random requests with a plain model of SPEC.md, both with small numbers and all over
  the ship with numbers up to their limits. It also plays each history with real boxes, none of
  which may be buried or floating, and sends what SHOW gives to the model as a new plan.
- **Many clients, and crashes.** The tests in src/scenes/ run the whole server under races, crashes,
  power failures and a bad disk, and check that no move or ticket is given twice and that nothing
  acknowledged is lost. They also compare it with the model across restarts, with four requests at a
  time, and with pauses of up to a month.
- **The largest ship.** test/run.stet takes the built server through it, with 50 cranes and a kill,
  and checks every entry of its history. It also sends the largest AMEND and SHOW, and a LIMITS.
- **Disk.** test/disk.stet watches DATA through bursts of LIMITS, AMEND and PLAN,
  slow/long_burst.stet after one of 130 seconds, and slow/all_moves.stet through 800,000 moves.
  src/scenes/ has requests, crashes and a bad disk in the middle of a rewrite.
- **Memory.** Every script runs the server under the limit that this file gives. test/memory.stet
  sends 32 of the largest ships every large request before and after a restart, and
  slow/all_moves.stet does that four times on the way through their moves.
- **Old data.** src/scenes/old_data.tests starts the server on what two earlier releases wrote.

To check all of this, run `stet prove --thorough` and `stet test --thorough --scripts`. Those leave
out the scripts in slow/, which take minutes, so run them with `PORT=7000 slow/run slow/*.stet`.

## How it's built
- **talk.stet** handles a connection. It makes each command one change to the store, and replies
  once that's on disk. **protocol.stet** parses a line, and **replies.stet** and **refusal.stet**
  write the answer.
- **commands.stet** and **queries.stet** carry out the requests, on the tables in **state.stet**.
  **disk_space.stet** has the store rewrite its log.
- **plans.stet**, **amendments.stet**, **moves.stet**, **stability.stet**, **ships.stet**,
  **choosing.stet**, **ship_updates.stet**, **history.stet** and **showing.stet** have the rules, as
  functions on plain values.
- **plan_rules.stet**, **ship_rules.stet**, **timeline.stet**, **work.stet**, **changes.stet** and
  **valid_state.stet** have the terms that the claims use, and src/proofs/ has the lemmas. None of
  that runs.

On a four-core machine, the largest PLAN took 20 ms, the largest AMEND 27 ms and its SHOW 12 ms. A
NEXT or a DONE on that ship took about 0.1 ms, a TRACE of its full history 4 ms, and its DROP about
100 ms. With 32 such ships the server restarted in a second or two.

The limits, the gap, the stow and the cancelled moves are saved with the plan, so NEXT and DONE
don't write them. Each AMEND or LIMITS writes the whole plan again, so a LIMITS on the largest ship
takes about half as long as its PLAN. Rewriting the log of 32 such ships takes a second or two.

## Data from older releases
This matters only if your DATA was written by an earlier release. The server opens all such data.
- **A ship that was planned before there was SHOW or AMEND** had no stow saved. Those two requests
  are proved to give it `ERR NO_STOW`, so to plan it again you need your own records. It otherwise
  works as any other ship does. Its moves are proved to wait for their blockers, but "Real boxes"
  isn't proved for it.
- **Going back.** A release from before SHOW and AMEND won't start on the data once this one has
  planned a ship, so take a copy first if you may need to go back.
- **A move that was dispatched with a floor of 10^12** can only be aborted. If its box did move,
  correct the ship's new plan for that.
