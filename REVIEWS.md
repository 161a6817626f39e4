# Reviews

## 2027-01-06, second review, at 2a7c914
One minor bug, under a memory limit. No reply was wrong, and nothing acknowledged was lost. The code
is as the first review found it, so that review's bug and six cases are still open.

### Bug: after a restart, 32 of the largest ships no longer fit in 256 MB
- **Input.** Start on an empty DATA with `STET_MEMORY=256M`. PLAN ships s0 to s31, each with 25,000
  boxes, 25,000 loads, box names of 16 characters, weights of 100,000, limits of 10^12 and a gap
  of 1. Stop with SIGTERM, and start again with the same limit. Send
  `LIMITS s2 1000000000000 1000000000000 1000000000000 2` and `AMEND s2 25000 - -`. Then have one
  crane work through the ships with NEXT and DONE.
- **Right answer.** `OK`, `OK 25000 25000`, and a reply to every NEXT and DONE. README.md says that
  32 such ships "fit in a memory limit of 256 MB". Without the restart they do: those two requests
  get those replies, and 200,000 moves go through with no failure.
- **What it did.** The LIMITS and the AMEND had their connections reset, with no reply, on every
  try. Waiting, restarting again and dropping one ship didn't help. In all five runs a NEXT or a
  DONE was reset too, the first after 17,000 to 95,000 moves, and 21 times in a run of 150,000. SHOW
  was sometimes reset, and DROP once. Standard error had the lines "task stopped: Memory" and
  "compaction failed".
- **Harm.** An owner who sets the limit by README.md gets a server that works until its first
  restart. Then cranes still get moves, but the planner can't change a ship's limits or plan.
  SPEC.md allows a close when a request runs out of memory, so it's README.md's figure that fails,
  and it takes a server full of the largest ships. With 384 MB, all 800,000 moves went through, and
  LIMITS, AMEND and SHOW worked after further restarts.

### What was tried, on the built server
This looked where the first review didn't.
- Memory limits of 192, 256 and 384 MB, and none, with restarts. At 192 MB the 27th ship didn't fit,
  which agrees with README.md. With no limit and all 800,000 moves done, the server peaked at 195 MB
  and restarted in under a second.
- Floods of costly requests on one connection: TRACE of a full history, the largest SHOW, STATUS of
  a large STUCK ship, NEXT with 50 active moves and only unstable candidates, repeated DONEs, empty
  AMENDs and a million empty lines. All were answered, and other callers waited 30 ms at most.
- Ships whose names begin alike, such as `a`, `a-` and `a0`, with the same stamps, each dropped and
  planned again across a kill. No history was mixed up, and the old tickets were stale.
- Disk syncs that fail, are interrupted or take 15 seconds. A change in doubt got no reply, work went
  on, and STATUS matched the acknowledged moves, both then and after a kill.
- Six signals in the middle of a long pipeline, clients that close their sending side and read late,
  one that leaves without reading, each byte at the start of a connection, and a standard error
  that's full or unread.
- 25 copies of DATA taken while cranes and a planner worked. Each started, with every move that was
  confirmed before the copy began.

Not tried: a container's own memory limit, a real power failure, and running for more than minutes.

## 2027-01-06, at 0c9b556
One minor bug, in the use of disk. No reply broke SPEC.md.

### Bug: after a long burst of LIMITS, the log isn't compacted
- **Input.** On an empty DATA, PLAN 32 ships, each with 25,000 boxes, 25,000 loads, box names of 16
  characters and limits of 10^12. For 130 seconds, send
  `LIMITS s0 1000000000000 1000000000000 1000000000000 1`, and wait 0.2 seconds after each reply.
  That's about 570 requests. Then watch the size of DATA.
- **Right answer.** DATA goes back to about 58 MB. README.md says that the store compacts its log
  "about a minute after a burst of them", and after a burst of 10 seconds it does.
- **What it did.** In all three runs DATA stayed at 1.1 GB for as long as it was watched, which was
  up to six minutes. The last line on standard error was "started rewriting a log of 154 MB". A
  burst of 260 seconds left 3.1 GB, and a restart then took 14 seconds, where README.md gives about
  one for 32 such ships. A restart frees the space. With a NEXT and a DONE every 0.2 seconds after
  the burst, the rewrite did end, but DATA stayed at 523 MB, even after a restart.
- **Harm.** Nothing was lost, and it takes a planner that resends far more than it needs to. But an
  owner who sizes the disk by README.md could run out, and changes then get `ERR UNAVAILABLE`.

### For the owner to decide
Each was seen, and none breaks SPEC.md. The worst is first.
1. **Work goes on after a stricter LIMITS is refused** (the open question in NOTES.md). After
   `PLAN u 100 100 100 1 A:10:0:2:1 L:B:10:0:5:1`, `LIMITS u 10 100 100 1` gets `ERR UNSTABLE HEEL`,
   since heel is 20. NEXT then sends the load that takes heel to 70. Likewise, after a gap of 5 got
   `ERR NEAR`, a third crane was sent 2 bays from another. Should such a refusal hold back new work?
2. **A late resend undoes a newer request.** With maxheel set to 90 and then to 10, a resend of the
   first LIMITS gets `OK`, and a load that takes heel to 50 goes out. No request reads the limits
   back, so the planner can't see that. And `AMEND x 1 1 -`, resent after x was dropped and planned
   again with one move, cancels the new plan's move.
3. **One wrong stamp stops a ship** (R13). After `DONE 1 1000000000000`, moves are still dispatched,
   but none of them can be confirmed, and the stamp can't be corrected. Only DROP and PLAN mend it,
   and they lose the history.
4. **Damage to DATA can repeat a ticket.** With 40 bytes cut from the log after a kill, the server
   started, and gave ticket 2 to another crane and move (R19). After a clean stop it noticed the
   same cut and wouldn't start, which is better than R19 says. When DATA was moved away and a copy
   put in its place while the server ran, one or two more changes were acknowledged before
   `ERR UNAVAILABLE`. They were only in the moved folder, so a restart issued ticket 1 again.
5. **A large ship can run out of ways to change its plan.** Cancelled moves count toward the 25,000,
   so once they're all cancelled, AMEND still can't add one. And if more than 25,000 boxes are
   aboard, the stow that SHOW gives gets `ERR TOO_MANY` from PLAN.
6. **The history can show a breach of limits that were accepted before its DONE arrived** (R24).
   Maxtrim 5 was accepted with one move active, whose late confirmation then made an entry with trim
   20. TRACE doesn't say which limits applied.

### What was tried, on the built server
- 280,000 random requests of all ten kinds, with 200 kills or stops, against a new model of SPEC.md.
  They had tied stamps, limits at the exact edge, and names such as `-` and `quay`. All agreed.
- Odd integers, bytes and lists, lines on both sides of the size limit, half-sent lines, a web
  page's POST with a long path, the server's own replies as requests, a stalled reader, and more
  connections than there's room for.
- 20 cranes and a planner at once, through 12 kills or stops. A disk that refuses writes, two
  servers on one DATA, DATA through a link, and DATA cut short, removed or replaced.
- 40 of the largest PLANs at once, 200 LIMITS or SHOWs at once, and all 25,000 moves of one ship.
- Data from the release before SHOW and AMEND, and going back to that release after a LIMITS.

README.md's figures for a memory limit weren't tried.
