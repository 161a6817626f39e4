# Reviews

## 2027-01-06, at 0c9b556
One minor bug, in the use of disk. No reply broke SPEC.md.

### Bug: after a long burst of LIMITS, the log isn't compacted
- **Input.** On an empty DATA, PLAN 32 ships, each with 25,000 boxes, 25,000 loads, box names of 16
  characters and limits of 10^12. For 130 seconds, send
  `LIMITS s0 1000000000000 1000000000000 1000000000000 1`, and wait 0.2 seconds after each reply.
  That's about 570 requests. Then watch the size of DATA.
- **Right answer.** DATA goes back to about 58 MB. README.md says that the store compacts its log
  "about a minute after a burst of them", and after a burst of 10 seconds it does.
- **What it did.** In all three runs DATA stayed at 1.1 GB for as long as it was watched, which was
  up to six minutes. The last line on standard error was "started rewriting a log of 154 MB". A
  burst of 260 seconds left 3.1 GB, and a restart then took 14 seconds, where README.md gives about
  one for 32 such ships. A restart frees the space. With a NEXT and a DONE every 0.2 seconds after
  the burst, the rewrite did end, but DATA stayed at 523 MB, even after a restart.
- **Harm.** Nothing was lost, and it takes a planner that resends far more than it needs to. But an
  owner who sizes the disk by README.md could run out, and changes then get `ERR UNAVAILABLE`.

### For the owner to decide
Each was seen, and none breaks SPEC.md. The worst is first.
1. **Work goes on after a stricter LIMITS is refused** (the open question in NOTES.md). After
   `PLAN u 100 100 100 1 A:10:0:2:1 L:B:10:0:5:1`, `LIMITS u 10 100 100 1` gets `ERR UNSTABLE HEEL`,
   since heel is 20. NEXT then sends the load that takes heel to 70. Likewise, after a gap of 5 got
   `ERR NEAR`, a third crane was sent 2 bays from another. Should such a refusal hold back new work?
2. **A late resend undoes a newer request.** With maxheel set to 90 and then to 10, a resend of the
   first LIMITS gets `OK`, and a load that takes heel to 50 goes out. No request reads the limits
   back, so the planner can't see that. And `AMEND x 1 1 -`, resent after x was dropped and planned
   again with one move, cancels the new plan's move.
3. **One wrong stamp stops a ship** (R13). After `DONE 1 1000000000000`, moves are still dispatched,
   but none of them can be confirmed, and the stamp can't be corrected. Only DROP and PLAN mend it,
   and they lose the history.
4. **Damage to DATA can repeat a ticket.** With 40 bytes cut from the log after a kill, the server
   started, and gave ticket 2 to another crane and move (R19). After a clean stop it noticed the
   same cut and wouldn't start, which is better than R19 says. When DATA was moved away and a copy
   put in its place while the server ran, one or two more changes were acknowledged before
   `ERR UNAVAILABLE`. They were only in the moved folder, so a restart issued ticket 1 again.
5. **A large ship can run out of ways to change its plan.** Cancelled moves count toward the 25,000,
   so once they're all cancelled, AMEND still can't add one. And if more than 25,000 boxes are
   aboard, the stow that SHOW gives gets `ERR TOO_MANY` from PLAN.
6. **The history can show a breach of limits that were accepted before its DONE arrived** (R24).
   Maxtrim 5 was accepted with one move active, whose late confirmation then made an entry with trim
   20. TRACE doesn't say which limits applied.

### What was tried, on the built server
- 280,000 random requests of all ten kinds, with 200 kills or stops, against a new model of SPEC.md.
  They had tied stamps, limits at the exact edge, and names such as `-` and `quay`. All agreed.
- Odd integers, bytes and lists, lines on both sides of the size limit, half-sent lines, a web
  page's POST with a long path, the server's own replies as requests, a stalled reader, and more
  connections than there's room for.
- 20 cranes and a planner at once, through 12 kills or stops. A disk that refuses writes, two
  servers on one DATA, DATA through a link, and DATA cut short, removed or replaced.
- 40 of the largest PLANs at once, 200 LIMITS or SHOWs at once, and all 25,000 moves of one ship.
- Data from the release before SHOW and AMEND, and going back to that release after a LIMITS.

README.md's figures for a memory limit weren't tried.
