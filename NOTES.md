# Notes

## Rules that must always hold
1. However a ship is amended, no crane is sent on a move while an earlier move in its way is active
   or pending. So none is sent for a box that is absent or buried, or to a slot that is filled or
   has nothing under it.
2. Two cranes on one ship never work closer together than the gap.
3. The ship stays within its limits, however the moves under way finish.
4. A crane is never kept waiting while a move in its range could go, unless the tickets or that
   ship's stamps have run out.
5. The history shows the work in the order it really happened, with the right moments at each step.
6. No move is held by two cranes, no crane holds two moves, and no ticket is issued twice.
7. What the server has acknowledged survives a crash, and a refused request changes nothing.
8. No AMEND or LIMITS alters an active move, a ticket, the history, the current moments or another
   ship. LIMITS alters no move at all.
9. SHOW tells the truth: its stow has the moments that STATUS gives, and its moves, played in order
   on that stow, pass R3.
10. A numbered move never changes, and a cancelled one is never dispatched.
11. NEXT and STATUS go by the ship's latest accepted limits and gap, also after a restart.
12. Every move that's dispatched has a stamp that DONE would accept.
13. README.md's figures for disk and memory hold, also after a restart.

## Other rules
- A CR before the LF counts toward a line's 2,097,152 bytes.
- A client may pause for any length of time, in sending or in reading. While its unread replies fill
  the connection, the server reads no more of its requests, so a client that sends megabytes of them
  has to read as it goes. But while memory is short, a client that stops reading a large reply, such
  as a large ship's SHOW, is cut off after 2 seconds.
- SHOW's reply may be 2 MB long, and its stow may have 50,000 boxes, which is more than PLAN takes.
