# Notes

## Open questions
None.

## Rules that must always hold
1. No crane is sent for a box, or to a slot, while an earlier move in its way is unfinished.
2. Two cranes on one ship never work closer together than the gap.
3. The ship stays within its limits, however the moves under way finish.
4. A crane is never kept waiting while a move in its range could go.
5. The history shows the work in the order it really happened, with the right moments at each step.
6. No move is held by two cranes, no crane holds two moves, and no ticket is issued twice.
7. What the server has acknowledged survives a crash, and a refused request changes nothing.

## Other rules
- A CR before the LF counts toward a line's 2,097,152 bytes.
- A client may pause for any length of time, in sending or in reading. While its unread replies fill
  the connection, the server reads no more of its requests, so a client that sends megabytes of them
  has to read as it goes.
- The server won't start without PORT. Without DATA, it uses the folder `data`.
