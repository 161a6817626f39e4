# Notes

## Open questions
- **Should a stamp far in the future be refused?** SPEC.md takes any stamp past the floor. One from
  a crane with a wrong clock raises the floor of every later move on that ship, so honest stamps get
  `ERR EARLY` from then on. The only way out is to abort the active moves, drop the ship and plan it
  again. The server follows the spec, since it has no clock to judge a stamp by.
- **What if a change can't be saved?** SPEC.md has no reply for a full or failing disk, or for
  running short of memory. If nothing was saved, the reply is `ERR UNAVAILABLE`. If the server can't
  tell, it closes the connection with no reply, since an `ERR` promises that nothing changed.
- **Should a connection that begins as HTTP, TLS or STUN get `ERR UNKNOWN_COMMAND`?** SPEC.md says
  so, but there is no login, and a web page could then post a `DROP` to the port. The listener's
  default is kept, which closes such a connection.
- **May the libraries use the clock and randomness?** SPEC.md says that the server uses neither. No
  rule does, but the listener uses the clock when it's overloaded or stopping, and the store uses both
  for its own files.
- **May the store read more variables than PORT and DATA?** It also looks at its own optional
  settings, such as DATA_THERE and BACKUP_SENT, and may read the folder that the latter names.

## Rules that must always hold
1. No crane is sent for a box, or to a slot, while an earlier move in its way is unfinished.
2. Two cranes on one ship never work closer together than the gap.
3. The ship stays within its limits, however the moves under way finish.
4. A crane is never kept waiting while a move in its range could go.
5. The history shows the work in the order it really happened, with the right moments at each step.
6. No move is held by two cranes, no crane holds two moves, and no ticket is issued twice.
7. What the server has acknowledged survives a crash, and a refused request changes nothing.

## Other rules
- A CR before the LF counts toward a line's 2,097,152 bytes.
- A client may pause for any length of time, in sending or in reading. While its unread replies fill
  the connection, the server reads no more of its requests, so a client that sends megabytes of them
  has to read as it goes.
- The server won't start without PORT. Without DATA, it uses the folder `data`.
