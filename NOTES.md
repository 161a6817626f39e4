# Notes

## Open questions
- **Should a stamp far in the future be refused?** SPEC.md takes any stamp past the floor. One from
  a crane with a wrong clock raises the floor of every later move on that ship, so honest stamps get
  `ERR EARLY` from then on. The only way out is to abort the active moves, drop the ship and plan it
  again. The server follows the spec, since it has no clock to judge a stamp by.
- **What if a change can't be saved?** SPEC.md has no reply for a full or failing disk. If nothing
  was saved, the reply is `ERR UNAVAILABLE`. If the server can't tell, it closes the connection with
  no reply, since an `ERR` promises that nothing changed.
- **What if memory or connections run out?** SPEC.md has no reply or limit for either. A request
  that runs out of memory has its connection reset, and a change that the store has no memory for
  gets `ERR UNAVAILABLE`. There's room for a little under half as many connections as the process
  may have open files, such as 448 for 1,024. Past that, a new one is closed with no reply, unless
  it can replace one that has sent nothing.
- **Should the server notice that its data has been cut short?** It won't start on a log that's
  missing or corrupt. But a log whose end was cut off, as by a bad copy, looks like one from a
  crash. The server then starts from the earlier state, and issues the lost tickets again. An empty
  DATA starts a new server, unless DATA_THERE=1 is set.
- **Should a connection that begins as HTTP, TLS or STUN get `ERR UNKNOWN_COMMAND`?** SPEC.md says
  so, but there is no login, and a web page could then post a `DROP` to the port. The listener's
  default is kept, which closes such a connection. That includes any whose first line has the form
  of an HTTP request, such as `STATUS v HTTP/1.1`. To follow the spec instead, add `http: true` to
  the options in src/talk.stet.
- **May the libraries use the clock and randomness?** SPEC.md says that the server uses neither. No
  rule does, but the listener uses the clock when it's overloaded or stopping, and the store uses
  both for its own files.
- **May the store read more variables than PORT and DATA?** It also looks at its own optional
  settings, such as DATA_THERE and BACKUP_SENT, and may read the folder that the latter names.

## Rules that must always hold
1. No crane is sent for a box, or to a slot, while an earlier move in its way is unfinished.
2. Two cranes on one ship never work closer together than the gap.
3. The ship stays within its limits, however the moves under way finish.
4. A crane is never kept waiting while a move in its range could go.
5. The history shows the work in the order it really happened, with the right moments at each step.
6. No move is held by two cranes, no crane holds two moves, and no ticket is issued twice.
7. What the server has acknowledged survives a crash, and a refused request changes nothing.

## Other rules
- A CR before the LF counts toward a line's 2,097,152 bytes.
- A client may pause for any length of time, in sending or in reading. While its unread replies fill
  the connection, the server reads no more of its requests, so a client that sends megabytes of them
  has to read as it goes.
- The server won't start without PORT. Without DATA, it uses the folder `data`.
