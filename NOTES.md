# Notes

## Rules that must always hold
1. Every message arrives once, whole, in order and as it was sent, however the bytes were cut up, and
   whatever pings come between its fragments.
2. An oversized message is refused as soon as its declared lengths show it. A length counts as
   declared once all of it has come.
3. Text that isn't valid UTF-8 is never delivered, and is refused at its first impossible byte.
4. No message is delivered after a closing frame, a refusal or the daemon's own close.
5. Nothing that a peer sends can crash or hang the daemon.
6. A ping's reply carries the same bytes. Replies leave whole and in order, however little of them the
   socket takes at a time, and no ping, pong or closing frame is ever discarded.
7. A peer that reads all the output gets every accepted message once, whole and in order, and nothing
   of one that was turned down or discarded, however sends, discards, pushes and drains are mixed. A
   discard returns exactly how many messages it took.
8. Accepting a message never takes the waiting bytes over the send limit.
9. At most one closing frame leaves, and nothing follows it.
10. A peer that goes on reading gets its closing frame from the room. Pongs go ahead of that frame, so
    the room stops answering a peer that it has closed, after 1 MiB of pongs.
11. A daemon that does as README.md says never uses freed memory, and its messages never take more
    memory than README.md says.

## Other rules
- No extension is supported, so a frame with a reserved bit or opcode is refused. So is one that has no
  mask, or whose length isn't written in its shortest form.
- Control frames don't count toward a message's size.
- A closing frame may have the codes 1000 to 1003, 1007 to 1014 and 3000 to 4999. The peer's may also
  have none. Its payload is judged once all of it has come.
- A closing frame's reply has no reason. A message that the frame interrupts is dropped.
- The daemon's message may be cut inside a character, and an empty one is one frame.
- A pong answers the latest ping if its last byte comes after that ping was accepted, even if the
  status is closing. A pong that nobody asked for is ignored, and a ping that's unanswered at the end
  stays so.
- A long backlog doesn't make each ping or drain slower.
