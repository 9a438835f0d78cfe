# Notes

## Open questions
- May the room stop answering a peer that it has closed? Pongs always go ahead of the closing frame,
  so one that pings faster than it reads would never get that frame, against rule 13. The room is
  taken to be allowed to, and stops after 1 MiB of pongs. That figure isn't the owner's.

## Rules that must always hold
1. Every message arrives once, whole, in order and as it was sent, however the bytes were cut up.
2. A ping between fragments never disturbs the message around it, and its reply carries the same
   bytes.
3. An oversized message is refused as soon as its declared lengths show it.
4. No message is delivered after a closing frame, a refusal or the daemon's own close.
5. Text that isn't valid UTF-8 is never delivered, and is refused at its first impossible byte.
6. Replies leave whole and in order, however little of them the socket takes at a time.
7. Nothing that a peer sends can crash or hang the daemon.
8. A peer that reads all the output gets every accepted message once, whole and in order, and
   nothing of one that was turned down, however sends, discards, pushes and drains are mixed. A
   discarded message counts as turned down from then on.
9. At most one closing frame leaves, and nothing follows it.
10. Accepting a message never takes the waiting bytes over the send limit.
11. A discard returns exactly how many messages it discarded.
12. No ping, pong or closing frame is ever discarded.
13. A peer that goes on reading gets its closing frame from the room.
14. A daemon that does as README.md says never uses freed memory.
15. Its messages never take more memory than README.md says.

## Other rules
- Frames are those of RFC 6455, from a client, with no extensions. So a frame that has no mask, or
  has a reserved bit or opcode, is refused.
- A length that isn't written in its shortest form is refused, as the RFC forbids it.
- A length counts as declared only once all of it has come.
- A pong that nobody asked for is ignored, and control frames don't count toward a message's size.
- A closing frame's reply has the same code and no reason. A message that it interrupts is dropped.
- A closing frame may have the codes 1000 to 1003, 1007 to 1014 and 3000 to 4999. The peer's may
  also have none. Its payload is judged once all of it has come.
- The daemon's frames have no mask, and the shortest length. A message is cut at the fragment size,
  even inside a character, and an empty one is one frame.
- A pong answers the latest ping if its last byte comes after that ping was accepted, even if the
  ping hasn't left yet, or the status is closing. A ping that's unanswered at the end stays so.
- A discard takes every message of which no byte has been drained. Once one byte has, all of that
  message's frames stay, even between two of its fragments, and it isn't counted.
- A long backlog doesn't make each ping or drain slower.
- A daemon that never sends, pings or closes is lent all its replies at once.
