# Notes

## Open questions
- **Should the output queue have a limit?** SPEC.md gives none, and every ping is owed its reply, so
  it has none. A peer that pings and never reads makes it grow, unless the daemon stops reading from
  that peer until the queue has drained.
- **Should the library write the daemon's own frames?** SPEC.md only speaks of replies, so it
  doesn't. A daemon that sends a closing frame of its own has to consume later output without
  sending it, or the peer's answer would be answered with a second one.
- **Should half a length be enough to refuse a message?** SPEC.md says "as soon as its declared
  lengths show it". A length counts as declared once all of it has come, though its first byte may
  already show that it's too long. That's at most 7 bytes later, and before any of the payload.

## Rules that must always hold
1. Every message arrives once, whole, in order and as it was sent, however the bytes were cut up.
2. A ping between fragments never disturbs the message around it, and its reply carries the same
   bytes.
3. An oversized message is refused as soon as its declared lengths show it.
4. No message is delivered after a closing frame, or after a refusal.
5. Text that isn't valid UTF-8 is never delivered, and is refused at its first impossible byte.
6. Replies leave whole and in order, however little of them the socket takes at a time.
7. Nothing that a peer sends can crash or hang the daemon.

## Other rules
- Frames are those of RFC 6455, from a client, with no extensions. So a frame that has no mask, or
  has a reserved bit or opcode, is refused.
- A length that isn't written in its shortest form is refused, as the RFC forbids it.
- A pong that nobody asked for is ignored, and control frames don't count toward a message's size.
- A closing frame's reply has the same code and no reason. A message that it interrupts is dropped.
- A closing frame may have the codes 1000 to 1003, 1007 to 1014 and 3000 to 4999, or none. Its
  payload is judged once all of it has come.
