# Reviews

## 2027-01-06, at f61909e

### What was tried

All of it ran against the build from `stet release`. These found nothing:

- 5.7 million random calls on 57,000 connections, compared byte for byte with a new model. They mixed
  both pushes, sends, pings, closes, discards and drains in every status, with settings and sizes at
  their edges, bad frames, and payloads that look like frames.
- 26 million texts with bytes at UTF-8's edges, at 68 offsets, both sent and received.
- A frame of 4 GiB + 5 bytes with a ping, a close and a discard behind it; discarding 2,097,152 empty
  messages; 16 million one-byte fragments; and 400,000 discards behind a begun frame of 256 MiB.

The room over TCP, a heap for each assembler, and counting memory during calls found the following.

### Bugs, worst first

1. **The room cuts a slow peer off without its 1008, if that peer still talks.**
   - Input: examples/room.c with two peers on loopback TCP, with default buffers. A sends 100,000
     texts of 120 bytes, 500 at a time, and reads its echoes. B reads nothing until then, and then
     reads 2,000 lines a second, and sends a ping or a short text every 5 seconds.
   - Right answer: B reads what wasn't discarded, and then `88 02 03 f0`. README.md says that the
     room closes a full peer with 1008, and that it doesn't time out one that stalls. The ticket is
     there so that such a peer isn't cut off without a word.
   - What it did: B got 20,800 lines and then `ECONNRESET`, with no closing frame. Talking every
     second, it got 8,226. If it stays silent, it gets 35,128 lines and the 1008.

2. **The daemon's "own copy" of a message is freed when its sender's assembler is lost, and other
   peers are then sent damaged bytes.**
   - Input: A and B each have a heap, used in every call as README.md says, and A's is limited to
     1 MiB. Repeat: `push_until_message` gives A a binary message of 1,000 `6d` bytes, send that to A
     and then to B, drain only B, and drop the result. The 1,029th send to A stops with
     `OUT_OF_MEMORY`. Leave A alone, and send the message to B.
   - Right answer: B gets 1,000 `6d` bytes. README.md says that until `drop_Pushed` the message "is
     your own copy, which you can send to any peer", and names only the assembler as lost.
     wsassembler.h says that "no use of any assembler disturbs" its bytes. Only the general comment
     in wsassembler_rt.h says otherwise.
   - What it did: the send was accepted, and B's payload began with 16 zero bytes. Messages of 60,000
     and 200,000 bytes were damaged too. With 60 bytes, valgrind shows `send` reading freed memory.

3. **A backlog takes nearly five times the send limit, where README.md says to allow four.**
   - Input: default settings. Repeat 1,000 times: send 120-byte messages until one is `full`, and
     then consume 50,000 bytes.
   - Right answer: at most 16 MiB, so a daemon that gives the assembler 17 MiB never runs out.
   - What it did: it held 20,721,468 bytes during a call. With a heap limited to 17 MiB, the 166th
     `consume_output` stopped with `OUT_OF_MEMORY`, which loses the assembler.

### For the owner to decide

- **Is the discard enough on TCP?** The silent peer in bug 1 still read 35,128 lines, or 4.3 MB, to
  reach its closing frame, since the socket had already taken them. That's as many as the ticket
  complains of. On a Unix socket pair, which the tests use, it read 500.
- **Should the room close a peer that keeps up?** Five TCP peers read all the time, and four of them
  each send one message of 1 MiB, taking turns at 64 KiB. In 38 of 40 runs some peer didn't get all
  four. In the runs looked at, it was closed with 1008 before it was sent any message, and it could be
  the one that only listens. Three senders never caused that. It fits "closes any whose queue is
  full", but it lets a few peers put others out of the room.
- **Should a message that has begun to leave survive a discard?** This is NOTES.md's open question.
  With one byte of a 4 GiB message drained, all the rest still came before the closing frame.
- **Is a slow discard behind tiny fragments all right?** README.md names this. Behind a begun message
  of 1 MiB, a discard that returns 0 took 2.8 ms with one-byte fragments, 23 µs with 125-byte ones,
  and 0.6 µs with the default.
