# Reviews

## 2027-01-06, at f61909e

### What was tried

All of it ran against the build from `stet release`. These found nothing:

- 5.7 million random calls on 57,000 connections, compared byte for byte with a new model. They mixed
  both pushes, sends, pings, closes, discards and drains in every status, with settings and sizes at
  their edges, bad frames, and payloads that look like frames.
- 26 million texts with bytes at UTF-8's edges, at 68 offsets, both sent and received.
- A frame of 4 GiB + 5 bytes with a ping, a close and a discard behind it; discarding 2,097,152 empty
  messages; 16 million one-byte fragments; and 400,000 discards behind a begun frame of 256 MiB.

The room over TCP, a heap for each assembler, and counting memory during calls found the following.

### Bugs, worst first

1. **The room cuts a slow peer off without its 1008, if that peer still talks.**
   - Input: examples/room.c with two peers on loopback TCP, with default buffers. A sends 100,000
     texts of 120 bytes, 500 at a time, and reads its echoes. B reads nothing until then, and then
     reads 2,000 lines a second, and sends a ping or a short text every 5 seconds.
   - Right answer: B reads what wasn't discarded, and then `88 02 03 f0`. README.md says that the
     room closes a full peer with 1008, and that it doesn't time out one that stalls. The ticket is
     there so that such a peer isn't cut off without a word.
   - What it did: B got 20,800 lines and then `ECONNRESET`, with no closing frame. Talking every
     second, it got 8,226. If it stays silent, it gets 35,128 lines and the 1008.

2. **The daemon's "own copy" of a message is freed when its sender's assembler is lost, and other
   peers are then sent damaged bytes.**
   - Input: A and B each have a heap, used in every call as README.md says, and A's is limited to
     1 MiB. Repeat: `push_until_message` gives A a binary message of 1,000 `6d` bytes, send that to A
     and then to B, drain only B, and drop the result. The 1,029th send to A stops with
     `OUT_OF_MEMORY`. Leave A alone, and send the message to B.
   - Right answer: B gets 1,000 `6d` bytes. README.md says that until `drop_Pushed` the message "is
     your own copy, which you can send to any peer", and names only the assembler as lost.
     wsassembler.h says that "no use of any assembler disturbs" its bytes. Only the general comment
     in wsassembler_rt.h says otherwise.
   - What it did: the send was accepted, and B's payload began with 16 zero bytes. Messages of 60,000
     and 200,000 bytes were damaged too. With 60 bytes, valgrind shows `send` reading freed memory.

3. **A backlog takes nearly five times the send limit, where README.md says to allow four.**
   - Input: default settings. Repeat 1,000 times: send 120-byte messages until one is `full`, and
     then consume 50,000 bytes.
   - Right answer: at most 16 MiB, so a daemon that gives the assembler 17 MiB never runs out.
   - What it did: it held 20,721,468 bytes during a call. With a heap limited to 17 MiB, the 166th
     `consume_output` stopped with `OUT_OF_MEMORY`, which loses the assembler.

### For the owner to decide

- **Is the discard enough on TCP?** The silent peer in bug 1 still read 35,128 lines, or 4.3 MB, to
  reach its closing frame, since the socket had already taken them. That's as many as the ticket
  complains of. On a Unix socket pair, which the tests use, it read 500.
- **Should the room close a peer that keeps up?** Five TCP peers read all the time, and four of them
  each send one message of 1 MiB, taking turns at 64 KiB. In 38 of 40 runs some peer didn't get all
  four. In the runs looked at, it was closed with 1008 before it was sent any message, and it could be
  the one that only listens. Three senders never caused that. It fits "closes any whose queue is
  full", but it lets a few peers put others out of the room.
- **Should a message that has begun to leave survive a discard?** This is NOTES.md's open question.
  With one byte of a 4 GiB message drained, all the rest still came before the closing frame.
- **Is a slow discard behind tiny fragments all right?** README.md names this. Behind a begun message
  of 1 MiB, a discard that returns 0 took 2.8 ms with one-byte fragments, 23 µs with 125-byte ones,
  and 0.6 µs with the default.

## 2027-01-07, at cd4db72

The code hasn't changed since the review above, so its bugs and questions stand, and aren't repeated.

### What was tried

This looked at the C boundary and the examples, against the build from `stet release` in a new clone.
These found nothing:

- Failing each allocation in turn, in random mixes of calls on a heap. All 25,850 stops were caught,
  and leaked nothing.
- A callback that sends to assemblers with other heaps or none, one of which runs out of memory;
  assemblers passed among four threads, also under ThreadSanitizer; and pushing an assembler its own
  output.
- 160,000 texts pushed and sent from buffers that begin or end at an unreadable page.
- test/api.c built with `-O0`, `-flto`, `-static`, hardening flags and the sanitizers.
- The room over TCP, with 400 peers that cut their frames at random and ping between fragments, of
  which 40 reset in mid-frame. The rest all heard the same 7,200 lines. A peer that was 6 MB behind
  and then closed, half-closed or sent a bad frame still got every line.
- A daemon that never discards ran as many instructions as before the ticket (5ac78b7), comparing
  two builds from `stet build`.

### Bugs, worst first

1. **An arriving message takes nearly three times the limit, where README.md says to allow twice.**
   This is minor. It was only seen on a heap that has the daemon's own allocator.
   - Input: a heap whose `allocate` and `release` serve a pool of 2.5 MiB, and a message limit of
     1 MiB. `push` one binary frame of 1,048,576 bytes, 1,000 bytes at a time. Send nothing.
   - Right answer: the message is delivered, since the pool is well over twice the limit.
   - What it did: the 1,025th push stopped with `OUT_OF_MEMORY`, which loses the assembler. With no
     bound on the pool, it held 3,075,136 bytes during a call. The peak depends on how the bytes are
     cut, which a peer can choose: it was 2,237,504 with pieces of 1,460, and 1,573,952 with 16,384.

### For the owner to decide

- **May a daemon send while it holds a lent stretch?** README.md says to consume "before you push,
  ping or discard", which reads as if a send were safe. Only wsassembler.h says that any change ends
  the loan. Send "Hello, world", take `output`, and send 200 more bytes: the stretch was then freed
  memory, and held 14 wrong bytes. A daemon whose writes finish later could give those to a peer.
- **Should a pong answer a ping that hasn't left?** NOTES.md says that it does. With no draining at
  all, 1,000 empty pings were each answered by an empty pong that the peer sent unasked, which the
  RFC allows as a heartbeat. So a peer that reads nothing looks alive, unless the daemon's pings have
  bytes that it can't guess. README.md doesn't say so.
- **Should a peer's pings be able to hold back its messages and its closing frame?** The daemon sent
  "Hi" and closed with 1008. The peer then pinged once before each drain, and each drain took the
  whole stretch. After a million rounds neither frame had begun to leave. That follows the rules of
  order, but a daemon that only times out peers that stall would never drop this one.
- **Should examples/chat.c escape what it prints?** The one text `hi\nclosed: 1000 bye` prints just
  what the text "hi" and a real close would. A closing reason can forge a `text:` line in the same
  way. It's the file that daemons start from.
- **Do the examples linger long enough after a refusal?** A TCP peer that wrote a 3 MiB message at
  500 KB a second got `EPIPE` after 2 seconds from chat.c, and 3 from the room. It could still read
  the 1009, but a client that gives up at a failed write wouldn't learn why.
