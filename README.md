# wsassembler

This is a library for a chat daemon, or any other WebSocket server, that's written in C. The daemon
keeps its own sockets and does the opening handshake, and then gives the library the bytes that a
client sends. The library turns those masked, fragmented frames (RFC 6455) into whole messages, checks
that text is valid UTF-8, and answers pings and closing frames. Those replies wait in an output queue,
with the daemon's own messages, pings and close, until the daemon writes them to the socket.

It's written in Stet, and its main promises are [proved](#whats-proved), such as that messages arrive
and leave whole and in order. The proofs [have their bounds](#where-the-proofs-stop), and its memory,
its speed and the examples are [only tested](#whats-only-tested). Read its [limits](#limits) before you
let strangers connect.

## Build it and try it

You need Linux, `stet`, a C compiler and Python 3. Run these commands in this folder:

    stet release wsassembler.stet --lib c -o dist/c
    cc -O2 -Idist/c examples/chat.c dist/c/wsassembler_rt.c dist/c/libwsassembler.a -pthread -o dist/chat
    python3 examples/peer.py dist/chat

The first one proves the library's claims before it builds, which takes several minutes on a new
machine. To skip the proofs, write `stet build` in place of `stet release`.

examples/chat.c serves one connection without blocking on it, and prints what the peer says. The peer
sends it two fragments with a ping between them, a closing frame, and one message too many. You should
see this, where the replies are a pong and a closing frame:

    text: Hello, world
    closed: 1000 bye
    replies: 8a 02 68 69 88 02 03 e8

examples/room.c talks as well as listens. It relays each message to all its peers, the sender included.
If a peer's queue is full, the room discards that backlog and closes the peer with 1008.

    cc -O2 -Idist/c examples/room.c dist/c/wsassembler_rt.c dist/c/libwsassembler.a -pthread -o dist/room
    python3 examples/guests.py dist/room

Ann says "Hi" and leaves, and then Bob says "Oh" and leaves:

    Ann got: 81 02 48 69 88 02 03 e8
    Bob got: 81 02 48 69 81 02 4f 68 88 02 03 e8

To start your own daemon, copy one of those two, along with examples/sockets.h, which they share.

## Use it

Keep one `wsassembler_Assembler` for each connection, and take it through these steps:

1. Make it with `new`, once the opening handshake is done.
2. Whenever the socket has bytes, `push` them. Your callback gets each whole message.
3. Whenever bytes wait, write `output` to the socket, and tell `consume_output` how many it took. This
   page calls that draining.
4. Once the status is `closed` or `refused`, drain what waits, and close the socket when that has
   reached the peer. Then drop the assembler.

These are all the calls, and dist/c/wsassembler.h has their declarations.

| `wsassembler_…` | What it does |
|-|-|
| `Assembler_new(max_message_size, &a)` | Begins a connection. The limit is in bytes, from 0 to 2^56. |
| `Assembler_with_settings(max_message_size, fragment_size, send_limit, &a)` | The same, with a fragment size from 1 to 2^56 in place of `default_fragment_size` (16,384), and a send limit from 0 to 2^56 in place of `default_send_limit` (4 MiB). |
| `Assembler_push(&a, bytes, on_message, context)` | Takes all the bytes, cut anywhere, calls `on_message(context, kind, payload)` for each whole message, and returns the status. |
| `Assembler_push_until_message(&a, bytes)` | Stops after a message, so that you can answer before you push the rest. Returns that message and how many bytes it `used`, which is all of them if there's no message. |
| `drop_Pushed(&pushed)` | Frees that result. Its message is a copy, which you can send to any peer until then, or until its [heap](#heaps) is lost. |
| `Assembler_send(&a, kind, payload)` | Queues a copy of a message, cut at the fragment size. |
| `Assembler_ping(&a, payload)` | Queues a ping of up to 125 bytes. |
| `Assembler_is_ping_unanswered(&a)` | Is true from a ping until a pong with the latest ping's bytes is completed. |
| `Assembler_close(&a, code, reason)` | Queues the closing frame, with a reason of up to 123 bytes. |
| `Assembler_discard_messages(&a)` | Discards the messages that haven't begun to leave, and returns how many. |
| `Assembler_waiting_size(&a)` | Is how many bytes wait for the socket in all. |
| `Assembler_output(&a)` | Lends the next stretch of them, which is only empty if none wait. |
| `Assembler_consume_output(&a, count)` | Drops as many of those bytes as the socket took. |
| `Assembler_status(&a)` | Is `open`, `closing` once you have closed, `closed` with the peer's code (1005 for none), or `refused` with the violation. |
| `Assembler_close_reason(&a)` | Lends the reason in the peer's closing frame. |
| `drop_Assembler(&a)` | Frees its memory. |

A send, ping or close returns `Verdict_accepted`, or changes nothing and returns the first of these
that applies. Only messages are turned down for room.

| `wsassembler_Verdict_…` | Why |
|-|-|
| `ended` | The status isn't `open`. |
| `invalid` | A text or a reason isn't UTF-8, a peer may not use the code, or a ping or a reason is too long. |
| `too_big` | The message's frames, with their headers, exceed the send limit. |
| `full` | Those frames and all the waiting bytes together exceed it. |

### The order of the output

- Pings and pongs leave in the order queued, after any frame that's partly drained, and ahead of all
  the others. The closing frame is last.
- A daemon that never sends, pings or closes is lent all its replies at once.
- A discard works in every status, and makes room at once. Pings, pongs and the closing frame stay.
  So does all of a message of which any byte has been drained, which isn't counted, so a send may
  still be `full`.
- If you also write frames by hand, begin one only when the output is empty, and finish it before you
  drain again. Send nothing after the closing frame.

### Ending a connection

- After your own close the status is `closing`, and you should go on pushing and draining. No message
  is delivered, the peer's frames are still judged, and its pings are answered until the closing frame
  begins to leave.
- A peer that breaks a rule is refused. The code is 1009 for an oversized message, 1007 for invalid
  UTF-8, and else 1002, unless you had already closed.
- In both examples, a peer that goes on reading gets all that wasn't discarded and then its closing
  frame, whatever it sends meanwhile. Pongs go ahead of that frame, so once the room has closed a peer
  and given it 1 MiB more of them, it ignores what that peer sends.
- Neither example can see what a TCP peer has read. So a peer that doesn't hang up is dropped within
  about 3 seconds of when its system has acknowledged the closing frame. The room waits about 3, and
  chat.c about 2.

### Mistakes to avoid

- The callback mustn't use or free the same assembler, even to look at its output. To answer at once,
  use `push_until_message`. Nor may two threads use one assembler at once.
- A setting or a count that's out of range aborts the process, as does running out of memory. So
  don't pass a socket's -1 as a count, or more than was lent.
- `wsassembler_TRY`, in wsassembler_rt.h, catches those, but the assembler is then lost. Don't use it
  or drop it, which could corrupt memory.

### Memory

A connection never holds more than this, at any moment of a call, with any settings, and however its
bytes are cut and drained:

```c
size_t memory_for(size_t max_message_size, size_t send_limit, size_t reply_size) {
  return 3 * max_message_size + 6 * send_limit + 6 * reply_size + 64 * 1024;
}
```

- **An arriving message takes three times the limit.** Its buffer doubles as it grows, and holds the
  old block until the bytes have moved. That also covers the copy that `push_until_message` makes, if
  you drop it before the next push. Add for any that you keep longer.
- **A backlog takes six times the send limit,** which is 24 MiB by default. Its buffer grows in the
  same way, and may keep as many drained bytes as waiting ones.
- **So do pings and pongs,** where `reply_size` is the most bytes of them that wait at once. If you
  stop reading while too many bytes wait, it's that number, plus your largest push and your own pings.
- **The 64 KiB** is for control frames and a heap's own records, and is needed even if the rest is 0.

That's the sum of the blocks that the library has asked for and not yet freed, so it will do as a
heap's `limit`, and it holds with any allocator, even one that can't resize in place. What your
allocator itself loses to headers, rounding or gaps between blocks comes on top.

### Loans

| What's lent | What ends the loan |
|-|-|
| A callback's payload | The callback's return. |
| The stretch from `output`, and the reason from `close_reason` | Any `push`, `push_until_message`, `send`, `ping`, `close`, `discard_messages`, `consume_output` or `drop_Assembler` of that assembler, whatever it returns. |

Losing the assembler or its heap ends them too, and nothing else does. Don't pass a loan to a call that
ends it. Consume what the socket took before you make any of those other calls, since the count has to
be of the stretch that was lent.

If your writes finish later, as with io_uring or libuv, never give them the stretch. Copy it into a
buffer of your own, consume it at once, and write from that buffer. Any call is then safe while the
write goes on.

```c
// Returns how many bytes it moved to the buffer. Write all of those before you call it again.
size_t take_output(wsassembler_Assembler *assembler, uint8_t *buffer, size_t buffer_size) {
  wsassembler_Bytes output = wsassembler_Assembler_output(assembler);
  size_t size = output.size < buffer_size ? output.size : buffer_size;
  if (size > 0) memcpy(buffer, output.data, size);
  wsassembler_Assembler_consume_output(assembler, size);
  return size;
}
```

That changes the assembler, so call it with the assembler's heap, if it has one. The buffer's bytes
count as drained: a discard can't reach them, and `waiting_size` leaves them out. So don't close the
socket until they've been written too.

### Heaps

To have a lost assembler's memory freed, give each assembler a heap of its own. Use that in every call
that makes, changes or drops it, and to drop what its `push_until_message` returned.

A call that stops frees all that's in its heap, as does `wsassembler_free_heap`. **Every message from
that assembler's `push_until_message` is lost with it,** so don't read, send or drop one afterward. To
keep a message past another call on its sender, copy it into your own memory first. To relay one
without a copy, send it to its sender last:

```c
typedef struct { wsassembler_Heap heap; wsassembler_Assembler assembler; bool is_lost; } Peer;

// This leaves out what to do about the verdict, for which see examples/room.c.
void send_to(Peer *peer, const wsassembler_Message *message) {
  if (peer->is_lost) return;
  wsassembler_Bytes payload = {message->payload.data, message->payload.size};
  wsassembler_TryStatus status =
      wsassembler_TRY(&peer->heap, wsassembler_Assembler_send(&peer->assembler, message->kind, payload));
  peer->is_lost = status != wsassembler_RETURNED;
}

// Sends the message that a push returned to all the peers, and drops it.
void relay(Peer *peers, size_t count, Peer *sender, wsassembler_Pushed *pushed) {
  for (size_t i = 0; i < count; i++) {
    if (&peers[i] != sender) send_to(&peers[i], &pushed->message.value);
  }
  send_to(sender, &pushed->message.value);
  if (!sender->is_lost) wsassembler_TRY(&sender->heap, wsassembler_drop_Pushed(pushed));
}
```

## Limits

The library leaves these to your daemon:

- Replies have no limit. Stop reading from a peer while too many bytes wait, as the examples do.
- Neither the library nor the examples time out a peer that stalls, so it's up to you to drop it.
- A peer that keeps pinging can hold back messages and the closing frame, since each pong goes ahead of
  them. It never looks stalled, so give a close a deadline.
- A pong can answer a ping that hasn't left, so a peer that reads nothing can look alive. Give each
  ping bytes that the peer can't guess.

A discard has these limits:

- It can't take back what a socket holds. On loopback TCP, a stalled peer still read 35,128 lines of
  120 bytes before its 1008.
- It reads the header of each waiting message's frames, even those that stay. With 4 MB of a begun
  message ahead, a discard took 2.5 µs at the default fragment size, but with 5 MB in one-byte
  fragments it took 13 ms.

The examples have these, and so will a daemon that you copy from them:

- In the room, four peers that each send 1 MiB at once can fill the queue of a peer that keeps up,
  which is then closed with 1008.
- chat.c prints text and reasons unescaped, so a peer can forge a line of what it prints.
- A refused peer that goes on writing can have a write fail before it reads why, since it's dropped
  after those few seconds.
- A peer may still have a receive buffer's worth to read when it's dropped. If it then sends, its
  connection is reset. Linux still lets it read the rest, though its writes fail, but other systems
  may not.
- A peer that stops reading before its closing frame reaches it is never dropped, since it looks like a
  slow one.
- A peer that hangs up its own side is dropped as soon as all is written. The system then delivers the
  rest, but may give up if the peer takes nothing for minutes.
- The examples ask Linux what's unacknowledged, by `TIOCOUTQ`. Where that fails, the seconds run from
  when the closing frame was written, and a slow peer can lose it.

## What's proved

These hold of sending, for all settings, however sends, pings, closes, discards, pushes and drains
are mixed. A discarded message counts as turned down.

- A peer that reads all the output gets every accepted message once, whole, in order and with its
  kind, and nothing of one that was turned down. Every frame has no mask and the shortest length.
- The output has no closing frame while the status is `open`. After that it has exactly one, and
  nothing follows it.
- A message gets the verdict in the table above, and accepting one never takes the waiting bytes
  over the send limit.
- A ping or a close is accepted exactly when it's valid and the status is `open`. A send, ping or
  close that isn't accepted changes nothing.
- A discard returns exactly how many messages it took, and they're the latest ones. If it returns 0
  it has changed nothing, and otherwise fewer bytes wait.
- A discard keeps every ping, pong and closing frame, in order. It leaves alone the status, the
  message that's arriving and whether the ping is unanswered.
- The stretch that's lent is never empty while something waits.
- No message is delivered once the daemon has closed.

These hold of receiving, for every limit, however the bytes are cut into pushes, and however little
of the output is drained at a time. They're proved from end to end for a daemon that only uses `push`
and drains. Such a daemon is also proved to be lent all its replies at once.

- Every message that a client validly sends within the limit reaches the callback once, whole, in
  order and with its kind, whatever its fragments and masks, and whatever pings and pongs come
  between them.
- Each of those pings is answered with its own bytes. Replies leave whole and in order.
- A message that's too long is refused with 1009 at the last byte of the length that shows it.
- No message that's delivered is over the limit, and no text that's delivered is invalid UTF-8.
  Text is refused with 1007 at the first byte after which nothing could make it valid.
- Any header that a client may not write is refused with 1002, by the time that its length has come.
- Once a closing frame has been read, or the peer refused, no message is delivered, and later pushes
  change nothing. A valid closing frame is answered with its own code, and the daemon gets that code
  and its reason. Any other is refused, with 1007 if only its reason is at fault, and else 1002.
- No bytes from a peer make the library panic, or read or write out of bounds, unless memory runs
  out. Every push ends, if the callback does.

The proof of receiving has two halves, which meet at a plain reader that takes a byte at a time and
is never built (src/rfc.stet).

| File | What it proves |
|-|-|
| proved.stet | On any bytes at all, a connection gives the callback just the plain reader's messages, and has its replies, status and close reason. This rests on the claims in wsassembler.stet. |
| src/peer.stet | The plain reader gives back what a client meant, refuses an oversized message, invalid text or a bad header with the right code, and stops at a closing frame. |

The proof of sending is `talk` in proved.stet. It gives the output to a strict client that's never
built either (src/listener.stet), and rests on the claim below the type in src/outbox.stet.

### Where the proofs stop

- For a daemon that also sends, pings, closes, discards or uses `push_until_message`, each call is
  proved to keep in step with the plain reader. That the rules of receiving still hold after the
  daemon's own ping or close is only tested, and so is which pong answers a ping.
- Just where a ping or a pong goes among the frames of messages is only tested. So are the byte at
  which a closing connection stops answering pings, the byte at which `push_until_message` stops,
  and which reason a ping or a close is turned down for.
- That a discard takes every message that hasn't begun to leave is only tested. One that left some
  of them waiting, and didn't count them, could still meet the claims.
- What a client may send is defined by src/peer.stet's reading of RFC 6455. That file and the plain
  reader share one masking function. That it's the RFC's masking is only tested, as on the RFC's own
  sample.
- For a refusal with 1002, which violation the status names is only proved to agree with the plain
  reader. That it's the fitting one is tested.
- The claims about the callback itself, and that a push ends, are proved with a stand-in written in
  Stet. So a release still prints that `push` has a loop that isn't proved to terminate.
- The proofs are about the Stet source. The compiler, the generated C and the examples aren't
  proved, and the daemon has to keep the rules under "Use it".
- The proofs of sending end at the bytes that the daemon drains. A peer can still lose some of those,
  even the closing frame, if the socket is closed before it has read them.
- A setting or a count that's out of range is checked at run time, on every call.
- A release's header lists the claims as proved, except one, that the settings never change. It calls
  that "not proved", though `stet prove --list-claims -v` shows it proved in each method. `stet build`
  runs no proofs, so its header calls every claim "not proved".

## What's only tested

tests/model.tests compares the library with a second model of the RFC, on streams that are cut and
damaged at random, with messages of up to 100 KB. tests/sizes.tests tries every size of control
frame, and every size of message and piece up to 4,200 bytes. tests/sending_model.tests compares
random mixes of all the calls with a model of the queue, byte for byte.

Memory, loans, speed and the calls from C are only tested. The figures for memory rest on a proof
that a queue never keeps more drained bytes than waiting ones, but how a buffer grows is the
toolchain's choice. test/memory.c runs random calls and settings in just that much memory, and
test/lifetimes.c runs this page's other samples with an allocator that traps any use of freed memory.

test/hosts.sh runs those, the examples over TCP and Unix sockets, and large streams. For these it prints
the speed, which on one core of a Xeon was about 50 ns for a 60-byte ASCII message, and 2.5 to 6 GB/s
for messages of 60 KB. Sending and draining a 60-byte message and a ping took about 150 ns, with
20,000 messages waiting or 2,000,000. That's an average, since a drain moves what's left of the queue
once more than that has gone. Sending and discarding 2,000,000 lines took about 60 ns for each.

To run the proofs and the tests, use `stet prove --thorough` and then `stet test --thorough --scripts`.
slow/release.sh, which those don't run, tries this page's commands and checks the header.
