# wsassembler

A library for a C daemon that turns a WebSocket client's masked, fragmented frames (RFC 6455) into
whole messages, and answers its pings and closing frames. The daemon keeps its own sockets and does
the opening handshake.

## Build it and try it

    stet release wsassembler.stet --lib c -o dist/c
    cc -O2 -Idist/c examples/chat.c dist/c/wsassembler_rt.c dist/c/libwsassembler.a -pthread -o dist/chat
    python3 examples/peer.py dist/chat

examples/chat.c serves one connection without blocking on it, and is the file to start from. The
peer sends it two fragments with a ping between them, a closing frame, and one message too many:

    text: Hello, world
    closed: 1000 bye
    replies: 8a 02 68 69 88 02 03 e8

The release proves the claims first, which takes a few minutes on a new machine, and its header
lists them as proved. It still lists one, that the limit never changes, as "not proved", though
`stet prove --list-claims -v` shows that one proved in each method. `stet build` takes the same
arguments and is quicker, but it runs no proofs, so its header calls every claim "not proved".

## Use it

Keep one `wsassembler_Assembler` for each connection. dist/c/wsassembler.h has the declarations.

| `wsassembler_…` | What it does |
|-|-|
| `Assembler_new(max_message_size, &a)` | Begins a connection. The limit is in bytes, from 0 to 2^56. |
| `Assembler_push(&a, bytes, on_message, context)` | Takes all the bytes, cut anywhere, calls `on_message(context, kind, payload)` for each whole message, and returns the status. |
| `Assembler_output(&a)` | Lends the replies that are waiting for the socket. |
| `Assembler_consume_output(&a, count)` | Drops as many of those bytes as the socket took. |
| `Assembler_status(&a)` | Is `open`, `closed` with the peer's code (1005 for none), or `refused` with the violation. |
| `Assembler_close_reason(&a)` | Lends the reason in the peer's closing frame. |
| `drop_Assembler(&a)` | Frees its memory. |

- Once the status isn't `open`, the output ends with a closing frame, so drain it and close the
  socket. A refusal's code is 1009 for an oversized message, 1007 for invalid UTF-8, and else 1002.
- A payload is only lent until the callback returns, and the callback mustn't use or free the same
  assembler, even to look at its output. So queue what you send to that peer until the push returns.
  Nor may two threads use one at once.
- A message that's arriving may hold twice its size in memory, so allow for twice the limit.
- The queue has no limit. Stop reading from a peer while its output is long, as the example does.
- Neither the library nor the example has a time limit, so it's up to you to drop a peer that stalls.
- Don't let your own frames and the replies cut into each other: begin a frame only when the output
  is empty, and finish it before you drain again. Send nothing after the closing frame.
- A limit or a count that's out of range aborts the process, as does running out of memory. So don't
  pass `send`'s -1 as a count.
- `wsassembler_TRY`, in wsassembler_rt.h, catches those, but the assembler is then lost. Don't use it
  or drop it, which could corrupt memory. To have its memory freed, give each assembler a heap of its
  own, and use that in every call that makes, changes or drops it, as test/api.c does.

## What's proved

These hold for every limit, however the bytes are cut into pushes, and however little of the output
is drained at a time.

- Every message that a client validly sends within the limit reaches the callback once, whole, in
  order and with its kind, whatever its fragments and masks, and whatever pings and pongs come
  between them.
- Each of those pings is answered with its own bytes. Replies leave whole and in order.
- A message that's too long is refused with 1009 at the last byte of the length that shows it.
- No message that's delivered is over the limit, and no text that's delivered is invalid UTF-8.
  Text is refused with 1007 at the first byte after which nothing could make it valid.
- Any header that a client may not write is refused with 1002, by the time that its length has come.
- Once a closing frame has been read, or the peer refused, no message is delivered, and later pushes
  change nothing. A valid closing frame is answered with its own code, and the daemon gets that code
  and its reason. Any other is refused, with 1007 if only its reason is at fault, and else 1002.
- No bytes from a peer make the library panic, or read or write out of bounds, unless memory runs
  out. Every push ends, if the callback does.

The proof has two halves, which meet at a plain reader that takes a byte at a time and is never
built (src/rfc.stet).

| File | What it proves |
|-|-|
| proved.stet | On any bytes at all, a connection gives the callback just the plain reader's messages, and has its replies, status and close reason. This rests on the claims in wsassembler.stet. |
| src/peer.stet | The plain reader gives back what a client meant, refuses an oversized message, invalid text or a bad header with the right code, and stops at a closing frame. |

### Where the proofs stop

- What a client may send is src/peer.stet's reading of RFC 6455, and it masks with the plain reader's
  function. That this is the RFC's masking is only tested, as on the RFC's own sample.
- For a refusal with 1002, which violation the status names is only proved to agree with the plain
  reader. That it's the fitting one is tested.
- The claims about the callback itself, and that a push ends, are proved with a stand-in written in
  Stet. So a release still prints that `push` has a loop that isn't proved to terminate.
- They're about the Stet source. The compiler, the generated C and the example aren't proved, and
  the daemon has to keep the rules under "Use it".
- A limit or a count that's out of range is checked at run time, on every call.

## What's only tested

tests/model.tests compares the library with a second model of the RFC, on streams that are cut and
damaged at random, with messages of up to 100 KB. tests/sizes.tests tries every size of control
frame, and every size of message and piece up to 4,200 bytes.

Memory, speed and the calls from C are only tested. test/hosts.sh runs the example over a real
socket, and checks the memory that the built library holds, and large streams. For those it prints
the speed, which on one core of a Xeon was about 50 ns for a 60-byte ASCII message, and 2.5 to 6 GB/s
for messages of 60 KB.

slow/release.sh, which the gate doesn't run, tries this page's commands and checks the header.
