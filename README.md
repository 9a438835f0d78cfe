# wsassembler

A library for a C daemon that turns a WebSocket client's masked, fragmented frames (RFC 6455) into
whole messages, and answers its pings and closing frames. The daemon keeps its own sockets and does
the opening handshake.

## Build it and try it

    stet release wsassembler.stet --lib c -o dist/c
    cc -O2 -Idist/c examples/chat.c dist/c/wsassembler_rt.c dist/c/libwsassembler.a -pthread -o dist/chat
    python3 examples/peer.py dist/chat

examples/chat.c serves one connection without blocking on it, and is the file to start from. The
peer sends it two fragments with a ping between them, a closing frame, and one message too many:

    text: Hello, world
    closed: 1000 bye
    replies: 8a 02 68 69 88 02 03 e8

The release proves the claims first, which takes a minute or two on a new machine, and its header
lists them as proved. It still lists one, that the limit never changes, as "not proved", though
`stet prove --list-claims -v` shows that one proved in each method. `stet build` takes the same
arguments and is quicker, but it runs no proofs, so its header calls every claim "not proved".

## Use it

Keep one `wsassembler_Assembler` for each connection. dist/c/wsassembler.h has the declarations.

| `wsassembler_…` | What it does |
|-|-|
| `Assembler_new(max_message_size, &a)` | Begins a connection. The limit is in bytes, from 0 to 2^56. |
| `Assembler_push(&a, bytes, on_message, context)` | Takes all the bytes, cut anywhere, calls `on_message(context, kind, payload)` for each whole message, and returns the status. |
| `Assembler_output(&a)` | Lends the replies that are waiting for the socket. |
| `Assembler_consume_output(&a, count)` | Drops as many of those bytes as the socket took. |
| `Assembler_status(&a)` | Is `open`, `closed` with the peer's code (1005 for none), or `refused` with the violation. |
| `Assembler_close_reason(&a)` | Lends the reason in the peer's closing frame. |
| `drop_Assembler(&a)` | Frees its memory. |

- Once the status isn't `open`, the output ends with a closing frame, so drain it and close the
  socket. A refusal's code is 1009 for an oversized message, 1007 for invalid UTF-8, and else 1002.
- A payload is only lent until the callback returns, and the callback mustn't use or free the same
  assembler. Nor may two threads use one at once.
- The queue has no limit. Stop reading from a peer while its output is long, as the example does.
- Don't let your own frames and the replies cut into each other: begin a frame only when the output
  is empty, and finish it before you drain again. Send nothing after the closing frame.
- A limit or a count that's out of range aborts the process, as does running out of memory. So don't
  pass `send`'s -1 as a count. `wsassembler_TRY`, in wsassembler_rt.h, catches these.

## What's proved

- No bytes from a peer make the library panic, or read or write out of bounds.
- No message that's delivered is over the limit, and no text that's delivered is invalid UTF-8.
- Once a closing frame has been read, or the peer refused, no message is delivered, and later pushes
  change nothing.
- A header is refused once it's read as far as a length that the message has no room for, without
  its mask or its payload. One that fits is never called too big.
- A control frame's header and payload leave the message around it alone. So does answering a ping,
  which queues a pong with exactly the payload that was gathered.
- Each piece of a payload is unmasked correctly for the mask that it's given, and is added to the
  end of its own message or control frame.
- A push never changes replies that are already waiting, and consuming drops just the bytes asked.

## What's only tested

The proofs are about single steps, and about what's never delivered. That the steps add up, so that
every valid message arrives once, whole and in order, and every ping is answered, is tested against
a plain model of the RFC (tests/model.tests), on streams that are cut and damaged at random. So are
reading a header's opcode and mask, the other protocol errors, the closing frame's code and reply,
and refusing text at its first impossible byte. Each step of a push is proved to make progress, but
that a whole push ends is only tested.

test/hosts.sh tests the built library from C: the example over a real socket, the memory that it
holds, and large streams. For those it prints the speed, which on one core of a Xeon was about 50 ns
for a 60-byte ASCII message, and 2.5 to 6 GB/s for messages of 60 KB.
