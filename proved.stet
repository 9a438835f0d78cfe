// Claims about a daemon's use of the library. A function can't make a claim about the callback that
// it's given, so these are on callers, which pass the real `push` a callback of their own.

import ./src/rfc
import ./wsassembler { Assembler, Kind, Status }

// Stands for the daemon's callback.
fn on_message(_kind: Kind, _payload: [u8]) {}

pub fn push_once(edit assembler: Assembler, bytes: [u8]) {
  // Each call of the callback is one of `deliver`, so the claims on `push` leave none out.
  claim on_message.calls.size == wsassembler.deliver.calls.size
  claim before on_message {
    Assembler.answer_close never called and Assembler.end never called
  }

  // A push always ends, if the callback does.
  claim terminates

  // The callback itself gets the plain reader's messages.
  spec expected = (old assembler.reader()).read(bytes)
  claim before on_message(kind, payload) {
    if old assembler.is_settled() {
      expected.messages.get(on_message.calls.size) == rfc.Message { kind, payload }
    }
  }

  claim if old assembler.is_settled() {
    assembler.is_settled()
      and assembler.reader() == expected.reader
      and assembler.output() == old assembler.output() + expected.replies
      and on_message.calls.size == expected.messages.size
  }

  _ = assembler.push(bytes, (kind, payload) => on_message(kind, payload))
}

pub type Call = push(List<u8>) | drain(Size)

// `replies` has those that were sent, and then those still waiting.
pub data Ending { replies: List<u8>, status: Status, close_reason: List<u8> }

// Runs a whole connection, with pushes and drains of any sizes in any order.
pub fn serve(limit: Size, calls: [Call]) -> Ending {
  // No limit, push or drain is turned away. `must not panic` would let an export `require` more of
  // its caller, and the claims below say nothing about a call that doesn't return.
  claim never panics
  claim terminates

  // All that comes of it is what the plain reader makes of the whole stream.
  spec expected = rfc.Reader { limit }.read(stream(calls))
  claim on_message.calls.size == expected.messages.size
  claim before on_message(kind, payload) {
    expected.messages.get(on_message.calls.size) == rfc.Message { kind, payload }
  }

  claim result.replies == expected.replies
  claim result.status == expected.reader.status
    and result.close_reason == expected.reader.close_reason

  var assembler = Assembler(limit), sent = List<u8>()
  for at, call in calls {
    spec rest = assembler.reader().read(stream(calls[at..]))

    invariant assembler.is_settled() and expected.reader == rest.reader
    invariant expected.replies == sent + assembler.output() + rest.replies
    invariant on_message.calls.size <= expected.messages.size
      and expected.messages[on_message.calls.size..] == rest.messages

    prove calls[at..][1..] == calls[at + 1..]
    match call {
      :push(bytes) => {
        prove stream(calls[at..]) == bytes + stream(calls[at + 1..])
        proof rfc.cuts_do_not_matter(assembler.reader(), bytes, stream(calls[at + 1..]))

        // Without these steps, the search takes a minute.
        spec now = assembler.reader().read(bytes)
        spec later = now.reader.read(stream(calls[at + 1..]))
        spec waiting = assembler.output()
        prove expected.replies == sent + (waiting + now.replies) + later.replies
        push_once(edit assembler, bytes)
        prove assembler.reader() == now.reader and assembler.output() == waiting + now.replies
        prove expected.replies == sent + assembler.output() + later.replies
      }
      :drain(most) => {
        prove stream(calls[at..]) == stream(calls[at + 1..])
        drain(edit assembler, most, edit sent)
      }
    }
  }

  proof rfc.nothing_follows_the_end(assembler.reader(), stream(calls[calls.size..]))
  prove assembler.reader() == expected.reader and sent + assembler.output() == expected.replies
  Ending {
    replies: sent + assembler.output(),
    status: assembler.status(),
    close_reason: assembler.close_reason(),
  }
}

// Sends as much of the output as a socket with room for `most` bytes takes.
fn drain(edit assembler: Assembler, most: Size, edit sent: List<u8>) {
  claim sent + assembler.output() == old sent + old assembler.output()
  claim assembler.reader() == old assembler.reader()
    and assembler.is_settled() == old assembler.is_settled()

  count = min(most, assembler.output().size)
  sent.extend(assembler.output()[..count])
  assembler.consume_output(count)
}

// All the bytes that are pushed.
spec fn stream(calls: [Call]) -> [u8] {
  opaque
  first = calls.first() else return []
  if first is :push(bytes) { bytes + stream(calls[1..]) } else { stream(calls[1..]) }
}
