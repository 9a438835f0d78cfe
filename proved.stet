// Claims about a daemon's use of the library. A function can't make a claim about the callback that
// it's given, so these are on callers, which pass the real `push` a callback of their own.

import ./src/listener { Heard }
import ./src/outbox
import ./src/rfc
import ./wsassembler { Assembler, FragmentSize, Kind, Message, Status }

// Stands for the daemon's callback.
fn on_message(_kind: Kind, _payload: [u8]) {}

pub fn push_once(edit assembler: Assembler, bytes: [u8]) {
  // Each call of the callback is one of `deliver`, so the claims on `push` leave none out.
  claim on_message.calls.size == wsassembler.deliver.calls.size
  claim before on_message { wsassembler.has_met_no_ending() }

  claim assembler.outbox.only_replied_since(old assembler.outbox)
  claim if assembler.status() is :closing { old assembler.status() is :closing }

  // A push always ends, if the callback does.
  claim terminates

  // The callback itself gets the plain reader's messages.
  spec expected = (old assembler.reader()).read(bytes)
  claim before on_message(kind, payload) {
    if old assembler.is_settled() {
      expected.has_message_at(on_message.calls.size, kind, payload)
    }
  }

  claim if old assembler.is_settled() {
    assembler.is_settled()
      and assembler.reader() == expected.reader
      and assembler.outbox.has_queued_replies(expected, since: old assembler.outbox)
      and on_message.calls.size == expected.messages.size
  }

  _ = assembler.push(bytes, (kind, payload) => on_message(kind, payload))
}

pub type Call = push(List<u8>) | drain(Size)

// `replies` has those that were sent, and then those still waiting.
pub data Ending { replies: List<u8>, status: Status, close_reason: List<u8> }

// Runs a whole connection for a daemon that sends nothing itself, with pushes and drains of any
// sizes in any order.
pub fn serve(limit: Size, calls: [Call]) -> Ending {
  // No limit, push or drain is turned away. `must not panic` would let an export `require` more of
  // its caller, and the claims below say nothing about a call that doesn't return.
  claim never panics
  claim terminates

  // All that comes of it is what the plain reader makes of the whole stream.
  spec expected = rfc.Reader { limit }.read(stream(calls))
  claim on_message.calls.size == expected.messages.size
  claim before on_message(kind, payload) {
    expected.has_message_at(on_message.calls.size, kind, payload)
  }

  claim result.replies == expected.pongs + expected.closing
  claim result.status == expected.reader.status
    and result.close_reason == expected.reader.close_reason

  var assembler = Assembler(limit), sent = List<u8>()
  for at, call in calls {
    spec rest = assembler.reader().read(stream(calls[at..]))

    invariant assembler.is_settled() and expected.reader == rest.reader
    invariant expected.pongs == assembler.outbox.added.pings_and_pongs + rest.pongs
    invariant expected.closing == assembler.outbox.added.closing + rest.closing
    invariant sent == assembler.outbox.drained and assembler.outbox.added.messages.size == 0
    invariant not assembler.outbox.has_ordinary_frames() and assembler.status() is not :closing
    invariant on_message.calls.size <= expected.messages.size
      and expected.messages[on_message.calls.size..] == rest.messages

    match call {
      :push(bytes) => {
        prove stream(calls[at..]) == bytes + stream(calls[at + 1..])
        proof rfc.cuts_do_not_matter(assembler.reader(), bytes, stream(calls[at + 1..]))

        // Without these steps, the search takes a minute.
        spec now = assembler.reader().read(bytes)
        spec later = now.reader.read(stream(calls[at + 1..]))
        spec added = assembler.outbox.added
        prove expected.pongs == (added.pings_and_pongs + now.pongs) + later.pongs
        push_once(edit assembler, bytes)
        prove assembler.reader() == now.reader
      }
      :drain(most) => {
        prove stream(calls[at..]) == stream(calls[at + 1..])
        drain(edit assembler, most, edit sent)
      }
    }
  }

  proof rfc.nothing_follows_the_end(assembler.reader(), stream(calls[calls.size..]))
  replies = all_replies(assembler, sent)
  Ending { replies, status: assembler.status(), close_reason: assembler.close_reason() }
}

// A daemon that has sent nothing is lent all its replies at once.
fn all_replies(assembler: Assembler, sent: [u8]) -> List<u8> {
  spec added = assembler.outbox.added

  proved require sent == assembler.outbox.drained
  proved require added.messages.size == 0 and not assembler.outbox.has_ordinary_frames()
  claim result == added.pings_and_pongs + added.closing

  proof listener.only_control_frames(Heard {}, sent + assembler.output())
  sent + assembler.output()
}

// Sends as much of the output as a socket with room for `most` bytes takes.
fn drain(edit assembler: Assembler, most: Size, edit sent: List<u8>) {
  claim if old sent == old assembler.outbox.drained { sent == assembler.outbox.drained }
  claim if assembler.status() is not :closing { assembler.reader() == old assembler.reader() }
  claim assembler.is_settled() == old assembler.is_settled()

  count = min(most, assembler.output().size)
  sent.extend(assembler.output()[..count])
  assembler.consume_output(count)
}

// All the bytes that are pushed.
spec fn stream(calls: [Call]) -> [u8] {
  opaque
  first = calls.first() else return []
  if first is :push(bytes) { bytes + stream(calls[1..]) } else { stream(calls[1..]) }
}

pub type Act =
  | push(List<u8>)
  | push_until_message(List<u8>)
  | send(Message)
  | ping(List<u8>)
  | close(Int, List<u8>)
  | discard
  | drain(Size)

// Each discard takes as many messages off the end of `accepted` as it says that it discarded.
// `sent` has all the bytes that the socket was given.
pub data Transcript { accepted: List<Message>, sent: List<u8>, status: Status }

// Runs a whole connection, with any calls in any order, and then drains what's left.
pub fn talk(limit: Size, fragment_size: FragmentSize, send_limit: Size, acts: [Act]) -> Transcript {
  claim never panics
  claim terminates

  // The peer gets just the accepted messages. The listener takes nothing after a closing frame, so
  // there's at most one, and it's last.
  claim Heard {}.hear(result.sent) is some(heard)
    and heard.messages == meanings(result.accepted)
    and heard.kind is none
    and (heard.closing.size > 0) == (result.status is not :open)

  var assembler = Assembler.with_settings(limit, fragment_size, send_limit)
  var accepted = List<Message>(), sent = List<u8>()
  for act in acts {
    invariant sent == assembler.outbox.drained
      and meanings(accepted) == assembler.outbox.added.messages

    match act {
      :push(bytes) => push_once(edit assembler, bytes)
      :push_until_message(bytes) => _ = assembler.push_until_message(bytes)
      :send(message) => if assembler.send(message.kind, message.payload) is :accepted {
        accepted.push(message)
      }
      :ping(payload) => _ = assembler.ping(payload)
      :close(code, reason) => _ = assembler.close(code, reason)
      :discard => {
        count = assembler.discard_messages()
        accepted.truncate(accepted.size - count)
      }
      :drain(most) => drain(edit assembler, most, edit sent)
    }
  }

  while assembler.waiting_size() > 0 {
    decreases assembler.waiting_size()
    invariant sent == assembler.outbox.drained
      and meanings(accepted) == assembler.outbox.added.messages

    drain(edit assembler, assembler.waiting_size(), edit sent)
  }

  proof outbox.last_stretch_completes_it(assembler.outbox)
  prove sent + assembler.output() == sent
  Transcript { accepted, sent, status: assembler.status() }
}

spec fn meanings(messages: [Message]) -> [rfc.Message] {
  messages.map(message => rfc.Message { kind: message.kind, payload: message.payload })
}
