// Claims about a daemon's use of the library. A function can't make a claim about the callback that
// it's given, so these are on callers, which pass the real `push` a callback of their own.

import ./wsassembler { Assembler, Kind }

// Stands for the daemon's callback.
fn on_message(_kind: Kind, _payload: [u8]) {}

pub fn push_once(edit assembler: Assembler, bytes: [u8]) {
  // Each call of the callback is one of `deliver`, so the claims on `push` leave none out.
  claim on_message.calls.size == wsassembler.deliver.calls.size
  claim before on_message {
    Assembler.answer_close never called and Assembler.end never called
  }

  // A push always ends, if the callback does.
  claim terminates

  _ = assembler.push(bytes, (kind, payload) => on_message(kind, payload))
}
