// Sends sequences to the target. Nothing else in the package can reach it.

import error
import io
import ./cancels { fail_if_canceled, make_way }
import ./paths { Message, Step, is_legal }
import ./protocol { Protocol }

// What became of one message. A crash's text says how the target died.
pub type Outcome<Reply> = reply(Reply) | crash(Text)

// The application's way to reach the target. If either action fails, that isn't a crash: the fuzzer
// stops, and passes the failure on.
pub data Transport<Session: Owned, Reply: Owned> {
  // Brings the target to the start state, restarting it if it has crashed. It's called before every
  // run. What it returns, such as a connection, is dropped when that run ends.
  open: later fn() -> Session fails error.Error | io.Error,

  // Only this can report a crash, so a death after a run's last reply is missed unless this probes
  // the target before it returns.
  send: later fn(edit Session, Message) -> Outcome<Reply> fails error.Error | io.Error,
}

// The check's judgment of one reply.
pub type Verdict = accept | reject(Text)

// In both of these, `at` is the position of the message, counting from 0.
pub data Crash { at: Size, detail: Text }
pub data Rejection { at: Size, reason: Text }

// What happened when a sequence was sent once.
pub data Run { crash: Crash?, rejections: List<Rejection> }

// Sends the steps in a new session, until they run out or the target crashes. It fails at a cancel.
// Call `make_way` first. cancels.stet says why this can't, and where it mustn't.
pub fn deliver<Session: Owned, Reply: Owned>(
  transport: Transport<Session, Reply>,
  protocol: Protocol,
  steps: [Step],
  check: readonly fn(Step, Reply) -> Verdict,
) -> Run fails error.Error | io.Error {
  proved require is_legal(protocol, steps)

  // The messages go out in order, with none left out, so what's been sent is always a prefix.
  claim before send_one<Session, Message>(message: sent) {
    send_one.calls.size < steps.size and sent == steps[send_one.calls.size].message
  }

  // They go to a target that has just been opened, and none follows a crash or a failure.
  claim open_session.calls.size <= 1
  claim before send_one {
    open_session returned _
      and send_one never failed
      and not has_send_reported_crash<Session, Reply>()
  }

  // A failure is passed on, so it's never called a crash, or a pass.
  claim if succeeds { open_session returned _ and send_one never failed }

  // A run only ends early at a crash, and it reports one just when the transport did.
  claim if succeeds {
    if result.crash is some(crash) {
      crash.at < steps.size
        and send_one.calls.size == crash.at + 1
        and any send_one<Session, Message, Outcome<Reply>> returned outcome {
          outcome is :crash(detail) and detail == crash.detail
        }
    } else {
      send_one.calls.size == steps.size and not has_send_reported_crash<Session, Reply>()
    }
  }

  claim if succeeds {
    every rejection in result.rejections { rejection.at < steps.size }
  }

  claim before open_session { make_way never called }

  fail_if_canceled()
  var session = open_session(transport.open), rejections = List<Rejection>()
  for at, step in steps {
    invariant send_one.calls.size == at

    make_way()
    outcome = send_one(transport.send, edit session, step.message)
    fail_if_canceled()
    match outcome {
      :crash(detail) => return Run { crash: Crash { at, detail }, rejections }
      :reply(reply) => if check(step, reply) is :reject(reason) {
        rejections.push(Rejection { at, reason })
      }
    }
  }

  Run { crash: none, rejections }
}

spec fn has_send_reported_crash<Session: Owned, Reply: Owned>() -> Bool {
  send_one<Session, Message, Outcome<Reply>> returned :crash(_)
}

// A claim can't name a stored action, so it names these two, and can't see inside them. They're
// generic in all that they handle, so that they can't change a message or make up an outcome.
fn open_session<Session: Owned>(
  open: later fn() -> Session fails error.Error | io.Error,
) -> Session {
  open()
}

fn send_one<Session: Owned, Sent, Received: Owned>(
  send: later fn(edit Session, Sent) -> Received fails error.Error | io.Error,
  edit session: Session,
  message: Sent,
) -> Received {
  send(edit session, message)
}
