// Fuzzes a target that's its child, in its own process group, until it's sent SIGINT. The target
// never crashes. slow/ctrl_c.py runs this.

import exec { Exec }
import grants
import io
import net
import runs
import seqfuzz { Field, Fuzzer, Kind, Message, Outcome, Plan, Protocol, Transition, Transport }
import sockets
import streams

type Session { child: exec.Child, connection: net.ConnId, lines: streams.LineReader }

fn start_target() -> Session {
  command = exec.any_shell("sh", "while read line; do echo ok >&0; done")
  options = exec.Start { input: :socket_pair, input_permit: exec.any_input() }
  child = match exec.start(command, options) {
    :started(started) => started
    :failed(reason) => fail io.Error { path: "sh", reason }
    :not_runnable => panic("sh is a program")
  }

  connection = Exec.stream(child, :input) else panic("its input is a socket")
  Session { child, connection, lines: streams.LineReader.new_fail_fast(100) }
}

fn send(edit session: Session, message: Message) -> Outcome<Text> {
  has_replied = {
    session.connection.add("{message}\n")
    session.connection.next_line(edit session.lines)
  } catch _ {
    false
  }

  if has_replied { :reply(session.lines.line().utf8_lossy()) } else { :crash("it hung up") }
}

fn fuzz(is_replay: Bool) {
  kind = Kind { name: "set", fields: [Field { name: "v", low: 0, high: 1000 }] }
  protocol = Protocol.new(["on"], "on", [kind], [Transition { from: "on", kind: "set", to: "on" }])
  plan = Plan { seed: 5, sequences: 100_000 }
  runs.keeping(() => {
    fuzzer = Fuzzer { protocol, transport: Transport<Session, Text> { open: start_target, send } }
    Console.print("started")
    if is_replay {
      messages = seqfuzz.sequence(protocol, plan, 0)
      while fuzzer.replay(messages, (_, _) => :accept).crash is none {}
    } else {
      _ = fuzzer.run(plan, grants.writable("crashes"), (_, _) => :accept)
    }
  }) catch io.Error { reason: :canceled, .. } {
    Console.print("canceled")
  }
}

fn main() {
  _ = sockets.until_signal([:int], 10s, () => fuzz(is_replay: not Env.args().is_empty()))
}
