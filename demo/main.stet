// Fuzzes a toy daemon over TCP, and saves its crashes in the folder that's named on the command
// line.

import error
import grants
import net
import runs
import seqfuzz {
  Field, Fuzzer, Kind, Message, Outcome, Plan, Protocol, Report, Step, Transition, Transport,
  Verdict,
}
import streams
import tasks
import ./daemon

fn file_protocol() -> Protocol {
  Protocol.new(
    states: ["new", "ready", "open"],
    start: "new",
    kinds: [
      Kind { name: "login" },
      Kind { name: "open" },
      Kind { name: "write", fields: [Field { name: "size", low: 0, high: 1000 }] },
      Kind { name: "close" },
    ],
    transitions: [
      Transition { from: "new", kind: "login", to: "ready" },
      Transition { from: "ready", kind: "open", to: "open" },
      Transition { from: "open", kind: "write", to: "open" },
      Transition { from: "open", kind: "close", to: "ready" },
    ],
  )
}

type Session { connection: net.Conn, lines: streams.LineReader }

// This daemon starts afresh for each connection. One that really dies would be restarted here.
fn connect(port: net.Port) -> Session {
  Session {
    connection: net.connect("127.0.0.1", port),
    lines: streams.LineReader.new_fail_fast(100),
  }
}

fn send(edit session: Session, message: Message) -> Outcome<Text> {
  // A daemon that died after its last reply may only be noticed by the write.
  has_replied = tasks.limit_waits(5s, () => {
    session.connection.add("{request_line(message)}\n")
    session.connection.next_line(edit session.lines)
  }) catch e {
    match e.cause {
      :gone => false
      :timed_out => return :crash("it stopped answering")
      else => fail e
    }
  }

  if has_replied { :reply(session.lines.line().utf8_lossy()) } else { :crash("it hung up") }
}

fn request_line(message: Message) -> Text {
  if message.fields.get("size") is some(size) { "{message.kind} {size}" } else { message.kind }
}

fn check_reply(step: Step, reply: Text) -> Verdict {
  if reply == "ok" { :accept } else { :reject("{step.message.kind} was answered with {reply}") }
}

fn fuzz(port: net.Port, folder: Path) -> Report {
  runs.keeping(() => {
    transport = Transport<Session, Text> { open: () => connect(port), send }
    fuzzer = Fuzzer { protocol: file_protocol(), transport }
    fuzzer.run(Plan { seed: 1, sequences: 10 }, grants.writable(folder), check_reply)
  })
}

fn print_report(report: Report) {
  for finding in report.findings {
    Console.print("{finding.file}: {finding.detail} after {finding.original.size} messages")
    Console.print("  {finding.status}: {finding.messages.map(request_line).join(", ")}")
  }

  for bug in report.bugs {
    Console.print("{bug.name}: sequences {bug.sequences}, see {bug.file}")
  }

  for bad in report.bad_replies {
    Console.print("{bad.reason}: {bad.messages().map(request_line).join(", ")}")
  }
}

fn main() {
  [folder] = Env.args() else fail error.bad_request("give the folder to save crashes in")
  listener = net.listen("127.0.0.1", 0)
  number = net.LocalPort.of_conn(listener) else panic("a listener has a port")
  port = net.Port.of(number) else panic("a port's number is in range")
  print_report(tasks.cancel_when(() => fuzz(port, "{folder}"), () => daemon.serve(listener)))
}
