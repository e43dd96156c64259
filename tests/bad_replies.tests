// Each reason that the check gives is reported once, with its shortest sequence.

import system { FakeDisk }
import tasks
import ../seqfuzz { FakeTarget, Message, Outcome, Plan }
import ../src/samples { ping_protocol }
import ./harness { fuzz, replay }
import ./targets { overflow }

with seqfuzz
with Fs, Disk, FileInfo, FileControl = FakeDisk.new()

test "each reason for rejecting a reply is reported once, with its shortest sequence" {
  FakeTarget.replies["ping"] = "eh"
  report = fuzz(Plan { seed: 3 })
  expect report.findings.is_empty()
  expect report.bad_replies
      .map(bad => "{bad.reason}: {bad.messages().map(each => each.kind).join(" ")}")
      .sorted()
    == ["eh in open: login open ping", "eh in ready: login ping"]
}

test "replies are judged while a crash is being shrunk, too" {
  FakeTarget.bugs = [overflow]
  FakeTarget.replies["write"] = "eh"
  [bad] = fuzz(Plan { seed: 3, sequences: 1 }).bad_replies else panic("there's one reason")
  expect bad.messages().map(message => message.kind) == ["login", "open", "write"]
  expect FakeTarget.runs[0][..3] != bad.messages()
}

test "each reason comes with the first of the shortest sequences that got it" (seed: Int) {
  FakeTarget.bugs = [overflow]
  plan = Plan { seed, sequences: 4, length: 12 }
  report = fuzz(plan, check: (step, _) => :reject("{step.message}"))
  all_runs = copy FakeTarget.runs
  var shortest = Map<Text, List<Message>>()
  for run in all_runs {
    reply_count = replay(run).crash?.at else run.size
    for size in 1..=reply_count {
      edit known = shortest.get_or_insert("{run[size - 1]}", run[..size].list())
      if size < known.size { known = run[..size].list() }
    }
  }

  expect report.bad_replies.map(bad => (bad.reason, bad.messages().list()))
    == shortest.map((reason, messages) => (reason, messages))
}

fn number_reply(edit count: Int, _message: Message) -> Outcome<Text> {
  count += 1
  :reply("error {count}")
}

test "a reason that quotes a numbered reply doesn't fill the memory" {
  plan = Plan { seed: 1, sequences: 1, length: 2000 }
  reasons = tasks.isolated(limits: tasks.Limits { memory: 16 << 20 }, () => {
    fuzz(plan, ping_protocol, open: () => 0, send: number_reply).bad_replies.size
  })

  expect reasons == 2000
}

// How often a check's reasons come up again.
type Variety = one_in_all | one_for_each_run | one_for_each_position | all_different

fn varied_reply(edit session: (Int, Int), variety: Variety) -> Outcome<Text> {
  session.1 += 1
  (run, at) = session
  :reply(match variety {
    :one_in_all => "error"
    :one_for_each_run => "error in {run}"
    :one_for_each_position => "error at {at}"
    :all_different => "error in {run} at {at}"
  })
}

test "whatever the plan's shape and the check's reasons, memory only grows with what's sent" {
  (sequences, variety) = (each(1, 20, 400), each(Variety.all))
  plan = Plan { seed: 1, sequences, length: 4000 / sequences }
  limits = tasks.Limits { memory: 4000 * 1024 }
  reasons = tasks.isolated(limits, () => {
    report = fuzz<(Int, Int)>(
      plan,
      ping_protocol,
      open: () => (Random.below(1 << 50), 0),
      send: (edit session, _) => varied_reply(edit session, variety),
    )

    report.bad_replies.size
  })

  expect reasons == match variety {
    :one_in_all => 1
    :one_for_each_run => plan.sequences
    :one_for_each_position => plan.length
    :all_different => 4000
  }
}
