// A slow, plain model of a campaign, which shares no logic with the package. Its protocol has one
// state, and one kind of message, `set`, whose field `v` starts at 0. A sequence has at most 7.
// Each run takes a second.

import ../seqfuzz { Crash, Finding, FoundBug, Message, Plan, Status }

// How a flaky target crashes in each run, whatever it's sent. It survives any run that ends before
// that crash's position, and all those that come after the script's end.
pub type Script = List<Crash?>

pub fn before_at(detail: Str) -> Text { detail.cut_text(" at ").0 }

pub data Model {
  plan: Plan,
  script: Script,
  runs: List<List<Message>> = [],
  findings: List<Finding> = [],
  bugs: List<FoundBug> = [],
  sequences_left_out: Size = 0,
  last_planned_run: Size = 0,
  first_met_in_reruns: List<Text> = [],
}

pub fn Model.fuzz(edit self, index: Size, messages: [Message]) {
  if not @has_time_left() {
    @sequences_left_out += 1
    return
  }

  @last_planned_run = @runs.size
  crash = @send(messages) else return
  var at = @findings.size
  is_repeat = @findings.any(
    each => each.bug == before_at(crash.detail) and each.status is (:shrunk | :out_of_runs)
  )
  if not is_repeat { @add_finding(index, :unfinished, crash) }
  for edit bug in @bugs {
    if bug.name == before_at(crash.detail) { bug.sequences.push(index) }
  }

  if is_repeat { return }
  @shrink(at)
  while at + 1 < @findings.size {
    at += 1
    if @has_runs_left() and not @first_met_in_reruns.has(@findings[at].bug) { @shrink(at) }
  }
}

fn Model.has_time_left(self) -> Bool {
  if @plan.time_limit is some(limit) { @runs.size * 1s < limit } else { true }
}

fn Model.has_runs_left(self) -> Bool {
  @has_time_left() and @runs[@last_planned_run + 1..].size < @plan.shrink_runs
}

type NoRunLeft {}

fn Model.send(edit self, messages: [Message]) -> Crash? {
  crash = @script.get(@runs.size) else none
  if crash is some(due) and due.at < messages.size {
    @runs.push(messages[..due.at + 1].list())
    return due
  }

  @runs.push(messages.list())
  none
}

// Gives the latest run a finding.
fn Model.add_finding(edit self, index: Size, status: Status, crash: Crash) {
  number = @findings.count(each => each.index == index) + 1
  sent = copy @runs[@runs.size - 1]
  name = before_at(crash.detail)
  file = "crash-{@plan.seed}-{index}{if number == 1 { "" } else { ".{number}" }}.json"
  if @bugs.all(bug => bug.name != name) { @bugs.push(FoundBug { name, file }) }
  @findings.push(Finding {
    seed: @plan.seed,
    index,
    status,
    bug: name,
    messages: sent,
    detail: crash.detail,
    original: sent,
    original_detail: crash.detail,
    file,
  })
}

// In these, `at` is the position of the finding in hand.
fn Model.send_for(edit self, at: Size, messages: [Message], is_rerun: Bool) -> Crash? {
  if not @has_runs_left() { fail NoRunLeft {} }
  crash = try @send(messages)
  if @findings.all(each => each.bug != before_at(crash.detail)) {
    @add_finding(@findings[at].index, :met_while_shrinking, crash)
    if is_rerun { @first_met_in_reruns.push(before_at(crash.detail)) }
  }

  crash
}

fn Model.confirm(edit self, at: Size, messages: [Message], detail: Str) -> Bool {
  for _ in 0..2 {
    again = @send_for(at, messages, is_rerun: true) else return false
    if before_at(again.detail) == @findings[at].bug {
      @findings[at].messages = messages.list()
      @findings[at].detail = if again.at + 1 == messages.size { again.detail } else { detail }
      return true
    }
  }

  false
}

fn Model.attempt(edit self, at: Size, candidate: [Message]) -> Bool {
  if candidate.is_empty() { return false }
  crash = @send_for(at, candidate, is_rerun: false) else return false
  before_at(crash.detail) == @findings[at].bug
    and @confirm(at, candidate[..crash.at + 1], crash.detail)
}

fn Model.shrink(edit self, at: Size) {
  status = @search(at) catch NoRunLeft(_) { Status.out_of_runs }
  @findings[at].status = status
  if status == :not_reproduced { return }
  for edit bug in @bugs {
    if bug.name == @findings[at].bug { bug.file = @findings[at].file }
  }
}

fn Model.search(edit self, at: Size) -> Status {
  finding = copy @findings[at]
  if not @confirm(at, finding.original, finding.original_detail) { return :not_reproduced }
  loop {
    before = bulk(@findings[at].messages)
    @drop_chunks(at)
    for position in 0..@findings[at].messages.size { @lower(at, position) }
    if bulk(@findings[at].messages) >= before { return :shrunk }
  }
}

fn Model.drop_chunks(edit self, at: Size) {
  for size in [4, 2, 1] {
    var start = 0
    while start + size <= @findings[at].messages.size {
      best = copy @findings[at].messages
      if not @attempt(at, best[..start] + best[start + size..]) { start += max(size / 2, 1) }
    }
  }
}

fn Model.lower(edit self, at: Size, position: Size) {
  var crashing = value_of(@findings[at].messages.get(position) else return)
  var harmless = 0, value = 0
  while value != crashing and position < @findings[at].messages.size {
    var candidate = copy @findings[at].messages
    candidate[position].fields["v"] = value
    if @attempt(at, candidate) { crashing = value } else { harmless = value }
    value = (harmless + crashing).ceil_div(2)
  }
}

fn value_of(message: Message) -> Int { message.fields.get("v") else panic("a set has a value") }

fn bulk(messages: [Message]) -> Int { messages.sum(each => 1 + Size(value_of(each)).bit_width()) }
