// Shrinks a sequence that crashes the target, by dropping and simplifying its messages.

import ./bench { Bench, LimitReached, Reproduced, fails_to_confirm, was_given, was_rerun }
import ./candidates { has_field, with_value, without }
import ./crash_log { NamedCrash, has_logged, has_saved_each_crash }
import ./findings { save_new }
import ./mutate { magnitude_bits, simplest_value }
import ./paths { Step, is_legal }
import ./protocol { Field }
import ./transport { Verdict, deliver }

// The best sequence is the one that it was, or another that has crashed the target with the same
// bug, and again when it was rerun.
spec fn is_kept_or_confirmed(earlier: Reproduced, best: Reproduced) -> Bool {
  best.bug == earlier.bug
    and (identical(best, earlier)
      or (was_rerun(best) and was_given(best.steps, best.detail, best.bug)))
}

// What holds between any two runs of shrinking, however far it has got.
spec fn is_on_track<Session: Owned, Reply: Owned>(
  old_bench: Bench<Session, Reply>,
  bench: Bench<Session, Reply>,
  old_best: Reproduced,
  best: Reproduced,
) -> Bool {
  deliver never failed
    and bench.is_up_to_date(old_bench)
    and is_kept_or_confirmed(old_best, best)
    and has_logged(old_bench.crashes, bench.crashes)
}

// Looks for a smaller sequence with the crash's bug, and fails with `LimitReached` if that takes
// more runs or time than the bench has left. Either way, `best` is the smallest that a rerun has
// confirmed. It stays none if not even the original was.
pub fn shrink<Session: Owned, Reply: Owned>(
  edit bench: Bench<Session, Reply>,
  edit best: Reproduced?,
  original: [Step],
  crash: NamedCrash,
  check: fn(Step, Reply) -> Verdict,
  name_bug: fn(Text) -> Text,
) {
  proved require best is none and is_legal(bench.protocol, original) and crash.at < original.size
  claim if succeeds or fails LimitReached(_) {
    deliver never failed and has_logged(old bench.crashes, bench.crashes)
  }

  claim bench.is_up_to_date(old bench)
  claim before deliver(protocol: followed) { (old bench).may_send(followed) }
  claim save_new failed _ or has_saved_each_crash(old bench.crashes.bugs)
  claim if (succeeds or fails LimitReached(_)) and best is some(found) {
    is_legal(bench.protocol, found.steps)
      and found.steps.size <= crash.at + 1
      and found.bug == crash.bug
      and was_rerun(found)
      and (was_given(found.steps, found.detail, found.bug)
        or (identical(found.steps[..], original[..crash.at + 1]) and found.detail == crash.detail))
  }

  claim if succeeds and best is none {
    any deliver(steps: sent) returned run {
      identical(sent, original[..crash.at + 1]) and fails_to_confirm(run, crash.bug)
    }
  }

  best = bench.reproduce(original, crash, check, name_bug)
  prove has_logged(old bench.crashes, bench.crashes)
  if edit best is some(found) { run_rounds(edit bench, edit found, check, name_bug) }
}

// Tries each way of shrinking in turn, until a whole round gains nothing.
fn run_rounds<Session: Owned, Reply: Owned>(
  edit bench: Bench<Session, Reply>,
  edit best: Reproduced,
  check: fn(Step, Reply) -> Verdict,
  name_bug: fn(Text) -> Text,
) {
  proved require is_legal(bench.protocol, best.steps)
  claim if succeeds or fails LimitReached(_) { is_on_track(old bench, bench, old best, best) }
  claim bench.is_up_to_date(old bench)
  claim before deliver(protocol: followed) { (old bench).may_send(followed) }
  claim save_new failed _ or has_saved_each_crash(old bench.crashes.bugs)

  claim is_legal(bench.protocol, best.steps) and best.steps.size <= old best.steps.size

  loop {
    invariant is_legal(bench.protocol, best.steps) and best.steps.size <= old best.steps.size
    invariant is_on_track(old bench, bench, old best, best)

    before = bulk(best.steps)
    drop_chunks(edit bench, edit best, check, name_bug)
    prove has_logged(old bench.crashes, bench.crashes)
    drop_loops(edit bench, edit best, check, name_bug)
    prove has_logged(old bench.crashes, bench.crashes)
    simplify_fields(edit bench, edit best, check, name_bug)
    prove has_logged(old bench.crashes, bench.crashes)
    if bulk(best.steps) >= before { return }
  }
}

// Counts the messages and the bits in their values. Only a round that lowers this earns another,
// since two fields that must stay close to each other could otherwise creep down from 2^63 a few at
// a time.
fn bulk(steps: [Step]) -> Int {
  steps.sum(step => 1 + step.message.fields.values().sum(magnitude_bits))
}

// Makes the candidate the best sequence if it crashes the target with the same bug, and a rerun
// confirms that. One crash could be a fluke.
fn adopt<Session: Owned, Reply: Owned>(
  edit bench: Bench<Session, Reply>,
  edit best: Reproduced,
  candidate: [Step],
  check: fn(Step, Reply) -> Verdict,
  name_bug: fn(Text) -> Text,
) -> Bool {
  proved require is_legal(bench.protocol, candidate)
  claim if succeeds or fails LimitReached(_) { is_on_track(old bench, bench, old best, best) }
  claim bench.is_up_to_date(old bench)
  claim before deliver(protocol: followed) { (old bench).may_send(followed) }
  claim save_new failed _ or has_saved_each_crash(old bench.crashes.bugs)

  claim if succeeds and result {
    is_legal(bench.protocol, best.steps)
      and best.steps.size <= candidate.size
      and identical(best.steps[..], candidate[..best.steps.size])
  } else {
    identical(best, old best)
  }

  if candidate.is_empty() { return false }
  crash = bench.run(candidate, :candidate, check, name_bug) else return false
  if crash.bug != best.bug { return false }

  // The crash that's about to be rerun gave these messages their detail.
  prove was_given(candidate[..crash.at + 1], crash.detail, crash.bug)
  best = bench.reproduce(candidate, crash, check, name_bug) else return false
  true
}

// Tries dropping chunks whose sizes are powers of two, from the largest down to single messages.
fn drop_chunks<Session: Owned, Reply: Owned>(
  edit bench: Bench<Session, Reply>,
  edit best: Reproduced,
  check: fn(Step, Reply) -> Verdict,
  name_bug: fn(Text) -> Text,
) {
  proved require is_legal(bench.protocol, best.steps)
  claim if succeeds or fails LimitReached(_) { is_on_track(old bench, bench, old best, best) }
  claim bench.is_up_to_date(old bench)
  claim before deliver(protocol: followed) { (old bench).may_send(followed) }
  claim save_new failed _ or has_saved_each_crash(old bench.crashes.bugs)

  claim is_legal(bench.protocol, best.steps) and best.steps.size <= old best.steps.size

  for power in reverse 0..best.steps.size.bit_width() {
    invariant is_legal(bench.protocol, best.steps) and best.steps.size <= old best.steps.size
    invariant is_on_track(old bench, bench, old best, best)

    size = 1 << power
    var start = 0
    while start + size <= best.steps.size {
      invariant is_legal(bench.protocol, best.steps) and best.steps.size <= old best.steps.size
      invariant is_on_track(old bench, bench, old best, best)

      candidate = without(bench.protocol, best.steps, start, start + size)

      // Chunks overlap by half, so that every pair of neighbors gets a turn.
      if not adopt(edit bench, edit best, candidate, check, name_bug) { start += size.ceil_div(2) }
    }
  }
}

// Tries dropping each stretch that comes back to the state where it began, which chunks only fit by
// luck.
fn drop_loops<Session: Owned, Reply: Owned>(
  edit bench: Bench<Session, Reply>,
  edit best: Reproduced,
  check: fn(Step, Reply) -> Verdict,
  name_bug: fn(Text) -> Text,
) {
  proved require is_legal(bench.protocol, best.steps)
  claim if succeeds or fails LimitReached(_) { is_on_track(old bench, bench, old best, best) }
  claim bench.is_up_to_date(old bench)
  claim before deliver(protocol: followed) { (old bench).may_send(followed) }
  claim save_new failed _ or has_saved_each_crash(old bench.crashes.bugs)

  claim is_legal(bench.protocol, best.steps) and best.steps.size <= old best.steps.size

  var start = 0
  while start < best.steps.size {
    invariant is_legal(bench.protocol, best.steps) and best.steps.size <= old best.steps.size
    invariant is_on_track(old bench, bench, old best, best)

    // Loops of one or two messages have been tried as chunks.
    if loop_size(best.steps[start..]) is some(size) and size > 2 {
      candidate = without(bench.protocol, best.steps, start, start + size)
      if adopt(edit bench, edit best, candidate, check, name_bug) { continue }
    }

    start += 1
  }
}

// How many of these steps it takes to come back to the state that they began in.
fn loop_size(steps: [Step]) -> Int? {
  steps.find_where(step => step.to == steps[0].from).map(at => at + 1)
}

fn simplify_fields<Session: Owned, Reply: Owned>(
  edit bench: Bench<Session, Reply>,
  edit best: Reproduced,
  check: fn(Step, Reply) -> Verdict,
  name_bug: fn(Text) -> Text,
) {
  proved require is_legal(bench.protocol, best.steps)
  claim if succeeds or fails LimitReached(_) { is_on_track(old bench, bench, old best, best) }
  claim bench.is_up_to_date(old bench)
  claim before deliver(protocol: followed) { (old bench).may_send(followed) }
  claim save_new failed _ or has_saved_each_crash(old bench.crashes.bugs)

  claim is_legal(bench.protocol, best.steps) and best.steps.size <= old best.steps.size

  for at in 0..best.steps.size {
    invariant is_legal(bench.protocol, best.steps) and best.steps.size <= old best.steps.size
    invariant is_on_track(old bench, bench, old best, best)

    // A simpler value may crash the target sooner, which leaves fewer messages.
    if at >= best.steps.size { return }
    kind = copy best.steps[at].message.kind
    fields = copy bench.protocol.fields_of(kind)
    for field in fields {
      invariant is_legal(bench.protocol, best.steps) and best.steps.size <= old best.steps.size
      invariant is_on_track(old bench, bench, old best, best)
      invariant at < best.steps.size and best.steps[at].message.kind == kind

      simplify_field(edit bench, edit best, at, field, check, name_bug)
      if at >= best.steps.size { return }
    }
  }
}

// Tries the field's simplest value, and then searches by halves between that and the one it has.
fn simplify_field<Session: Owned, Reply: Owned>(
  edit bench: Bench<Session, Reply>,
  edit best: Reproduced,
  at: Size,
  field: Field,
  check: fn(Step, Reply) -> Verdict,
  name_bug: fn(Text) -> Text,
) {
  proved require is_legal(bench.protocol, best.steps) and at < best.steps.size
  proved require has_field(bench.protocol, best.steps[at].message.kind, field)
  claim if succeeds or fails LimitReached(_) { is_on_track(old bench, bench, old best, best) }
  claim bench.is_up_to_date(old bench)
  claim before deliver(protocol: followed) { (old bench).may_send(followed) }
  claim save_new failed _ or has_saved_each_crash(old bench.crashes.bugs)

  claim is_legal(bench.protocol, best.steps) and best.steps.size <= old best.steps.size
  claim if at < best.steps.size {
    best.steps[at].message.kind == (old best).steps[at].message.kind
  }

  var crashing =
    best.steps[at].message.fields.get(field.name) else panic("a legal message has its fields")
  var harmless = simplest_value(field), value = harmless
  while value != crashing and at < best.steps.size {
    invariant is_legal(bench.protocol, best.steps) and best.steps.size <= old best.steps.size
    invariant is_on_track(old bench, bench, old best, best)
    invariant if at < best.steps.size {
      best.steps[at].message.kind == (old best).steps[at].message.kind
    }

    invariant [crashing, harmless, value].all(each => field.low <= each <= field.high)

    candidate = with_value(bench.protocol, best.steps, at, field, value)
    if adopt(edit bench, edit best, candidate, check, name_bug) {
      crashing = value
    } else {
      harmless = value
    }

    // This rounds toward `crashing`, so the search ends when the two are neighbors.
    value = Int(crashing + (i128(harmless) - crashing) / 2)
  }
}
