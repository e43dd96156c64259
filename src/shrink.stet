// Shrinks a sequence that crashes the target, by dropping its messages.

import ./bench { Bench, Reproduced }
import ./candidates { without }
import ./paths { Step, is_legal }
import ./transport { Crash, Verdict }

// Returns the smallest sequence that it finds, or none if the original doesn't crash again.
pub fn shrink<Session: Owned, Reply: Owned>(
  edit bench: Bench<Session, Reply>,
  original: [Step],
  crash: Crash,
  check: fn(Step, Reply) -> Verdict,
) -> Reproduced? {
  proved require is_legal(bench.protocol, original) and crash.at < original.size
  claim if succeeds and result is some(best) {
    is_legal(bench.protocol, best.steps) and best.steps.size <= crash.at + 1
  }

  var best = try bench.reproduce(original, crash, check)
  loop {
    invariant is_legal(bench.protocol, best.steps) and best.steps.size <= crash.at + 1

    before = best.steps.size
    drop_chunks(edit bench, edit best, check)
    drop_loops(edit bench, edit best, check)
    if best.steps.size >= before { return best }
  }
}

// Makes the candidate the best sequence if it crashes the target twice in a row. One crash could be
// a fluke.
fn adopt<Session: Owned, Reply: Owned>(
  edit bench: Bench<Session, Reply>,
  edit best: Reproduced,
  candidate: [Step],
  check: fn(Step, Reply) -> Verdict,
) -> Bool {
  proved require is_legal(bench.protocol, candidate)
  claim if succeeds and result {
    is_legal(bench.protocol, best.steps) and best.steps.size <= candidate.size
  } else {
    identical(best, old best)
  }

  if candidate.is_empty() { return false }
  crash = bench.run(candidate, check) else return false
  best = bench.reproduce(candidate, crash, check) else return false
  true
}

// Tries dropping chunks whose sizes are powers of two, from the largest down to single messages.
fn drop_chunks<Session: Owned, Reply: Owned>(
  edit bench: Bench<Session, Reply>,
  edit best: Reproduced,
  check: fn(Step, Reply) -> Verdict,
) {
  proved require is_legal(bench.protocol, best.steps)
  claim is_legal(bench.protocol, best.steps) and best.steps.size <= old best.steps.size

  for power in reverse 0..best.steps.size.bit_width() {
    invariant is_legal(bench.protocol, best.steps) and best.steps.size <= old best.steps.size

    size = 1 << power
    var start = 0
    while start + size <= best.steps.size {
      invariant is_legal(bench.protocol, best.steps) and best.steps.size <= old best.steps.size

      candidate = without(bench.protocol, best.steps, start, start + size)

      // Chunks overlap by half, so that every pair of neighbors gets a turn.
      if not adopt(edit bench, edit best, candidate, check) { start += size.ceil_div(2) }
    }
  }
}

// Tries dropping each stretch that comes back to the state where it began, which chunks only fit by
// luck.
fn drop_loops<Session: Owned, Reply: Owned>(
  edit bench: Bench<Session, Reply>,
  edit best: Reproduced,
  check: fn(Step, Reply) -> Verdict,
) {
  proved require is_legal(bench.protocol, best.steps)
  claim is_legal(bench.protocol, best.steps) and best.steps.size <= old best.steps.size

  var start = 0
  while start < best.steps.size {
    invariant is_legal(bench.protocol, best.steps) and best.steps.size <= old best.steps.size

    // Loops of one or two messages have been tried as chunks.
    if loop_size(best.steps[start..]) is some(size) and size > 2 {
      candidate = without(bench.protocol, best.steps, start, start + size)
      if adopt(edit bench, edit best, candidate, check) { continue }
    }

    start += 1
  }
}

// How many of these steps it takes to come back to the state that they began in.
fn loop_size(steps: [Step]) -> Int? {
  steps.find_where(step => step.to == steps[0].from).map(at => at + 1)
}
