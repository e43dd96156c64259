// Says where a cancel can arrive. Another task's cancel, or a signal's, only arrives at a wait, and
// a transport may have none. So the package calls `make_way`:
// - before each run, which is left to the callers of `deliver`,
// - before each `send`,
// - and once a crash has been saved, or a replay has waited after one.
//
// `deliver` mustn't make way at two points, where it calls `fail_if_canceled` instead:
// - Before `open`. A campaign has just found that there's time left, and other tasks could use that
//   up. So the campaign makes way first, and then reads the clock.
// - Just after `send`. A cancel that has arrived by then may have ended one of the transport's
//   waits, which looks like the target's silence, so the outcome isn't believed. But a cancel that
//   arrived by making way would have come after a real crash, and would lose it.

import io
import tasks

// Lets other tasks run, which may take any time, and then fails if this one is canceled or past its
// deadline.
pub fn make_way() {
  if not tasks.yield_now() { fail canceled() }
}

// Fails at a cancel that has already arrived, and lets no other task run.
pub fn fail_if_canceled() {
  if tasks.is_canceled() { fail canceled() }
}

// A signal such as Ctrl-C may have killed the target, and not have reached this task yet. A
// campaign gives it as long as the crash takes to save. A replay saves nothing, so it calls this.
pub fn wait_for_signal() {
  _ = tasks.sleep(50ms)
  make_way()
}

fn canceled() -> io.Error { io.Error { path: "the target", reason: :canceled } }
