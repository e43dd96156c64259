// Keeps a campaign's time limit.

// Only `Timer.start` makes one.
pub type Timer { started: MonotonicTime, pub readonly limit: Duration? }

pub fn Timer.start(limit: Duration?) -> Timer {
  claim result.limit == limit and Clock.monotonic returned result.started

  Timer { started: Clock.monotonic(), limit }
}

pub fn Timer.is_up(self) -> Bool {
  claim if @limit is some(limit) {
    last Clock.monotonic returned now and result == (now - @started >= limit)
  } else {
    not result
  }

  @limit is some(limit) and Clock.monotonic() - @started >= limit
}
