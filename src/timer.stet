// Keeps a campaign's time limit.

pub type Timer { started: MonotonicTime, pub readonly limit: Duration? }

pub fn Timer.start(limit: Duration?) -> Timer { Timer { started: Clock.monotonic(), limit } }

pub fn Timer.is_up(self) -> Bool {
  @limit is some(limit) and Clock.monotonic() - @started >= limit
}
