// What a campaign is to send, and its limits.

// It can't be 0, since a plan that sends nothing would always pass.
pub type Count = Size where it >= 1

// A sequence has `length` messages, unless it comes to a state that has no way out. At most
// `shrink_runs` runs of shrinking follow it, counting reruns and those for the bugs that it meets.
// No run begins once `time_limit` has passed since the fuzzer was called.
pub data Plan {
  seed: Int,
  sequences: Count = 100,
  length: Count = 50,
  shrink_runs: Size = 2000,
  time_limit: Duration? = none,
}
