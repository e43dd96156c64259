// Tests a device or a daemon with odd but legal sequences of messages, and shrinks those that crash
// it.

pub module
