import tasks

test "the time is up at the very moment of the limit" {
  timer = Timer.start(1s)
  _ = tasks.sleep(1s - 1ms)
  expect not timer.is_up()
  _ = tasks.sleep(1ms)
  expect timer.is_up()
}

test "with no limit, it's never up" {
  timer = Timer.start(none)
  _ = tasks.sleep(100_000h)
  expect not timer.is_up()
}
