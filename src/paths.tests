import ./samples { file_server, login, plain, write }

test "a legal sequence is traced through its states" {
  steps = trace_path(file_server(), [login(99), plain("open"), write(0, -500), plain("close")])
  expect steps.map(step => "{step.from}>{step.to}").join(" ")
    == "new>ready ready>open open>open open>ready"
  expect trace_path(file_server(), []).is_empty()
}

test "a message that has no transition is refused" {
  expect trace_path(file_server(), [login(1), write(1)]) fails IllegalMessage {
    at: 1,
    reason: :no_transition("ready", "write"),
  }

  expect trace_path(file_server(), [plain("dance")]) fails IllegalMessage {
    at: 0,
    reason: :no_transition("new", "dance"),
  }
}

test "a message needs just its declared fields, in their ranges" {
  expect trace_path(file_server(), [login(each(0, 100))]) fails IllegalMessage {
    at: 0,
    reason: :out_of_range("user"),
  }

  expect trace_path(file_server(), [plain("login")]) fails IllegalMessage {
    at: 0,
    reason: :missing_field("user"),
  }

  expect trace_path(file_server(), [
    login(1),
    Message { ..login(1), kind: "ping" },
  ]) fails IllegalMessage { at: 1, reason: :unknown_field("user") }
}

expect "{[plain("open"), write(9, -3)].list()}" == "[open, write(size=9, offset=-3)]"
