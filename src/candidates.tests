import ./paths { trace_path }
import ./samples { file_server, login, outline, plain, write }

fn session() -> List<Step> {
  trace_path(file_server(), [
    login(5),
    plain("open"),
    write(9, 3),
    plain("ping"),
    plain("close"),
    plain("quit"),
  ])
}

fn dropping(start: Size, end: Size) -> Text {
  outline(without(file_server(), session(), start, end).map(step => step.message))
}

test "a message that nothing depends on is dropped alone" {
  expect dropping(2, 3) == "login(5) open ping close quit"
  expect dropping(1, 5) == "login(5) quit"
}

test "messages that depended on a dropped one go with it" {
  expect dropping(1, 2) == "login(5) ping quit"
  expect dropping(4, 5) == "login(5) open write(9,3) ping"
  expect dropping(0, 1) == ""
}

test "only the chosen field is changed" {
  steps = with_value(file_server(), session(), 2, Field { name: "size", low: 0, high: 4096 }, 0)
  expect outline(steps.map(step => step.message)) == "login(5) open write(0,3) ping close quit"
}
