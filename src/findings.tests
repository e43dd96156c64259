import system { FakeDisk }
import ./samples { login, plain, write }

with Fs, Disk, FileInfo, FileControl = FakeDisk.new()

fn found(detail: Str) -> Finding {
  messages = [login(1), plain("open"), write(Int.max_value(), Int.min_value())].list()
  Finding {
    seed: -7,
    index: 3,
    status: :unfinished,
    messages,
    detail,
    original: messages,
    original_detail: detail,
  }
}

fn saved(name: Str) -> Finding {
  json.decode_strict<Finding>(grants.fake_folder().readable.read(name))
}

// Saves it as a sequence's first finding, and returns the number that it took.
fn save_first(edit finding: Finding) -> Size {
  var last_number: Size = 0
  save_new(edit finding, grants.fake_folder(), edit last_number)
  last_number
}

test "a finding reads back as it was saved" (detail: Text) {
  var finding = found(detail)
  _ = save_first(edit finding)
  expect finding.file == "crash--7-3.json" and saved(finding.file) == found(detail)
}

test "each part of any finding is in its file" (finding: Finding) {
  expect json.decode_strict<Finding>(contents(finding)) == Finding { ..finding, file: "" }
}

test "a finding only ever replaces its own file" {
  var first = found("first"), second = found("second")
  _ = save_first(edit first)
  var last_number = save_first(edit second)
  _ = save_again(
    Finding { ..second, status: :shrunk },
    second,
    grants.fake_folder(),
    edit last_number,
  )
  expect saved("crash--7-3.json") == found("first")
  expect saved("crash--7-3.2.json") == Finding { ..found("second"), status: :shrunk }
}

test "saves that overlap in any way each get a file of their own" {
  gap = Duration.from_ms(each(0..40))
  findings = tasks.map_index(3, turn => {
    _ = tasks.sleep(gap * turn)
    var finding = found("{turn}")
    var last_number = save_first(edit finding)
    expect save_again(finding, finding, grants.fake_folder(), edit last_number) == finding
    finding
  })

  for turn, finding in findings { expect saved(finding.file) == found("{turn}") }
}

test "however a finished finding's save overlaps a collector and another fuzzer, both are kept" {
  folder = grants.fake_folder()
  var first = found("first")
  var last_number = save_first(edit first)
  lead = 500us * each(-60..60)
  (finished, other) = tasks.all(
    () => {
      _ = tasks.sleep(1s)
      save_again(Finding { ..first, status: :shrunk }, first, folder, edit last_number)
    },
    () => {
      _ = tasks.sleep(1s - lead)
      folder.rename(first.file, "collected", durable: false)
      var finding = found("other")
      _ = save_first(edit finding)
      finding
    },
  )

  expect saved(other.file) == found("other")
  expect ["collected", finished.file].any(
    file => Finding { ..saved(file), file: finished.file } == finished
  )
}

test "what can't be read is left alone, and the finding takes the next free name" {
  folder = grants.fake_folder()
  var first = found("first")
  _ = save_first(edit first)
  if each(false, true) {
    Disk.denied = [first.file]
  } else {
    folder.remove(first.file)
    folder.make_folders(first.file)
  }

  var last_number: Size = 4
  finished = save_again(Finding { ..first, status: :shrunk }, first, folder, edit last_number)
  expect last_number == 5
  expect finished.file == "crash--7-3.5.json" and saved(finished.file).status == :shrunk
}

test "a file from before bugs had names still reads, with an empty bug" {
  text = """
    \{
      "seed": 5, "index": 0, "status": "shrunk",
      "messages": [\{"kind": "ping", "fields": \{}}], "detail": "assert",
      "original": [\{"kind": "quit", "fields": \{}}], "original_detail": "overflow"
    }
    """
  expect json.decode_strict<Finding>(text) == Finding {
    seed: 5,
    index: 0,
    status: :shrunk,
    bug: "",
    messages: [plain("ping")],
    detail: "assert",
    original: [plain("quit")],
    original_detail: "overflow",
  }
}
