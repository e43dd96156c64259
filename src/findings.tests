import system { FakeDisk }
import ./samples { login, plain, write }

with Fs, Disk, FileInfo, FileControl = FakeDisk.new()

fn found(detail: Str) -> Finding {
  messages = [login(1), plain("open"), write(Int.max_value(), Int.min_value())].list()
  Finding {
    seed: -7,
    index: 3,
    status: :unfinished,
    messages,
    detail,
    original: messages,
    original_detail: detail,
  }
}

fn saved(name: Str) -> Finding {
  json.decode_strict<Finding>(grants.fake_folder().readable.read(name))
}

test "a finding reads back as it was saved" (detail: Text) {
  var finding = found(detail)
  save_new(edit finding, grants.fake_folder())
  expect finding.file == "crash--7-3.json" and saved(finding.file) == found(detail)
}

test "a finding only ever replaces its own file" {
  var first = found("first"), second = found("second")
  save_new(edit first, grants.fake_folder())
  save_new(edit second, grants.fake_folder())
  second.status = :shrunk
  save_again(second, grants.fake_folder())
  expect saved("crash--7-3.json") == found("first")
  expect saved("crash--7-3.2.json") == Finding { ..found("second"), status: :shrunk }
}
