import system { FakeDisk }
import ./samples { plain }

with Fs, Disk, FileInfo, FileControl = FakeDisk.new()

// Returns how many files it began to write.
fn record_ping(edit log: CrashLog, detail: Text) -> Int {
  before = Disk.draft.calls.size
  purpose: Purpose = if log.waiting.is_empty() { :planned } else { :candidate }
  log.record([Step { from: "on", message: plain("ping"), to: "on" }], detail, bug: detail, purpose)
  Disk.draft.calls.size - before
}

test "a save costs no more after many others, even where an earlier campaign left as many" {
  folder = grants.fake_folder()
  for campaign in 0..2 {
    var log = CrashLog.new(folder)
    log.begin(1, 0)
    costs = List.filled_by(30, address => record_ping(edit log, "fault at {address}"))
    expect costs[1] > 0 and costs[1..].all(cost => cost == costs[1])
    expect log.waiting[29].file == "crash-1-0.{30 * (campaign + 1)}.json"
  }
}

test "a crash doesn't take the name of the finding that's being shrunk, though that's deleted" {
  folder = grants.fake_folder()
  var log = CrashLog.new(folder)
  log.begin(1, 0)
  _ = record_ping(edit log, "overflow")
  folder.remove("crash-1-0.json")
  _ = record_ping(edit log, "stack smash")
  expect log.waiting.map(finding => finding.file) == ["crash-1-0.json", "crash-1-0.2.json"]
}
