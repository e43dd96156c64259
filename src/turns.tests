import grants
import runs
import system { FakeDisk }
import ../seqfuzz { FakeTarget, fake_transport }
import ../tests/targets { three_bugs }
import ./paths { trace_path }
import ./samples { set, set_protocol }

with seqfuzz
with Fs, Disk, FileInfo, FileControl = FakeDisk.new()

test "a met bug is left as it is if the time runs out while its first run is being prepared" {
  FakeTarget.bugs = three_bugs
  runs.keeping(() => {
    (transport, folder) = (fake_transport(), grants.fake_folder())
    var bench = Bench.new(set_protocol, transport, folder, time_limit: 1m)
    bench.allow_runs(10)
    _ = bench.run(trace_path(set_protocol, [set(500)]), :candidate, (_, _) => :accept, name => name)
    met = bench.crashes.take_next() else panic("the candidate has met a bug")

    // The clock is read before the run is prepared, and again before it would begin.
    now = Clock.monotonic()
    Clock.monotonic.answer_next(now)
    Clock.monotonic.answer_next(now + 1h)
    expect take_turn(edit bench, met, (_, _) => :accept, name => name) == met
  })

  expect FakeTarget.runs.size == 1
}
