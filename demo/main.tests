import fake_net
import seqfuzz { Bug, FakeTarget, Trigger, fake_transport }
import system { FakeDisk }

with seqfuzz
with Fs, Disk, FileInfo, FileControl = FakeDisk.new()

test "the declaration reaches a close after a large write" {
  large_write = Trigger { kind: "write", fields: [Field { name: "size", low: 900, high: 1000 }] }
  FakeTarget.bugs = [Bug { detail: "overflow", triggers: [large_write, Trigger { kind: "close" }] }]
  report = runs.keeping(() => {
    fuzzer = Fuzzer { protocol: file_protocol(), transport: fake_transport() }
    fuzzer.run(Plan { seed: 1, sequences: 10 }, grants.fake_folder(), check_reply)
  })

  expect report.findings[0].messages.map(request_line) == ["login", "open", "write 900", "close"]
}

test "a daemon that resets the connection between two messages has crashed" with fake_net {
  listener = net.listen("127.0.0.1", 7000)
  var session = connect(7000)
  fake_net.reset_connections()
  _ = tasks.sleep(1s)
  expect send(edit session, Message { kind: "login" }) == :crash("it hung up")
}

type Death = close | reset | silence | close_in_mid_reply

fn die(take client: net.Conn, death: Death) {
  match death {
    :close => {}
    :reset => fake_net.reset_connections()
    :silence => _ = fake_net.silence_connections(7000)
    :close_in_mid_reply => client.add("o")
  }
}

test "however and whenever the daemon dies, that's a crash" with fake_net {
  (death, delay) = (each(Death.all), each(0s, 1s, 2s))
  listener = net.listen("127.0.0.1", 7000)
  var session = connect(7000)
  (outcome, _) = tasks.all(
    () => {
      _ = tasks.sleep(1s)
      send(edit session, Message { kind: "login" })
    },
    () => {
      :ok(client) = listener.next_client() else panic("the session has connected")
      _ = tasks.sleep(delay)
      die(client, death)
    },
  )

  expect outcome == :crash(if death == :silence { "it stopped answering" } else { "it hung up" })
}
