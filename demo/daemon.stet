// A toy file server with two planted bugs, which stands in for the daemon that you'd really test.
// Its requests and replies are lines of text, and it "crashes" by hanging up.

import net
import streams
import tasks

const buffer_size = 1024

// Serves clients until its task is canceled.
pub fn serve(listener: net.Conn) {
  tasks.workers(
    () => listener.next_client(),
    client => {
      serve_client(client) catch e { Log.line("the daemon lost a client: {e}") }
    },
  )
}

fn serve_client(client: net.Conn) {
  var lines = streams.LineReader.new_fail_fast(100), buffered = 0
  while client.next_line(edit lines) {
    (command, argument) = lines.line().cut(' ')
    size = argument?.to_int() else 0
    if command == "write" { buffered += size }
    if command == "close" {
      if buffered > buffer_size { return }
      buffered = 0
    }

    client.add(if command == "write" and size == 0 { "error\n" } else { "ok\n" })
  }
}
