// How a scene talks to the server. Most name their connections, and the first use of a name opens
// one. `send` and `receive` take a tenth of a second if something arrives, and a second if not.
import net
import tasks
import server/scenarios { wait, write_bytes }

// Sends a line on the named connection, which stays open, and returns what arrives.
pub fn send(connection: Str, line: Str) -> Text {
  write_bytes(connection, "{line}\n", 1s).bytes().utf8_lossy()
}

pub fn receive(connection: Str) -> Text { write_bytes(connection, "", 1s).bytes().utf8_lossy() }

// Returns what's left to read on a connection that the server has closed.
pub fn last_words(connection: Str) -> Text {
  reply = write_bytes(connection, "", 1s)
  expect reply.is_closed()
  reply.bytes().utf8_lossy()
}

// Opens a connection, and returns what it's sent after the server's greeting.
pub fn rejoin(connection: Str, key: Str) -> Text {
  _ = receive(connection)
  send(connection, "rejoin {key}")
}

pub fn wait_until(time: MonotonicTime) {
  expect Clock.monotonic() <= time
  wait(time - Clock.monotonic())
}

// A connection for a test that sets its own pace, since `send` waits for the server to fall silent.
pub fn dial(lines: Str) -> net.Conn {
  connection = net.connect("127.0.0.1", scenarios.port)
  connection.add("{lines}\n".bytes)
  connection
}

// Reads at most `pace` bytes every 10 ms, until the marker has come.
pub fn read_until(connection: net.Conn, marker: Str, pace: Int = 1 << 20) -> Text {
  var heard = List<u8>()
  loop {
    start = max(0, heard.size - marker.size)
    expect Net.read(connection, edit heard, pace) is :ok(_)
    if heard[start..].contains(marker) { return heard.utf8_lossy() }
    _ = tasks.sleep(10ms)
  }
}

// The server closes its own side once it has dealt with the drop.
pub fn hang_up(connection: net.Conn) {
  _ = Net.shutdown(connection)
  while connection.next() is not none {}
}
