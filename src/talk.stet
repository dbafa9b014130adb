// Handles one connection: first at the door, and then in a seat at a table.
import net
import tasks
import server/listener { Connection }
import ./command
import ./hall { Pass, Source }
import ./help
import ./outbox

const max_line_size = 256
const welcome = """
  Welcome to Tie, Dye and Shift.
  > Type: join NAME, join NAME TABLE, rejoin KEY (if you were cut off), or help
  """

const farewell = "Goodbye."

pub const options: listener.Options = listener.Options {
  idle_timeout: 10m,
  shutdown_timeout: 4s,
  files_per_connection: 0,
  memory_per_connection: 2 * outbox.max_size,
  limits: tasks.Limits { cpu: :per_slice(10s), memory: 8 << 20 },
}

pub fn handle_connection(edit connection: Connection) {
  connection.send("{welcome}\n")
  pass = find_seat(edit connection) else return
  pass.settle_in()

  // A player may wait a long time for the others. TCP keepalive drops one who is gone.
  connection.read_timeout = connection.idle_timeout
  connection.idle_timeout = forever
  serve_seat(edit connection, pass)
}

// Returns none if the visitor leaves without sitting down.
fn find_seat(edit connection: Connection) -> Pass? {
  source = Source(connection.source())
  var has_given_command = false
  loop {
    connection.mark_idle()
    line = connection.read_line(max_line_size)
    if line.trim().is_empty() { continue }
    request = command.parse(line) catch bad {
      // A client that opens with something else may be speaking another protocol.
      if bad is :unknown and not has_given_command {
        connection.send("! That isn't a command. Connect again, and type: join NAME\n")
        return none
      }

      has_given_command = true
      connection.send("! {bad.advice()}\n")
      continue
    }

    has_given_command = true
    match request {
      :join(name, table_name) => {
        return hall.join(table_name, name, source) catch refusal {
          connection.send("! {refusal.advice}\n")
          continue
        }
      }
      :rejoin(typed) => {
        if typed is some(key) and take hall.rejoin(key, source) is some(pass) { return pass }
        connection.send("! That key opens no seat. Type rejoin and your key, or: join NAME\n")
      }
      :act(_) => connection.send("! Sit down first. Type: join NAME\n")
      :help => connection.send("{help.text()}\n")
      :quit => {
        connection.send("{farewell}\n")
        return none
      }
    }
  }
}

// Every reply goes through the player's outbox, to keep its place among the table's news.
fn serve_seat(edit connection: Connection, take pass: Pass) {
  var is_line_too_long = false
  loop {
    output = pass.take_output()
    connection.send(output.text)
    if output.is_closed { return }

    connection.mark_idle()
    arrived = connection.read_line_or(
      max_line_size,
      pass.news(),
      () => pass.has_output(),
    ) catch :too_long {
      // Waiting here for the line's end would hold up the player's news, even of a lost seat. One
      // byte stays, so that the rest of the line still has to come within `read_timeout`.
      connection.skip(connection.buffered().find_or_end('\n') - 1)
      is_line_too_long = true
      continue
    }

    line = arrived else continue
    if is_line_too_long {
      is_line_too_long = false
      pass.reply("! That line is too long.")
      continue
    }

    if line.trim().is_empty() { continue }
    request = command.parse(line) catch bad {
      pass.reply("! {bad.advice()}")
      continue
    }

    match request {
      :join(_, _) | :rejoin(_) => pass.reply("! You already have a seat.")
      :act(action) => pass.act(action)
      :help => pass.reply(help.text())
      :quit => {
        // If the seat was already lost, the line that says why stays the last.
        var last_output = pass.quit()
        last_output.close(farewell)
        return connection.send(last_output.text)
      }
    }
  }
}

// The listener calls this whenever a connection ends, unless handle_connection returned normally.
pub fn send_goodbye(socket: net.Conn, reason: listener.EndReason) {
  match reason {
    :full => _ = Net.write(socket, "! The server is full. Try again later.\n")
    :draining => _ = Net.write(socket, "! The server is shutting down.\n")
    :idle => _ = Net.write(socket, "! You've been silent for too long. Goodbye.\n")
    :too_long => _ = Net.write(socket, "! That line is too long. Goodbye.\n")
    :stopped(_) | :closed | :aborted => {}
  }
}
