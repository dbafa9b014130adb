// Plays games from scripts such as "ann tie a 1; bob ready". Each step is the name of a connection,
// and the line that it sends.
import server/scenarios { close }
import ../helpers { key_in }
import ./client { receive, send }

pub const two_players: [Str] = ["ann", "bob"]
pub const three_players: [Str] = ["ann", "bob", "cy"]
pub const five_players: [Str] = ["ann", "bob", "cy", "dee", "eve"]
pub const four_baths: [Str] = ["red", "blue", "red", "blue"]
pub const six_baths: [Str] = ["red", "blue", "red", "blue", "red", "blue"]

// All that each connection in a script was sent.
pub type Heard = Map<Text, Text>

pub data Game { started: MonotonicTime, heard: Heard }

pub fn Game.heard_by(self, name: Str) -> Text { @heard.get(name) else panic("no such player") }

pub fn Game.key_of(self, name: Str) -> Text { key_in(@heard_by(name)) }

// Seats these players in order, has the first type `start`, and plays the script. With the tests'
// seed, the first offer has a red chevron, a yellow eye, an hourglass, a hook and an arrow.
// This can take a few seconds, so a scene that sets its own pace types `start` itself.
pub fn start_game(names: [Str], script: Str = "", table_name: Str = "") -> ignorable Game {
  var heard = Heard()
  send_steps(edit heard, joins(names, table_name))
  started = Clock.monotonic()
  send_steps(edit heard, "{names[0]} start; {script}")
  catch_up(edit heard)
  Game { started, heard }
}

pub fn sit_down(names: [Str], table_name: Str = "") -> ignorable Heard {
  play(joins(names, table_name))
}

fn joins(names: [Str], table_name: Str) -> Text {
  names.map(name => "{name} join {name} {table_name}").join(";")
}

pub fn play(script: Str) -> ignorable Heard {
  var heard = Heard()
  send_steps(edit heard, script)
  catch_up(edit heard)
  heard
}

pub fn heard_by(name: Str, script: Str) -> Text {
  play(script).get(name) else panic("no such player")
}

pub fn steps_of(script: Str) -> List<Text> {
  script.replace("\n", ";").split(';').map(step => "{step.trim()}").filter(step => step != "")
}

fn send_steps(edit heard: Heard, script: Str) {
  for step in steps_of(script) {
    (name, line) = step.cut(' ')
    heard.get_or_insert(name, "").add(send(name, line else panic("a step needs a command")))
  }
}

// This leaves nothing unread on the script's connections.
fn catch_up(edit heard: Heard) {
  for name in heard.keys() { heard.get_or_insert(name, "").add(receive(name)) }
}

pub fn all_say(names: [Str], line: Str) -> Text { names.map(name => "{name} {line}").join(";") }

// Everyone gets ready for each bath and asks for its dye, and all but the dyer are refused.
pub fn on_time(names: [Str], dyes: [Str]) -> Text {
  dyes.map(dye => "{all_say(names, "ready")};{all_say(names, "dye {dye}")}").join(";")
}

// Ann saves an eye for the yellow bath and a chevron from all but the red. Bob ties one hook.
pub const busy_game = """
  ann tie d-f 5; ann tie e 7; bob tie b 8-9; bob tie c 9; ann ready; bob ready; ann dye red
  ann tie a-c 3-4; ann ready; bob ready; bob dye blue
  ann untie 1; ann untie 2; ann look; ann ready; bob ready; ann dye yellow
  ann tie d-f 5; ann tie e 7; ann ready; bob ready; bob dye red
  ann slide b right; ann slide e left 1; ann slide e left 4; ann ready
  """

// Visitors come and go until Bob, who reads nothing, has more news than his socket holds.
// Returns his key.
pub fn block_bob() -> ignorable Text {
  key = key_in(sit_down(two_players).get("bob") else panic("he sat down"))
  for visit in 0..500 {
    _ = send("visitor{visit}", "join visitor{visit}\nquit")
    close("visitor{visit}")
    if visit % 100 == 99 { _ = receive("ann") }
  }

  key
}

// Ann makes a white chevron, and Bob a red one. All that's left is for Ann to be ready.
pub const chevron_game = """
  ann tie a-c 5-6; ann ready; bob ready; ann dye red
  bob tie d-f 9-10; ann ready; bob ready; bob dye yellow
  ann ready; bob ready; ann dye red
  ann ready; bob ready; bob dye yellow
  ann slide b right 1; bob slide e right 1; bob ready
  """
