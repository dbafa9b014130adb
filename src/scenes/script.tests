// Plays games from scripts, in which each step is a connection's name and the line that it sends.
import ./client { receive, send }

pub const five_players: [Str] = ["ann", "bob", "cy", "dee", "eve"]

pub const four_baths: [Str] = ["red", "blue", "red", "blue"]

// Plays lines such as "ann tie a 1", and returns all that each player was sent. With the tests'
// seed, the first offer has a red chevron, a yellow eye, an hourglass, a hook and an arrow.
pub fn play(script: Str) -> Map<Text, Text> {
  var heard = Map<Text, Text>()
  for step in script.lines().flat_map(line => line.split(';').list()) {
    (name, line) = step.trim().cut(' ')
    heard.get_or_insert(name, "").add(send(name, line else panic("a step needs a command")))
  }

  for name in heard.keys() { heard.get_or_insert(name, "").add(receive(name)) }
  heard
}

pub fn heard_by(name: Str, script: Str) -> Text {
  play(script).get(name) else panic("no such player")
}

pub fn all_say(names: [Str], line: Str) -> Text { names.map(name => "{name} {line}").join(";") }

// Everyone gets ready for each bath and asks for its dye, and all but the dyer are refused.
pub fn on_time(names: [Str], dyes: [Str]) -> Text {
  dyes.map(dye => "{all_say(names, "ready")};{all_say(names, "dye {dye}")}").join(";")
}
