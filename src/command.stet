// Reads the lines that players type.
import ./color { Dye }
import ./game { Move }
import ./room { Action }
import ./seat_key { SeatKey }
import ./warp { Thread, Tie, cord_count, slack, thread_length }

const max_name_size = 16
const max_slide = 2 * slack
const default_table = "main"

// A `rejoin` without a well-formed key is still a command, and is refused like any wrong key.
pub type Command = join(name: Text, table_name: Text) | rejoin(SeatKey?) | act(Action) | help | quit

// A misused command is a known word with the wrong things after it.
pub type BadLine = unknown | misused(usage: Text)

pub fn BadLine.advice(self) -> Text {
  match self {
    :unknown => "That isn't a command. Type: help"
    :misused(usage) => usage
  }
}

table Verb | usage: Str {
  join     | "Type: join NAME, or join NAME TABLE. Each is 1 to 16 letters or digits."
  rejoin   | ""  // can't be misused
  start    | "Type just: start"
  look     | "Type: look, or look NAME. A name is 1 to 16 letters or digits."
  tie      | "Name threads from a to f and cells from 1 to 16, as in: tie a-c 5-6"
  untie    | "Name a cord from 1 to 5, as in: untie 1"
  ready    | "Type just: ready"
  dye      | "Choose red, yellow or blue, as in: dye red"
  slide    | "Name a thread, a direction and 1 to 4 cells, as in: slide b right 1"
  help     | "Type just: help"
  quit     | "Type just: quit"
}

pub fn parse(line: [u8]) -> Command {
  text = line.utf8_lossy().lower_ascii()
  words = text.words().list()
  verb = Verb.from_name(words.first() else "") else fail BadLine.unknown
  parse_arguments(verb, words[1..]) else fail BadLine.misused(verb.usage)
}

fn parse_arguments(verb: Verb, arguments: [Str]) -> Command? {
  match (verb, arguments) {
    (:join, [name]) => parse_join(name, default_table)
    (:join, [name, table_name]) => parse_join(name, table_name)
    (:rejoin, words) => :rejoin(SeatKey.parse(words.join(" ")))
    (:start, []) => :act(:start)
    (:look, []) => :act(:look)
    (:look, [name]) if is_name(name) => :act(:look_at(name))
    (:tie, [bundle, stretch]) => play(:tie(try parse_tie(bundle, stretch)))
    (:untie, [cord]) => play(:untie((try parse_number(cord, cord_count)) - 1))
    (:ready, []) => play(:ready)
    (:dye, [dye]) => play(:dye(try Dye.from_name(dye)))
    (:slide, [thread, direction]) => play(try parse_slide(thread, direction, "1"))
    (:slide, [thread, direction, cells]) => play(try parse_slide(thread, direction, cells))
    (:help, []) => :help
    (:quit, []) => :quit
    else => none
  }
}

fn play(move: Move) -> Command { :act(:play(move)) }

fn parse_join(name: Str, table_name: Str) -> Command? {
  if is_name(name) and is_name(table_name) { :join(name, table_name) } else { none }
}

// Other players see a name, so it mustn't be able to pass for a message or steer a terminal.
fn is_name(word: Str) -> Bool {
  word.size <= max_name_size and word.bytes.all(byte => byte is 'a'..='z' | '0'..='9')
}

fn parse_tie(bundle: Str, stretch: Str) -> Tie? {
  (top, bottom) = try parse_span(bundle, word => parse_thread(word))
  (left, right) = try parse_span(stretch, word => parse_number(word, thread_length))
  Tie { top, bottom, left: left - 1, right: right - 1 }
}

// Reads one item, or two with a dash between them in either order.
fn parse_span(text: Str, parse_item: fn(Str) -> Int?) -> (Int, Int)? {
  (first_word, last_word) = text.cut('-')
  first = try parse_item(first_word)
  last = try parse_item(last_word else first_word)
  (min(first, last), max(first, last))
}

fn parse_slide(letter: Str, direction: Str, cells: Str) -> Move? {
  thread = try parse_thread(letter)
  distance = try parse_number(cells, max_slide)
  match direction {
    "left" => :slide(thread, -distance)
    "right" => :slide(thread, distance)
    else => none
  }
}

fn parse_thread(word: Str) -> Thread? {
  [letter] = word.bytes else return none
  Thread.of(Int(letter) - 'a')
}

// Players count from 1.
fn parse_number(word: Str, highest: Int) -> Int? {
  number = try word.parse_digits(10)
  if 1 <= number <= highest { Int(number) } else { none }
}
