// Reads the lines that players type.

const max_name_size = 16
const default_table = "main"

pub type Command = join(name: Text, table_name: Text) | quit

// A misused command is a known word with the wrong things after it.
pub type BadLine = unknown | misused(usage: Text)

pub fn BadLine.advice(self) -> Text {
  match self {
    :unknown => "That isn't a command."
    :misused(usage) => usage
  }
}

pub fn parse(line: [u8]) -> Command {
  text = line.utf8_lossy().lower_ascii()
  match text.words().list() {
    ["join", name] if is_name(name) => :join(name, default_table)
    ["join", name, table_name] if is_name(name) and is_name(table_name) => :join(name, table_name)
    ["join", ..] => fail BadLine.misused(
      "Type: join NAME, or join NAME TABLE. Each is 1 to {max_name_size} letters or digits."
    )
    ["quit"] => :quit
    else => fail BadLine.unknown
  }
}

// Other players see a name, so it mustn't be able to pass for a message or steer a terminal.
fn is_name(word: Str) -> Bool {
  word.size <= max_name_size and word.bytes.all(byte => byte is 'a'..='z' | '0'..='9')
}

expect parse("  JOIN Ann ") == :join("ann", "main")
expect parse("join ann loft2") == :join("ann", "loft2")
expect parse("join {"a".repeat(16)}") is :join(_, _)
expect parse("join {"a".repeat(17)}") fails :misused(_)
expect parse("join a\u{1b}[2j") fails :misused(_)
expect parse("join ann löft") fails :misused(_)
expect parse("weave") fails :unknown
