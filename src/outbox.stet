// What a player has yet to be sent. Only the player's own task writes to their socket, so replies
// and news stay in order, and a slow client delays nobody else.

pub const max_size = 64 << 10

// Once `has_overflowed` is set, the connection ends after `text` is sent.
pub type Outbox { pub readonly text: Text = "", pub readonly has_overflowed: Bool = false }

pub fn Outbox.new() -> Outbox { Outbox {} }

pub fn Outbox.add(edit self, message: Str) {
  if @has_overflowed { return }
  @has_overflowed = @text.size + message.size > max_size
  @text.add(if @has_overflowed { "! You fell too far behind. Goodbye." } else { message })
  @text.push('\n')
}

test "an outbox that overflows says so, and takes nothing more" {
  var outbox = Outbox()
  outbox.add("x".repeat(max_size))
  expect not outbox.has_overflowed

  outbox.add("one")
  outbox.add("two")
  expect outbox.has_overflowed
  expect outbox.text.ends_with("x\n! You fell too far behind. Goodbye.\n")
}
