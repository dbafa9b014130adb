// What a player has yet to be sent. Only the player's own task writes to their socket, so replies
// and news stay in order, and a slow client delays nobody else.

pub const max_size = 64 << 10
const overflow_notice = "! You fell too far behind. Goodbye."

// Once `has_overflowed` is set, the connection ends after `text` is sent.
pub type Outbox { pub readonly text: Text = "", pub readonly has_overflowed: Bool = false }

pub fn Outbox.new() -> Outbox { Outbox {} }

pub fn Outbox.add(edit self, message: Str) {
  claim is_added(old self, self, message)

  if @has_overflowed { return }
  @has_overflowed = @text.size + message.size > max_size
  @text.add(if @has_overflowed { overflow_notice } else { message })
  @text.push('\n')
}

pub spec fn is_added(before: Outbox, after: Outbox, message: [u8]) -> Bool {
  opaque
  if before.has_overflowed { return after == before }
  fits = before.text.size + message.size <= max_size
  after.has_overflowed == not fits
    and after.text == before.text + (if fits { message } else { overflow_notice.bytes }) + "\n"
}

pub proof fn adding_has_one_outcome(before: Outbox, a: Outbox, b: Outbox, message: [u8]) {
  require is_added(before, a, message), is_added(before, b, message)

  about is_added(before, a, message), is_added(before, b, message)
  claim a == b
}

test "an outbox that overflows says so, and takes nothing more" {
  var outbox = Outbox()
  outbox.add("x".repeat(max_size))
  expect not outbox.has_overflowed

  outbox.add("one")
  outbox.add("two")
  expect outbox.has_overflowed
  expect outbox.text.ends_with("x\n! You fell too far behind. Goodbye.\n")
}
