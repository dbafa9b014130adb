// What a player has yet to be sent. Only the player's own task writes to their socket, so replies
// and news stay in order, and a slow client delays nobody else.

pub const max_size = 64 << 10
const overflow_notice = "! You fell too far behind. Goodbye."

// Once `is_closed` is set, the connection ends after `text` is sent.
pub type Outbox { pub readonly text: Text = "", pub readonly is_closed: Bool = false }

pub fn Outbox.new() -> Outbox { Outbox {} }

// For a player who has no connection. It takes nothing.
pub fn Outbox.closed() -> Outbox { Outbox { is_closed: true } }

pub fn Outbox.add(edit self, message: Str) {
  claim is_added(old self, self, message)

  if @is_closed { return }
  @is_closed = @text.size + message.size > max_size
  @text.add(if @is_closed { overflow_notice } else { message })
  @text.push('\n')
}

// The last line may go over the limit, so that the player always learns why their connection ends.
pub fn Outbox.close(edit self, last_line: Str) {
  if @is_closed { return }
  @text.add("{last_line}\n")
  @is_closed = true
}

pub spec fn is_added(before: Outbox, after: Outbox, message: [u8]) -> Bool {
  opaque
  if before.is_closed { return after == before }
  fits = before.text.size + message.size <= max_size
  after.is_closed == not fits
    and after.text == before.text + (if fits { message } else { overflow_notice.bytes }) + "\n"
}

pub proof fn adding_has_one_outcome(before: Outbox, a: Outbox, b: Outbox, message: [u8]) {
  require is_added(before, a, message), is_added(before, b, message)

  about is_added(before, a, message), is_added(before, b, message)
  claim a == b
}

test "an outbox that overflows says so, and takes nothing more" {
  var outbox = Outbox()
  outbox.add("x".repeat(max_size))
  expect not outbox.is_closed

  outbox.add("one")
  outbox.add("two")
  expect outbox.is_closed
  expect outbox.text.ends_with("x\n! You fell too far behind. Goodbye.\n")
}

test "even a full outbox ends with the line that closed it" {
  var outbox = Outbox()
  outbox.add("x".repeat(max_size))
  outbox.close("! Goodbye.")
  outbox.add("one")
  outbox.close("two")
  expect outbox.is_closed and outbox.text.ends_with("x\n! Goodbye.\n")
}
