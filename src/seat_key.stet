// The secret that lets a player come back to their seat.
import codec

const key_size = 16

// Keep `bytes` private, so that a key can only be put into words by `reminder`.
pub type SeatKey { bytes: [u8; key_size] }

// This asks the system, and not a seeded generator, so nothing else says what a key will be.
pub fn SeatKey.draw() -> SeatKey {
  of_bytes(Random.bytes(key_size)) else panic("that's the size of a key")
}

// Returns none if the text couldn't be any seat's key.
pub fn SeatKey.parse(text: Str) -> SeatKey? { of_bytes(try codec.from_hex(text)) }

fn of_bytes(bytes: [u8]) -> SeatKey? {
  if bytes.size != key_size { return none }
  var key = SeatKey { bytes: [0; key_size] }
  for at, byte in bytes { key.bytes[at] = byte }
  key
}

pub fn SeatKey.reminder(self) -> Text {
  "If you're cut off, connect again and type: rejoin {codec.hex(@bytes)}"
}

test "a key is read back in either case, and only if it's whole" (key: SeatKey) {
  text = key.reminder().cut_last(' ').1 else panic("a key is the last word")
  expect SeatKey.parse(text) == key and SeatKey.parse(text.upper_ascii()) == key
  for wrong in ["", "{text[2..]}", "{text}00", "{text[1..]}g"] {
    expect SeatKey.parse(wrong) is none
  }
}
