// The secret that lets a player come back to their seat.
import codec

const key_size = 16

// Keep `bytes` private, so that a key can only be put into words by `reminder`.
pub type SeatKey { bytes: [u8; key_size] }

// This asks the system, and not a seeded generator, so nothing else says what a key will be.
pub fn SeatKey.draw() -> SeatKey { of_bytes(Random.bytes(key_size)) }

fn of_bytes(bytes: [u8]) -> SeatKey {
  require bytes.size == key_size

  var key = SeatKey { bytes: [0; key_size] }
  for at, byte in bytes { key.bytes[at] = byte }
  key
}

pub fn SeatKey.reminder(self) -> Text {
  "If you're cut off, connect again and type: rejoin {codec.hex(@bytes)}"
}
