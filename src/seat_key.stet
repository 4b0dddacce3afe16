// The secret that takes back a seat. No other module can make one, so none can be worked out from a
// name, the clock or another key.
import codec
import sha256

const key_size = 16

pub type SeatKey { pub readonly text: Text }

pub fn SeatKey.new() -> SeatKey {
  // A key is 128 bits that were drawn for it, and nothing else.
  claim last Random.bytes(16) returned drawn and result.text == codec.hex(drawn)

  SeatKey { text: codec.hex(Random.bytes(key_size)) }
}

pub fn SeatKey.matches(self, guess: Str) -> Bool { sha256.constant_time_eq(@text, guess) }
