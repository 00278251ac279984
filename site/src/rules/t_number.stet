// How a temporary number is written: T.1, T.2 and so on. Other code gets the T from here.
import ./ledger { Serial }
import ./number { Number }

// Labels and numbers are compared in lower case.
pub const letter: u8 = 't'
pub const prefix = "t"

pub fn temporary_number(serial: Serial) -> Text { "T.{serial}" }

pub fn number_of(serial: Serial) -> Number { Number([prefix, "{serial}"]) }

// The key of that number, for a caller that needs no more.
pub fn key_of(serial: Serial) -> Text { "{prefix}{serial}" }

// It's 7 for T.7, and for T.7a and T.7.2 too.
pub fn serial_of(listed: Number) -> Int? {
  if listed.segments.first() == prefix { listed.segments.get(1)?.to_int() } else { none }
}

// A quick way to pass over most text.
pub fn may_be_in(text: Str) -> Bool { text.lower_ascii().has(letter) }
