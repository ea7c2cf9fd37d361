// Reads a time of day as the dispatcher writes it, such as "9:30" or "09:30".
import ./job { TimeOfDay }

// One or two digits for the hour, a colon, and two digits for the minute.
pub spec fn minutes_in(text: [u8]) -> Int? {
  colon = text.size - 3
  if colon != 1 and colon != 2 { return none }
  if not every at, byte in text {
    if at == colon { byte == ':' } else { '0' <= byte <= '9' }
  } {
    return none
  }

  hour = (if colon == 2 { 10 * (Int(text[0]) - 48) } else { 0 }) + (Int(text[colon - 1]) - 48)
  minute = 10 * (Int(text[colon + 1]) - 48) + (Int(text[colon + 2]) - 48)
  if hour <= 23 and minute <= 59 { 60 * hour + minute } else { none }
}

fn two_digits(tens: u8, units: u8) -> Int? {
  10 * Int(try tens.to_digit(10)) + Int(try units.to_digit(10))
}

pub fn parse(text: Str) -> TimeOfDay? {
  claim result == minutes_in(text)

  (hour, minute) = match text.bytes {
    [h, ':', m, n] => (try two_digits('0', h), try two_digits(m, n))
    [g, h, ':', m, n] => (try two_digits(g, h), try two_digits(m, n))
    else => return none
  }

  if hour < 24 and minute < 60 { 60 * hour + minute } else { none }
}
