// The names of stations and channels.

// A name such as NZ.WEL or 10.HHZ. Lower case is refused, so that one station can't have two
// spellings.
pub type Code = Text
  where is_code(it),
    "must be 1 to 32 of A-Z, 0-9, '.', '-' and '_', starting with a letter or a digit"

fn is_code(text: Str) -> Bool {
  1 <= text.size <= 32
    and text[0] is 'A'..='Z' | '0'..='9'
    and text.bytes.all(byte => byte is 'A'..='Z' | '0'..='9' | '.' | '-' | '_')
}

expect is_code("NZ.WEL") and is_code("10.HHZ") and is_code("A".repeat(32))
expect not is_code(each("", "wel", "..", "A B", "A:B", "Ö", "A".repeat(33)))
