// Reads a whole number as it's likely to be typed or pasted in Japan, such as ¥14,400 or
// １４４００円.
pub fn read(typed: Str) -> Int? {
  var digits = ""
  for char in typed.chars {
    match char {
      '0'..='9' => digits.push_char(char)
      '０'..='９' => digits.add("{Int(char) - Int('０')}")
      ',' | '，' | '¥' | '￥' | '円' | ' ' | '\u{3000}' => {}
      else => return none
    }
  }

  digits.to_int()
}

expect read("¥14,400") == 14_400 and read("１４，４０９円") == 14_409
expect read("12.5") is none and read("-5") is none and read("¥") is none
