// Reads HTML's entities as their characters, since sellers write 36&nbsp;in and &minus;40°F.
import html

// Any other name is left as a word between two signs. So is one of these in capitals, such as
// &QUOT; or &NBSP;, which is why the later stages know a few of them as words.
const names: List<Text> = [
  "nbsp", "quot", "apos", "rsquo", "rdquo", "prime", "Prime", "deg", "times", "ndash", "mdash",
  "minus", "plusmn", "ge", "le", "sup2", "sup3", "frac12", "frac14", "frac34",
]

const name_bytes = ascii_set_where(byte => byte is 'a'..='z' | 'A'..='Z' | '0'..='9' | '#')

// A text that `is_literal` has no entities, addresses, style sheets or scripts. Browsers hold
// answers under the keys that such a reading gives.
pub data Source { text: Str, is_literal: Bool = false }

// The character that starts here, and the position after it.
pub fn Source.char_at(self, at: Int) -> (Char, Int)? {
  claim if result is some((_, next)) { at < next <= @text.size }

  var rest = @text[at..]
  char = try rest.next_char()
  if char == '&' and not @is_literal and entity_at(@text, at) is some(entity) { return entity }
  (char, at + char.utf8_size())
}

fn entity_at(text: Str, at: Int) -> (Char, Int)? {
  end = text.bytes.skip(at + 1, name_bytes)
  if text.get(end) != ';' { return none }
  name = text[at + 1..end]
  if not names.has(name) and not is_numbered(name) { return none }
  (html.unescape(text[at..=end]).char_list()[0], end + 1)
}

fn is_numbered(name: Str) -> Bool {
  number = name.strip_prefix("#") else return false
  (digits, radix) = if number.get(0) is some('x' | 'X') { (number[1..], 16) } else { (number, 10) }
  not digits.is_empty() and digits.bytes.all(byte => byte.to_digit(radix) is not none)
}

// The characters that are written from `start` to just before `end`.
pub fn Source.chars_in(self, start: Int, end: Int) -> Text {
  claim if not @text[start..end].has('&') { result == @text[start..end] }
  claim if start < end and @char_at(start) is some((first, next)) {
    begins_with(result, first) and (next >= end or result.size > 1)
  }

  if not @text[start..end].has('&') { return @text[start..end] }
  var chars = "", at = start
  while at < end and @char_at(at) is some((char, next)) {
    invariant start <= at and (at == start) == chars.is_empty()

    chars.push_char(char)
    at = next
  }

  chars
}

spec fn begins_with(chars: [u8], first: Char) -> Bool {
  chars.size > 0 and if u32(first) < 0x80 { chars[0] == u32(first) } else { chars[0] >= 0x80 }
}

pub fn unescape(text: Str) -> Text { Source { text }.chars_in(0, text.size) }
