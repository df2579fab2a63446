// The first stage, which cuts a description into words, numbers and marks.
import unicode
import ./entities { Source }
import ./spans { Span }

// A web address is one token. So is a tag, or a whole style or script element, which are `markup`.
pub type Shape = word | number | mark | line_break | markup | address

// `text` is in lower case, with each entity as its character, and each of the many quotes and
// dashes in its plain form. A token `is_joined` if no space comes before it.
pub type Token {
  pub readonly shape: Shape,
  pub readonly span: Span,
  pub readonly text: Text,
  pub readonly is_joined: Bool,
}
  claim @shape != :number or may_be_number(@text)

// A number starts with a digit, a fraction sign, or a point that isn't alone.
pub spec fn may_be_number(text: [u8]) -> Bool {
  text.size > 0 and ('0' <= text[0] <= '9' or text[0] >= 0x80 or text[0] == '.' and text.size > 1)
}

pub spec fn has_no_number(tokens: [Token], first: Int, next: Int) -> Bool {
  0 <= first <= next <= tokens.size and every at in first..next { tokens[at].shape != :number }
}

// A number token has the characters that stand in its place, and no digit of it is left behind.
pub spec fn has_sellers_digits(token: Token, text: Str) -> Bool {
  token.shape != :number
    or token.span.start < token.span.end <= text.size
      and token.text == token.written(text)
      and (token.text[0] >= 0x80 or not is_digit_at(Source { text }, token.span.end))
}

// The characters that the seller wrote, in their own case and form.
pub fn Token.written(self, text: Str) -> Text { Source { text }.chars_in(@span.start, @span.end) }

pub fn Token.is_capitalized(self, text: Str) -> Bool {
  Source { text }.char_at(@span.start) is some(('A'..='Z', _))
}

pub fn Token.is_all_capitals(self, text: Str) -> Bool {
  @shape == :word and @written(text) == @text.upper_ascii()
}

pub spec fn are_tokens_in_order(tokens: [Token]) -> Bool {
  every later, token in tokens {
    token.span.start <= token.span.end
      and every earlier in 0..later { tokens[earlier].span.end <= token.span.start }
  }
}

pub fn tokenize(text: Str, is_literal: Bool = false) -> List<Token> {
  claim are_tokens_in_order(result)
  claim is_literal or every token in result { has_sellers_digits(token, text) }

  source = Source { text, is_literal }
  var tokens = List<Token>(), at = 0, is_joined = false, previous = ' '
  while source.char_at(at) is some((first, next)) {
    follows_amount = previous is not ' ' | '\n' | '-' | '('
    previous = first
    if is_blank(first) {
      at = next
      is_joined = false
      continue
    }

    follows_word =
      is_joined and tokens.last() is some(last) and last.shape == :word and last.text != "x"
    (shape, end) = scan(source, at, follows_word, follows_amount)
    written = source.chars_in(at, end)
    plain = if shape == :mark { plain_mark(first) else written } else { written }
    tokens.push(Token {
      shape: if plain == "x" { :word } else { shape },
      span: Span { start: at, end },
      text: if shape == :number { written } else { plain.lower_ascii() },
      is_joined,
    })

    at = end
    is_joined = shape != :line_break
  }

  tokens
}

// Whether a text has no entity, address, style sheet or script.
pub fn reads_literally(text: Str) -> Bool {
  lower = text.lower_ascii()
  may_differ = ["&", "://", "www.", "<style", "<script"].any(sign => lower.contains(sign))
  not may_differ or tokenize(text) == tokenize(text, is_literal: true)
}

// The text of a token, which is empty past either end.
pub fn text_at(tokens: [Token], at: Int) -> Str {
  if 0 <= at < tokens.size { tokens[at].text } else { "" }
}

pub fn is_shape_at(tokens: [Token], at: Int, shape: Shape) -> Bool {
  0 <= at < tokens.size and tokens[at].shape == shape
}

pub fn is_joined_at(tokens: [Token], at: Int) -> Bool {
  0 <= at < tokens.size and tokens[at].is_joined
}

// A slash with a space before it counts as a bar, unless it's part of "+ / -" or "and / or".
pub fn is_bar(tokens: [Token], at: Int) -> Bool {
  match text_at(tokens, at) {
    "|" => true
    "/" => not is_joined_at(tokens, at) and text_at(tokens, at - 1) is not "+" | "and"
    else => false
  }
}

// The shape of the token that starts here, and where it ends.
fn scan(source: Source, at: Int, follows_word: Bool, follows_amount: Bool) -> (Shape, Int) {
  claim if result.0 == :number and source.chars_in(at, result.1) returns number {
    at < result.1 <= source.text.size
      and may_be_number(number)
      and (number[0] >= 0x80 or not is_digit_at(source, result.1))
  }

  (first, next) = source.char_at(at) else panic("a token starts here")
  if first == '\n' { return (:line_break, next) }
  if first.is_digit() { return (:number, number_end(source, at)) }
  if may_begin_address(first) and address_end(source, at) is some(end) { return (:address, end) }
  if is_letter(first) { return (:word, word_end(source, at, follows_amount)) }

  // No entity begins a tag.
  if source.text[at] == '<' and markup_end(source, at) is some(end) { return (:markup, end) }

  // The point in ".5 oz" begins a number, but the one in "approx.5 oz" ends a word.
  if first == '.' and is_digit_at(source, next) and not follows_word {
    return (:number, number_end(source, next))
  }

  (if is_fraction_sign(first) { :number } else { :mark }, next)
}

// A number runs on over the separators of every style, so that a converted one is a single token.
fn number_end(source: Source, start: Int) -> Int {
  claim start <= result <= source.text.size and not is_digit_at(source, result)

  var at = start
  loop {
    (char, next) = source.char_at(at) else return at
    is_inside = match char {
      '0'..='9' => true
      '.' | ',' => is_digit_at(source, next)
      '’' | '\'' | '\u{202f}' => has_three_digits(source, next)
      else => false
    }

    if not is_inside { return at }
    at = next
  }
}

fn has_three_digits(source: Source, start: Int) -> Bool {
  var at = start
  for _ in 0..3 {
    if source.char_at(at) is not some(('0'..='9', next)) { return false }
    at = next
  }

  true
}

fn word_end(source: Source, start: Int, follows_amount: Bool) -> Int {
  var at = start, last = start
  while source.char_at(at) is some((char, next)) and is_letter(char) {
    if may_begin_address(char) and address_end(source, at) is not none { break }
    (last, at) = (at, next)
  }

  // The x in "2ftx4ft" is a word of its own.
  is_before_times = is_digit_at(source, at)
    and source.chars_in(start, at).lower_ascii() is "inx" | "ftx" | "wx" | "hx" | "dx" | "lx"
  if is_before_times and follows_amount { last } else { at }
}

// Descriptions often hold HTML, and what's inside a tag isn't prose.
fn markup_end(source: Source, start: Int) -> Int? {
  if not source.is_literal and element_end(source.text, start) is some(end) { return end }
  tag_end(source.text, start)
}

fn tag_end(text: Str, start: Int) -> Int? {
  if text.get(start + 1) is not some('a'..='z' | 'A'..='Z' | '/') { return none }
  rest = text[start + 1..]
  close = try rest.bytes.find_in(ascii_set("<>\n"))
  if rest[close] == '>' { start + close + 2 } else { none }
}

// As in a browser, a style or a script that isn't closed takes in the rest of the text.
fn element_end(text: Str, start: Int) -> Int? {
  name = try ["style", "script"].first_where(it => is_tag_at(text, start, "<{it}"))
  closing = "</{name}"
  for at in start + 1..text.size {
    if is_tag_at(text, at, closing) { return at + 1 + try text.bytes[at..].find('>') }
  }

  text.size
}

// Whether a tag with this opening is here. Its attributes may run over several lines.
fn is_tag_at(text: Str, at: Int, opening: Str) -> Bool {
  next = at + opening.size
  if next >= text.size or not text.bytes[at..next].equals_no_case_ascii(opening) { return false }
  rest = text.bytes[next..]
  close = rest.find_in(ascii_set("<>")) else return false
  rest[close] == '>' and (close == 0 or rest[0].is_space() or rest[0] == '/')
}

fn may_begin_address(char: Char) -> Bool { char is 'h' | 'H' | 'w' | 'W' }

// The punctuation at the end of an address is the sentence's.
fn address_end(source: Source, start: Int) -> Int? {
  if source.is_literal { return none }
  var at = try (prefix_end(source, start, "http://")
    else prefix_end(source, start, "https://")
    else prefix_end(source, start, "www."))

  var end: Int? = none
  while source.char_at(at) is some((char, next)) {
    if is_blank(char) or char is '\n' | '<' | '"' | '“' | '”' { break }
    if char is not '.' | ',' | ';' | ':' | '!' | '?' | ')' { end = next }
    at = next
  }

  end
}

fn prefix_end(source: Source, start: Int, prefix: Str) -> Int? {
  var at = start
  for wanted in prefix.chars {
    (char, next) = try source.char_at(at)
    if char.lower_ascii() != wanted { return none }
    at = next
  }

  at
}

fn is_digit_at(source: Source, at: Int) -> Bool { source.char_at(at) is some(('0'..='9', _)) }

fn is_fraction_sign(char: Char) -> Bool {
  char is '½' | '⅓' | '⅔' | '¼' | '¾' | '⅛' | '⅜' | '⅝' | '⅞'
}

fn is_letter(char: Char) -> Bool {
  char is 'a'..='z' | 'A'..='Z' or (char > '\u{bf}' and unicode.is_letter(char))
}

fn is_blank(char: Char) -> Bool {
  char is ' ' | '\t' | '\r' | '\u{a0}' | '\u{2002}'..='\u{200b}' | '\u{202f}'
}

// The escapes are primes, hyphens, the minus sign, rings that pass for degrees, and a fraction's
// bar.
table plain_mark(mark: Char) -> Str? {
  '“' or '”' or '\u{2033}'              => "\""
  '‘' or '’' or '\u{2032}'              => "'"
  '\u{2010}'..='\u{2014}' or '\u{2212}' => "-"
  '×' or '*'                            => "x"
  '\u{ba}' or '\u{2da}'                 => "°"
  '\u{2044}'                            => "/"
  else                                  => none
}
