// The first stage, which cuts a description into words, numbers and marks.
import unicode
import ./spans { Span }

pub type Shape = word | number | mark | line_break | markup

// `text` is in lower case, with each of the many quotes and dashes in its plain form. A token
// `is_joined` if no space comes before it.
pub type Token {
  pub readonly shape: Shape,
  pub readonly span: Span,
  pub readonly text: Text,
  pub readonly is_joined: Bool,
}
  claim @shape != :number or may_be_number(@text)

// A number starts with a digit, a fraction sign, or a point that isn't alone.
pub spec fn may_be_number(text: [u8]) -> Bool {
  text.size > 0 and ('0' <= text[0] <= '9' or text[0] >= 0x80 or text[0] == '.' and text.size > 1)
}

pub spec fn has_no_number(tokens: [Token], first: Int, next: Int) -> Bool {
  0 <= first <= next <= tokens.size and every at in first..next { tokens[at].shape != :number }
}

// A number token has the bytes that stand in its place, and no digit of it is left behind.
pub spec fn has_sellers_digits(token: Token, text: [u8]) -> Bool {
  token.shape != :number
    or token.span.start < token.span.end <= text.size
      and token.text == text[token.span.start..token.span.end]
      and (text[token.span.start] >= 0x80 or text.get(token.span.end) is not some('0'..='9'))
}

pub fn Token.is_capitalized(self, text: Str) -> Bool { text.bytes[@span.start] is 'A'..='Z' }

pub fn Token.is_all_capitals(self, text: Str) -> Bool {
  @shape == :word and text[@span.start..@span.end] == @text.upper_ascii()
}

const fraction_signs: List<Text> = ["½", "⅓", "⅔", "¼", "¾", "⅛", "⅜", "⅝", "⅞"]

pub spec fn are_tokens_in_order(tokens: [Token]) -> Bool {
  every later, token in tokens {
    token.span.start <= token.span.end
      and every earlier in 0..later { tokens[earlier].span.end <= token.span.start }
  }
}

pub fn tokenize(text: Str) -> List<Token> {
  claim are_tokens_in_order(result)
  claim every token in result { has_sellers_digits(token, text) }

  var tokens = List<Token>(), at = 0, is_joined = false
  while char_at(text, at) is some(first) {
    if is_blank(first) {
      at += first.utf8_size()
      is_joined = false
      continue
    }

    follows_word =
      is_joined and tokens.last() is some(last) and last.shape == :word and last.text != "x"
    (shape, end) = scan(text, at, first, follows_word)
    written = text[at..end]
    plain = if shape == :mark { plain_mark(first) else written } else { written }
    tokens.push(Token {
      shape: if plain == "x" { :word } else { shape },
      span: Span { start: at, end },
      text: if shape == :number { written } else { plain.lower_ascii() },
      is_joined,
    })

    at = end
    is_joined = shape != :line_break
  }

  tokens
}

// The text of a token, which is empty past either end.
pub fn text_at(tokens: [Token], at: Int) -> Str {
  if 0 <= at < tokens.size { tokens[at].text } else { "" }
}

pub fn is_shape_at(tokens: [Token], at: Int, shape: Shape) -> Bool {
  0 <= at < tokens.size and tokens[at].shape == shape
}

pub fn is_joined_at(tokens: [Token], at: Int) -> Bool {
  0 <= at < tokens.size and tokens[at].is_joined
}

// A slash with a space before it counts as a bar, unless it's part of "+ / -" or "and / or".
pub fn is_bar(tokens: [Token], at: Int) -> Bool {
  match text_at(tokens, at) {
    "|" => true
    "/" => not is_joined_at(tokens, at) and text_at(tokens, at - 1) is not "+" | "and"
    else => false
  }
}

// The shape of the token that starts here, and where it ends.
fn scan(text: Str, at: Int, first: Char, follows_word: Bool) -> (Shape, Int) {
  claim if result.0 == :number and 0 <= at < text.size and char_at(text, at) == first {
    at < result.1 <= text.size
      and may_be_number(text.bytes[at..result.1])
      and (text.bytes[at] >= 0x80 or not is_digit_at(text, result.1))
  }

  next = at + first.utf8_size()
  if first == '\n' { return (:line_break, next) }
  if first.is_digit() { return (:number, number_end(text, at)) }
  if is_letter(first) { return (:word, word_end(text, at)) }
  if first == '<' and tag_end(text, at) is some(end) { return (:markup, end) }

  // The point in ".5 oz" begins a number, but the one in "approx.5 oz" ends a word.
  if first == '.' and is_digit_at(text, next) and not follows_word {
    return (:number, number_end(text, next))
  }

  (if fraction_signs.any(sign => sign == text[at..next]) { :number } else { :mark }, next)
}

// A number runs on over the separators of every style, so that a converted one is a single token.
fn number_end(text: Str, start: Int) -> Int {
  claim start <= result <= text.size and not is_digit_at(text, result)

  var at = start
  loop {
    while is_digit_at(text, at) { at += 1 }
    separator = char_at(text, at) else return at
    next = at + separator.utf8_size()
    is_inside = match separator {
      '.' | ',' => is_digit_at(text, next)
      '’' | '\'' | '\u{202f}' => 3.all_below(offset => is_digit_at(text, next + offset))
      else => false
    }

    if not is_inside { return at }
    at = next
  }
}

fn word_end(text: Str, start: Int) -> Int {
  var at = start
  while char_at(text, at) is some(next) and is_letter(next) { at += next.utf8_size() }

  // The x in "2ftx4ft" is a word of its own.
  is_before_times = is_digit_at(text, at)
    and text[start..at].lower_ascii() is "inx" | "ftx" | "wx" | "hx" | "dx" | "lx"
  follows_amount = start > 0 and text.bytes[start - 1] is not ' ' | '\n' | '-' | '('
  if is_before_times and follows_amount { at - 1 } else { at }
}

// Descriptions often hold HTML, and what's inside a tag isn't prose.
fn tag_end(text: Str, start: Int) -> Int? {
  if text.get(start + 1) is not some('a'..='z' | 'A'..='Z' | '/') { return none }
  rest = text[start + 1..]
  close = try rest.bytes.find_in(ascii_set("<>\n"))
  if rest[close] == '>' { start + close + 2 } else { none }
}

fn char_at(text: Str, at: Int) -> Char? {
  var rest = text[at..]
  rest.next_char()
}

fn is_digit_at(text: Str, at: Int) -> Bool { text.get(at) is some('0'..='9') }

fn is_letter(char: Char) -> Bool {
  char is 'a'..='z' | 'A'..='Z' or (char > '\u{bf}' and unicode.is_letter(char))
}

fn is_blank(char: Char) -> Bool {
  char is ' ' | '\t' | '\r' | '\u{a0}' | '\u{2002}'..='\u{200b}' | '\u{202f}'
}

// The escapes are primes, hyphens, the minus sign, rings that pass for degrees, and a fraction's
// bar.
table plain_mark(mark: Char) -> Str? {
  '“' or '”' or '\u{2033}'              => "\""
  '‘' or '’' or '\u{2032}'              => "'"
  '\u{2010}'..='\u{2014}' or '\u{2212}' => "-"
  '×' or '*'                            => "x"
  '\u{ba}' or '\u{2da}'                 => "°"
  '\u{2044}'                            => "/"
  else                                  => none
}
