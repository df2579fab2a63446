// Finds what has to stay exactly as it's written: model numbers, threads and the editor's own
// names.
import ./models { is_labeled }
import ./spans { Span }
import ./spellings { is_side_letter, is_unit_word, most_tokens, read_unit }
import ./tokens { Token, is_joined_at, is_shape_at, text_at, tokenize }

pub type Protection = model_number | thread | phrase
pub data Shield { span: Span, protection: Protection }

// A name that the editor has protected. It's found whatever its case, spacing and style of quotes.
pub data Phrase { tokens: List<Text> }

pub fn Phrase.new(text: Str) -> Phrase {
  Phrase { tokens: tokenize(text).map(token => token.text) }
}

pub fn find_shields(text: Str, tokens: [Token], phrases: [Phrase]) -> List<Shield> {
  var shields = List<Shield>(), at = 0
  while at < tokens.size {
    if thread_end(tokens, at) is some(end) {
      shields.push(shield(tokens, at, end, :thread))
      at = end
      continue
    }

    end = chunk_end(tokens, at)
    has_digit = tokens[at..end].any(token => token.shape == :number)
    if has_digit and (is_code(text, tokens, at, end) or is_labeled(tokens, at)) {
      shields.push(shield(tokens, at, end, :model_number))
    }

    at = end
  }

  for phrase in phrases { shields.append(find_phrase(tokens, phrase)) }
  shields
}

fn shield(tokens: [Token], first: Int, end: Int, protection: Protection) -> Shield {
  Shield { span: tokens[first].span.through(tokens[end - 1].span), protection }
}

fn find_phrase(tokens: [Token], phrase: Phrase) -> List<Shield> {
  size = phrase.tokens.size
  var found = List<Shield>()
  if size == 0 { return found }
  for at in 0..=tokens.size - size {
    if size.all_below(offset => tokens[at + offset].text == phrase.tokens[offset]) {
      found.push(shield(tokens, at, at + size, :phrase))
    }
  }

  found
}

const threads: List<Text> = [
  "4-40", "6-32", "8-32", "10-24", "10-32", "1/4-20", "1/4-28", "5/16-18", "5/16-24", "3/8-16",
  "3/8-24", "7/16-14", "1/2-13", "1/2-20", "1/2-28", "5/8-11", "5/8-18", "3/4-10", "3/4-16",
]

// A thread such as 1/4"-20 has no unit after it, where a range such as 1/4-20 in does.
fn thread_end(tokens: [Token], start: Int) -> Int? {
  if tokens[start].shape != :number { return none }
  nearby = tokens[start..min(start + 6, tokens.size)]
  hyphen = try nearby.find_where(token => token.text == "-")
  end = start + hyphen + 2
  if end > tokens.size or read_unit(tokens, end) is not none { return none }

  parts = tokens[start..end].filter(token => token.text is not "\"" | "in" | ".")
  name = parts.map(token => token.text).join("")
  is_screw = name.has('/') or text_at(tokens, end) == "x"
  if is_screw and threads.has(name) { end } else { none }
}

// A chunk is a run of letters and digits with no space in it, such as XR-12in or 12-inch-wide.
fn chunk_end(tokens: [Token], start: Int) -> Int {
  if not is_plain_at(tokens, start) { return start + 1 }
  var at = start + 1
  while is_joined_at(tokens, at) {
    is_link = tokens[at].text is "-" | "_" | "/" and is_joined_at(tokens, at + 1)
    if not is_plain_at(tokens, if is_link { at + 1 } else { at }) { break }
    at += if is_link { 2 } else { 1 }
  }

  at
}

fn is_plain_at(tokens: [Token], at: Int) -> Bool {
  is_shape_at(tokens, at, :word) or is_shape_at(tokens, at, :number)
}

// A chunk with a digit in it is a code if it has letters that have no place in a measurement.
fn is_code(text: Str, tokens: [Token], start: Int, end: Int) -> Bool {
  chunk = tokens[start..end]
  if chunk.size < 2 { return false }
  if chunk[0].shape == :word and not opens_measurement(text, tokens, start) { return true }

  // 20V and 1080p have units that aren't converted, but they aren't codes.
  if chunk.size == 2 { return false }
  chunk.size.any_below(at => {
    if at == 0 { return false }
    word = chunk[at]
    if word.text == "x" and chunk[at - 1].text == "-" and word.is_all_capitals(text) { return true }
    if word.shape != :word or is_measuring_word(word.text) { return false }
    touches_digit = chunk[at - 1].shape == :number or is_shape_at(chunk, at + 1, :number)
    touches_digit or word.is_all_capitals(text)
  })
}

// A chunk that starts with a word may still be part of a measurement, as in "Max-50lb", "24 x36in",
// "W24 x D18" and "32°F-104°F".
fn opens_measurement(text: Str, tokens: [Token], at: Int) -> Bool {
  word = tokens[at].text
  if word == "x" { return ends_measurement(tokens, at - 1) }
  if is_side_letter(word) {
    return 6.any_below(offset => text_at(tokens, at - 1 + offset) == "x")
  }

  if is_describing_word(word) { return true }
  if not is_in_unit(tokens, at) { return false }
  is_linked = text_at(tokens, at + 1) is "-" | "/"
  if not tokens[at].is_all_capitals(text) {
    return is_linked or is_shape_at(tokens, at - 1, :number)
  }

  // The F of a temperature is always a capital, but the number of "x1°F" is part of a code.
  is_linked
    and tokens[at].is_joined
    and text_at(tokens, at - 1) == "°"
    and not (is_joined_at(tokens, at - 2) and is_shape_at(tokens, at - 3, :word))
}

// Whether this word is part of a unit that follows a number.
fn is_in_unit(tokens: [Token], at: Int) -> Bool {
  most_tokens.any_below(
    back => is_shape_at(tokens, at - back - 1, :number)
      and (read_unit(tokens, at - back)?.next else 0) > at
  )
}

// Whether a code may just be the unit or the letter of the amount before it, running on into the
// next, as in "4 L-8 L".
pub fn Shield.may_end_amount(self, tokens: [Token]) -> Bool {
  at = tokens.partition_point(token => token.span.start < @span.start)
  is_shape_at(tokens, at, :word)
    and text_at(tokens, at + 1) is "-" | "/"
    and ends_measurement(tokens, at)
    and ends_measurement(tokens, at - 1)
}

fn ends_measurement(tokens: [Token], at: Int) -> Bool {
  last = text_at(tokens, if text_at(tokens, at) == "." { at - 1 } else { at })
  is_shape_at(tokens, at, :number) or is_unit_word(last) or is_side_letter(last)
}

fn is_measuring_word(word: Str) -> Bool {
  is_unit_word(word)
    or is_side_letter(word)
    or is_describing_word(word)
    or word is "x" | "to" | "by" | "fl" | "sq" | "cu"
}

fn is_describing_word(word: Str) -> Bool {
  is_extent_word(word) or word is "max" | "min" | "approx" | "up" | "weight" | "capacity" | "load"
}

// Whether this word says which way something was measured.
pub fn is_extent_word(word: Str) -> Bool {
  word is "long" | "wide" | "tall" | "high" | "deep" | "thick" | "across" | "square" | "round"
    or word is "length" | "width" | "height" | "depth" | "thickness" | "diameter" | "dia"
}
