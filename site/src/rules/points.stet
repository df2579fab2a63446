// A point that seems to end a sentence may only end an abbreviation, as in "28 in. Min. Clearance".
// So a text that has one is also read straight past it, and this says what counts of that reading.
import ./codes { is_extent_word }
import ./cues { find_mentions }
import ./limits { Hint, Reading }
import ./sentences { Family, Item, names_quantity }
import ./spellings { is_unit_word }
import ./tags { is_inline_tag }
import ./tokens { Token, is_joined_at, is_shape_at, text_at }
import ./weights { is_limit_word }

// Whether this token is such a point. One after any symbol that the page writes is, so that a
// second run is in doubt wherever the first was.
pub fn is_doubtful_point(text: Str, tokens: [Token], at: Int) -> Bool {
  if text_at(tokens, at) != "." or not is_joined_at(tokens, at) { return false }
  if at + 1 == tokens.size or opens_sentence(tokens[at + 1].text) { return false }
  last = tokens[..at].find_last_where(token => not is_inline_tag(token)) else return false
  if tokens[last].shape == :word {
    may_be_short(text, tokens, last)
  } else {
    tokens[last].text == "²"
  }
}

fn opens_sentence(word: Str) -> Bool {
  word is "the" | "this" | "these" | "it" | "our"
    or word is "weighs" | "measures" | "comes" | "includes" | "made"
}

fn may_be_short(text: Str, tokens: [Token], at: Int) -> Bool {
  word = tokens[at].text[..]
  if is_unit_word(word) { return word.size <= 3 }
  if is_extent_word(word) { return false }
  is_in_label = text_at(tokens, at - 1) == "." and text_at(tokens, at - 2) is "max" | "min"

  // The point of "50 lb max." ends its sentence, where that of "recommended max." may not.
  follows_word = is_shape_at(tokens, at - 1, :word) and not is_unit_word(tokens[at - 1].text)
  word.size == 1
    or word.bytes.find_in(ascii_set("aeiouy")) is none
    or word is "occ" | "vert" | "horiz" | "oper" | "inst" | "rec" | "dist" | "dia" | "temp"
    or word is "max" | "min" and follows_word
    or word.size <= 6 and tokens[at].is_capitalized(text)
    or word.size <= 7 and is_in_label
}

// Whether the words past an amount's point can only be its label, as "Min. Clearance" can. They
// can't if they may lead up to another amount.
pub fn is_bare_label(after: [Item], next_sentence: [Item]) -> Bool {
  clause = first_clause(after)
  not find_mentions(clause).is_empty()
    and clause.all(item => item.word() is "max" | "min" or names_quantity(item.word()))
    and not after.any(is_number)
    and next_sentence.first()?.part is not some(:amount(_))
}

// Whether the load that a limit is about has been given, as in "Max load 220 lb. Weight: 22 lb".
pub fn follows_load(before: [Item]) -> Bool {
  at = before.find_last_where(item => item.part == :amount(:load)) else return false
  not find_mentions(before[at..]).any(is_limit_word)
}

// A later word may be about a later number. Then it can only round a load down or a length up, and
// not even that if the amount `is_plain` in its own sentence.
pub fn hints_that_count(
  hints: [Hint],
  after: [Item],
  family: Family,
  is_plain: Bool,
) -> List<Hint> {
  is_shared = first_clause(after).any(is_number)
  hints.filter(
    hint => not hint.is_after
      or not is_shared and not hint.is_remote
      or not is_plain and (family, hint.sense) is (:load, :upper) | (:length, :lower)
  )
}

fn first_clause(items: [Item]) -> [Item] {
  items[..items.find_where(item => item.part == :pause and not item.is_in_run) else items.size]
}

fn is_number(item: Item) -> Bool { item.part is :amount(_) | :count }

// `own` is an amount's reading in its own sentence. Past its points it has these hints, and
// `read_joined` says what any hints make of it there.
pub fn read_past_points(
  own: Reading,
  hints: [Hint],
  is_length: Bool,
  may_be_load: Bool,
  read_joined: fn([Hint]) -> Reading,
) -> Reading {
  // Words that may be another sentence's never turn a limit round unasked, or round a load up.
  claim own.limit is :plain | :unstated or result == own or result.limit == :unclear
  claim not may_be_load or result.limit != :minimum or result == own

  var joined = read_joined(hints)
  if own.limit is not :plain | :unstated {
    is_torn = is_length and own.is_remote and is_called_clearance(joined, hints)
    phrases = own.phrases + joined.phrases.filter(phrase => not own.phrases.has(phrase))
    return if is_torn { Reading { limit: :unclear, phrases } } else { own }
  }

  // Where the words disagree, the safe side of a length is up.
  if is_length and joined.limit == :unclear {
    joined = read_joined(hints.filter(hint => hint.sense != :upper))
  }

  is_safe = joined.limit is :maximum | :window or joined.limit == :minimum and not may_be_load
  if is_safe { joined } else { own }
}

// Whether later words make a minimum of it, either as a cue or as "mount 28 in. Above" does.
fn is_called_clearance(joined: Reading, hints: [Hint]) -> Bool {
  joined.limit == :minimum and hints.any(hint => hint.is_after)
    or joined.limit == :unclear and hints.all(hint => hint.sense == :upper)
}
