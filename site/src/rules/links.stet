// Says how two neighboring amounts are joined, from the words between them.
import ./amounts { Amount }
import ./codes { is_extent_word }
import ./spellings { is_side_letter }
import ./tokens { Token, is_shape_at, text_at }

// `gap` is the space in "1 500 lb", which may or may not be inside one number.
pub type Link = times | dash | to | comma | conjunction | tolerance | gap

pub fn link_between(tokens: [Token], left: Amount, right: Amount) -> Link? {
  between = tokens[left.next..right.first]
  if between.size > 8 { return none }
  if between.is_empty() {
    is_split = left.next == left.first + 1 and tokens[right.first].text.size == 3
    return if is_split and left.number?.is_whole() == true { :gap } else { none }
  }

  words = between.filter(token => not is_padding(token.text)).map(token => token.text).join(" ")
  if words is "x" | "by" { return :times }
  if between.any(token => token.text != "°" and is_padding(token.text)) { return none }
  match words {
    "-" | "~" | "- -" | "- +" | "~ +" => :dash
    "to" | "- to" | "up to" | "through" | "to -" | "to +" => :to
    "and" if is_after_between(tokens, left) => :to
    "," | "- ," => :comma
    "and" | "or" | "&" | ", and" | ", or" | "- and" | "- or" | "- , or" | "- , and" => :conjunction
    "±" | "+ / -" | "+ -" => :tolerance
    else => none
  }
}

// These may stand round the x of a size, as in `24" (W) x 18" deep`.
fn is_padding(word: Str) -> Bool {
  is_side_letter(word) or is_extent_word(word) or word is "(" | ")" | "." | "°"
}

fn is_after_between(tokens: [Token], amount: Amount) -> Bool {
  has_sign = text_at(tokens, amount.first - 1) == "-"
  text_at(tokens, amount.first - if has_sign { 2 } else { 1 }) == "between"
}

// Whether the words before a number make it a count or a name, as in "set of 4" and "seats 6".
pub fn is_count(tokens: [Token], amount: Amount) -> Bool {
  // Both numbers of "seats 4-6" are counts.
  ends_range = text_at(tokens, amount.first - 1) is "-" | "to"
    and is_shape_at(tokens, amount.first - 2, :number)
  before = amount.first - if ends_range { 3 } else { 1 }
  match text_at(tokens, before) {
    "of" => text_at(tokens, before - 1) is "set" | "pack" | "box" | "case" | "lot" | "bag"
      and not ends_range
    "seats" | "serves" | "sleeps" | "age" | "ages" | "aged" | "qty" | "since" | "gen" | "version" =>
      true
    "$" | "£" | "€" => true
    else => false
  }
}
