// Says how two neighboring amounts are joined, from the words between them.
import ./amounts { Amount }
import ./codes { is_extent_word }
import ./signs { owns_sign }
import ./spellings { is_side_letter }
import ./tokens { Token, is_bar, is_joined_at, is_shape_at, text_at }

// `gap` is the space in "1 500 lb" or the slash in "1½/2 in", which may or may not be inside one
// number.
pub type Link = times | dash | to | comma | conjunction | tolerance | gap

pub fn link_between(tokens: [Token], left: Amount, right: Amount) -> Link? {
  between = tokens[left.next..right.first]
  if between.size > 8 { return none }
  if between.is_empty() {
    is_split = left.next == left.first + 1 and tokens[right.first].text.size == 3
    return if is_split and left.number?.is_whole() == true or is_torn(left, right) {
      :gap
    } else {
      none
    }
  }

  words = words_between(tokens, left, right)
  if words is "x" | "by" { return :times }
  if between.any(token => token.text != "°" and is_padding(token.text)) { return none }
  match words {
    "-" | "~" | "- -" | "- +" | "~ +" => :dash
    "to" | "- to" | "up to" | "through" | "to -" | "to +" => :to
    "and" if is_after_between(tokens, left) => :to
    "," | "- ," => :comma
    ", -" | ", +" | ", minus" if is_bar(tokens, right.first - 2) and owns_sign(tokens, right) =>
      :comma
    "/" | "/ -" | "/ +" if left.suffix == :bare => :gap
    "and" | "or" | "&" | ", and" | ", or" | "- and" | "- or" | "- , or" | "- , and" => :conjunction
    "±" | "+ / -" | "+ -" => :tolerance
    else => none
  }
}

// The link after each amount but the last.
pub fn links_in(tokens: [Token], amounts: [Amount]) -> List<Link?> {
  List.filled_by(amounts.size - 1, at => link_between(tokens, amounts[at], amounts[at + 1]))
}

// The last half of "3/8 / 2 1/2 in" may belong to the unreadable number before it.
fn is_torn(left: Amount, right: Amount) -> Bool {
  is_part = right.number is some(part) and not part.is_whole() and part.is_between(0, 1)
  is_part and left.number is none and left.suffix == :bare and not left.is_code
}

// A bar is read as a comma, "thru" as "through", and "and/or" as "or".
fn words_between(tokens: [Token], left: Amount, right: Amount) -> Text {
  var words = List<Str>()
  for at in left.next..right.first {
    word = text_at(tokens, at)
    if is_padding(word) { continue }
    is_comma = is_bar(tokens, at) or right.follows_weak_comma and is_weak_comma(tokens, at)
    words.push(if is_comma { "," } else if word == "thru" { "through" } else { word })
  }

  words.join(" ").replace("and / or", "or")
}

// A plus needs a space on both sides, since "3+" and "+10°F" mean something else.
pub fn is_weak_comma(tokens: [Token], at: Int) -> Bool {
  match text_at(tokens, at) {
    ";" | "•" | "·" => true
    "+" => not is_joined_at(tokens, at) and not is_joined_at(tokens, at + 1)
    else => false
  }
}

// Whether the link between two amounts has a bar, a slash or "thru" in it, and is no tolerance.
pub fn is_stand_in(tokens: [Token], left: Amount, right: Amount) -> Bool {
  tokens[left.next..right.first].any(token => token.text is "|" | "/" | "thru")
    and link_between(tokens, left, right) != :tolerance
}

// The comma, bar or spaced slash between two amounts.
pub fn sign_between(tokens: [Token], left: Amount, right: Amount) -> Text? {
  for at in left.next..right.first {
    if tokens[at].text == "," or is_bar(tokens, at) { return tokens[at].text }
  }

  none
}

// The link after each amount, if it's a number that shares the next one's unit, as in "25 / 50 ft".
pub fn find_sharing_links(tokens: [Token], amounts: [Amount]) -> List<Link?> {
  var links: List<Link?> = List.filled(amounts.size, none)
  for at in reverse 1..amounts.size {
    (left, right) = (amounts[at - 1], amounts[at])
    has_unit_after = right.suffix != :bare or links[at] is not none
    if left.suffix == :bare and has_unit_after and not left.is_code and not is_count(tokens, left) {
      links[at - 1] = link_between(tokens, left, right)
    }
  }

  links
}

// These may stand round the x of a size, as in `24" (W) x 18" deep`.
pub fn is_padding(word: Str) -> Bool {
  is_side_letter(word) or is_extent_word(word) or word is "(" | ")" | "." | "°"
}

fn is_after_between(tokens: [Token], amount: Amount) -> Bool {
  has_minus = text_at(tokens, amount.first - 1) == "-"
  text_at(tokens, amount.first - if has_minus { 2 } else { 1 }) == "between"
}

// Whether the words before a number make it a count or a name, as in "set of 4" and "seats 6".
pub fn is_count(tokens: [Token], amount: Amount) -> Bool {
  if amount.may_hide_size(tokens) { return false }

  // Both numbers of "seats 4-6" are counts.
  ends_range = text_at(tokens, amount.first - 1) is "-" | "to"
    and is_shape_at(tokens, amount.first - 2, :number)
  before = amount.first - if ends_range { 3 } else { 1 }
  match text_at(tokens, before) {
    "of" => text_at(tokens, before - 1) is "set" | "pack" | "box" | "case" | "lot" | "bag"
      and not ends_range
    "seats" | "serves" | "sleeps" | "age" | "ages" | "aged" | "qty" | "since" | "gen" | "version" =>
      true
    "$" | "£" | "€" => true
    else => false
  }
}
