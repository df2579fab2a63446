// Finds the lists of sizes, such as `3/8", 7/16" and 5/8"`, so that each can be judged as a whole.
//
// Metric amounts take part too, so a list is the same once some of it has been converted.
import ./amounts { Amount, ends_in_abbreviation }
import ./codes { is_extent_word }
import ./links { find_sharing_links, link_between }
import ./sentences { Family, family_of }
import ./spellings { Suffix, is_side_letter }
import ./tokens { Token, is_bar, is_shape_at, text_at }
import ./trades { ends_noun_phrase, is_trade_noun }

// A size, a range or a set of dimensions, in the tokens from `first` to just before `next`. It
// `is_several` if it's a list in itself, as "8, 10 or 12 in" is. If it `stops_at_limit`, the words
// after it are that limit's and not its own.
pub data Entry {
  first: Int,
  next: Int,
  family: Family?,
  has_sides: Bool = false,
  is_several: Bool = false,
  stops_at_limit: Bool = false,
}

// `limit_at` is the token at which a limit begins, if one follows the last size.
pub data SizeList { entries: List<Entry>, limit_at: Int? }

pub fn SizeList.first_token(self) -> Int { @entries[0].first }
pub fn SizeList.next_token(self) -> Int { @last_entry().next }
pub fn SizeList.last_entry(self) -> Entry { @entries[@entries.size - 1] }

// Whether words follow the list that may say what it's of, as "cables" does.
pub fn SizeList.is_described(self, tokens: [Token]) -> Bool {
  not @last_entry().stops_at_limit and word_after(tokens, @next_token()) is not none
}

pub fn find_lists(tokens: [Token], amounts: [Amount]) -> List<SizeList> {
  entries = find_entries(tokens, amounts)
  var lists = List<SizeList>(), first = 0
  while first < entries.size {
    var next = first + 1
    while next < entries.size and continues(tokens, entries[first..next], entries[next]) {
      next += 1
    }

    // The entry `55" up to 88 lb` may end this list with its size, and yet begin one of its like.
    var listed: List<Entry> = entries[first..next]
    if next < entries.size and size_before_limit(tokens, amounts, entries[next]) is some(size) {
      if continues(tokens, listed, size) { listed.push(size) }
    }

    if listed.size > 1 or listed[0].is_several {
      limit_at = size_before_limit(tokens, amounts, listed[listed.size - 1])?.next
      lists.push(SizeList { entries: listed, limit_at })
    }

    first = next
  }

  lists
}

fn find_entries(tokens: [Token], amounts: [Amount]) -> List<Entry> {
  sharing = find_sharing_links(tokens, amounts)
  var entries = List<Entry>()
  for at, amount in amounts {
    family = amount.suffix.kind().map(kind => family_of(kind))
    link = if at > 0 { link_between(tokens, amounts[at - 1], amount) } else { none }
    is_listed = link is some(:comma | :conjunction)

    // With no unit after it, "120 / 240" would pass for a fraction if it were one entry.
    is_unshared = is_listed and is_bar(tokens, amount.first - 1) and sharing[at - 1] is none
    if link is none or is_unshared or is_listed and amounts[at - 1].suffix != :bare {
      entries.push(Entry { first: amount.first, next: amount.next, family })
      continue
    }

    edit entry = entries[entries.size - 1]
    entry.next = amount.next
    if family is not none { entry.family = family }
    if link == :times { entry.has_sides = true }
    if is_listed { entry.is_several = true }
  }

  entries
}

// The part of an entry that comes before a limit on something else, as the 55" of
// `55" up to 88 lb`.
fn size_before_limit(tokens: [Token], amounts: [Amount], entry: Entry) -> Entry? {
  first = amounts.partition_point(amount => amount.first < entry.first)
  next = amounts.partition_point(amount => amount.first < entry.next)
  for at in first..next {
    if is_before_limit(tokens, amounts[at..]) {
      return Entry { ..find_entries(tokens, amounts[first..=at])[0], stops_at_limit: true }
    }
  }

  none
}

// Whether the first of these amounts has a limit after it, and not the far end of its own range.
fn is_before_limit(tokens: [Token], amounts: [Amount]) -> Bool {
  [size, limit, ..] = amounts else return false
  family = family_of(size.suffix.kind() else return false)
  suffix = shared_suffix(tokens, amounts[1..])
  is_unlike = suffix.kind() is some(kind) and family_of(kind) != family
  words =
    tokens[size.next..limit.first].map(token => token.text).filter(word => word is not "(" | "-")
  match words.join(" ") {
    "up to" => suffix != size.suffix
    "max" | "maximum" => is_unlike
    else => is_unlike and link_between(tokens, size, limit) is some(:to | :dash)
  }
}

// The unit of the first of these amounts, which it may take from a later one, as in "80-100 lb".
fn shared_suffix(tokens: [Token], amounts: [Amount]) -> Suffix {
  for at, amount in amounts {
    if at > 0 and link_between(tokens, amounts[at - 1], amount) is none { break }
    if amount.suffix != :bare { return amount.suffix }
  }

  :bare
}

// Whether `entry` belongs to the list so far, or is a measurement of something else.
fn continues(tokens: [Token], so_far: [Entry], entry: Entry) -> Bool {
  last = so_far[so_far.size - 1]
  separator = separator_between(tokens, last, entry) else return false

  // A fraction with no unit is still a size, but a whole number may be a count.
  is_fraction = entry.family is none and text_at(tokens, entry.next - 2) == "/"
  is_alike = is_fraction or entry.family is not none and entry.family == last.family
  if not is_alike or entry.has_sides != last.has_sides { return false }

  if entry.stops_at_limit { return true }
  word = word_after(tokens, entry.next) else return true
  is_measured = is_extent_word(word) or is_side_letter(word)
  stands_alone = so_far.size == 1 and not last.is_several and is_labeled(tokens, last)
  match separator {
    :line => false
    // The 48 is in no list in `55", 48" wide`, `TV 55", 48" cord` or `32" or 55", 48" cord`.
    :comma => not is_measured and not stands_alone and not is_closed(tokens, so_far)
    // The "long" of `1", 2" and 3" long` is about all three, unless a noun follows it.
    :conjunction =>
      not is_measured or not stands_alone and word_after(tokens, entry.next + 1) is none
  }
}

// A slash, a bar or a mere space does the work of a comma.
type Separator = comma | conjunction | line

fn separator_between(tokens: [Token], left: Entry, right: Entry) -> Separator? {
  // The point in "3/8 in. & 1/2 in." ends no list.
  has_point = right.first > left.next + 1 and ends_in_abbreviation(tokens, left.next)
  start = left.next + if has_point { 1 } else { 0 }

  // A temperature may gain a minus sign when it's converted.
  has_minus = right.first > start + 1
    and text_at(tokens, right.first - 1) == "-"
    and tokens[right.first].is_joined
  between = tokens[start..right.first - if has_minus { 1 } else { 0 }]
  if between is [only] and only.text == "|" { return :comma }
  is_broken = between.any(token => token.shape is :line_break | :markup)
  for token in between {
    is_layout = token.shape is :line_break | :markup or token.text is "-" | "•" | "x"
    is_link = token.text is "," | "/" | "and" | "or" | "&"
    if not is_link and not (is_broken and is_layout) { return none }
  }

  if between.any(token => token.text is "and" | "or" | "&") { return :conjunction }
  if is_broken and not between.any(token => token.text == ",") { :line } else { :comma }
}

// Whether a list has had its "and".
fn is_closed(tokens: [Token], entries: [Entry]) -> Bool {
  [.., earlier, last] = entries else return false
  separator_between(tokens, earlier, last) == :conjunction
}

// Whether the words before an entry introduce just one amount, as "Length:" and "Screen size:" do.
fn is_labeled(tokens: [Token], entry: Entry) -> Bool {
  var at = entry.first - 1
  while text_at(tokens, at) is ":" | "size" { at -= 1 }
  word = text_at(tokens, at)
  is_extent_word(word)
    or word is "is" | "measures" | "weighs" | "weight" | "load" | "capacity" | "clearance"
    or is_trade_noun(word) and not word.ends_with("s")
}

// The word at this token or in brackets there, if it goes on describing the amount before it.
fn word_after(tokens: [Token], next: Int) -> Str? {
  at = if text_at(tokens, next) == "(" { next + 1 } else { next }
  word = text_at(tokens, at)
  if not is_shape_at(tokens, at, :word) or word is "and" | "or" { return none }
  if is_extent_word(word) or not ends_noun_phrase(word) { word } else { none }
}
