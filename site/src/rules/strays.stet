// Notices a number that may share the next one's unit, though no link that's known joins them.
// Converting just the second would leave the first to be read as metric.
import ./amounts { Amount, follows_how_many }
import ./links { is_count, is_padding, link_between }
import ./signs { owns_sign }
import ./spellings { is_side_letter }
import ./tags { is_inline_tag, parts_range }
import ./tokens { Token }
import ./units { Kind }

// `kind` is that of the unit which `right` has or shares.
pub fn is_stray(text: Str, tokens: [Token], left: Amount, right: Amount, kind: Kind) -> Bool {
  if left.suffix != :bare or left.is_code { return false }
  if is_count(tokens, left) {
    // The 8.5 of "box of 8.5 x 11 in" can't say how many there are.
    return follows_how_many(tokens, left.first)
      and left.number?.is_whole() != true
      and link_between(tokens, left, right) == :times
  }

  between = tokens[left.next..right.first]
  if between.is_empty() or between.size > 12 { return false }
  if link_between(tokens, left, right) is not none { return false }

  words = words_in(between)
  link = words.filter(word => not is_label(word)).join(" ")
  is_listed = link is "," | "/" | "|" | "or" | "and" | ", or" | ", and"
  if link is "x" | "by" | "✕" | "\u{445}" | "& times ;" { return kind == :length }
  if is_listed and right.side != "" and words.any(word => is_side_letter(word)) { return true }

  has_own_sign = between[between.size - 1].text is "-" | "+" | "minus" and owns_sign(tokens, right)
  is_listed and kind == :temperature and has_own_sign
    or is_range(words.join(" "), between[0])
    or words.is_empty() and has_dash_after_tag(text, between)
}

// A hyphen after a tag may be a bullet, but the dash of "<b>24</b> – <b>30 in</b>" makes a range.
fn has_dash_after_tag(text: Str, between: [Token]) -> Bool {
  between.first_where(token => not is_inline_tag(token))?.written(text) is some("–" | "—")
}

// What's left without tags, line breaks, spaces, hyphens and signs.
fn words_in(between: [Token]) -> List<Text> {
  between
    .filter(token => token.shape is not :markup | :line_break)
    .map(token => token.text)
    .filter(word => word is not "-" | "+" | "minus")
    .join(" ")
    .replace("& nbsp ;", "")
    .words()
    .list()
    .map(word => Text(word))
}

// These may say which side a number is, as in "24 OD x H: 30 in".
fn is_label(word: Str) -> Bool { is_padding(word) or word is ":" | "od" | "id" | "diam" }

// A dash or an "up to" that opens a line belongs to that line alone.
fn is_range(words: Str, first: Token) -> Bool {
  match words {
    "" => first.text == "-"
    "up to" | "upto" => first.shape != :line_break and not parts_range(first)
    "to" | "thru" | "through" | "till" | "until" => true
    "~" | "～" | "…" | "→" | ">" | "& ndash ;" | "& mdash ;" => true
    else => false
  }
}
