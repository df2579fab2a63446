// Judges a temperature's sign. First come the signs that it plainly has, then those that it may
// have, which hold it or keep its pair whole, and last the loose dashes behind most of those.
import ./amounts { Amount }
import ./bounds { is_hedge }
import ./groups { Group }
import ./halves { Halves }
import ./scans { Scan }
import ./tags { breaks_line, is_inline_tag }
import ./tokens { Token, is_joined_at, is_shape_at, text_at }
import ./twins { Reader }
import ./units { ticks_per_unit }

// `link_start` is where the link from the member before begins, since a dash there isn't a sign.
pub fn has_minus(tokens: [Token], amount: Amount, link_start: Int) -> Bool {
  sign = amount.first - 1
  if text_at(tokens, sign) == "minus" { return true }
  is_hyphen = is_joined_at(tokens, sign)
    and (is_shape_at(tokens, sign - 1, :word) or text_at(tokens, sign - 1) is "°" | "℃" | "℉")
  text_at(tokens, sign) == "-"
    and tokens[amount.first].is_joined
    and sign != link_start
    and not is_hyphen
}

pub fn has_plus(tokens: [Token], amount: Amount) -> Bool {
  sign = amount.first - 1
  is_sum = is_joined_at(tokens, sign) and not is_shape_at(tokens, sign - 1, :mark)
  text_at(tokens, sign) == "+"
    and tokens[amount.first].is_joined
    and not is_sum
    and not amount.is_crowded
}

// Whether the sign just before an amount is its own. A dash with a space after it may be a bullet.
pub fn owns_sign(tokens: [Token], amount: Amount) -> Bool {
  tokens[amount.first].is_joined or text_at(tokens, amount.first - 1) == "minus"
}

// Whether a °F that was read as these ticks can't be trusted. The dash of "-350°F" is a bullet, and
// "20°F below zero" has its sign in words, after the `last` amount of its group.
pub fn is_sign_misread(tokens: [Token], last: Amount, ticks: Int) -> Bool {
  ticks < -150 * ticks_per_unit or text_at(tokens, last.next + 1) == "zero"
}

// Whether the words before an amount may be its sign, as in "negative 4°F". The dash of "rated to
// - 4°F" is no bullet, but it's too far off to be sure of.
pub fn follows_sign_in_words(tokens: [Token], amount: Amount) -> Bool {
  (earlier, before) = (text_at(tokens, amount.first - 2), text_at(tokens, amount.first - 1))
  before is "negative" | "neg"
    or before == "." and earlier == "neg"
    or before == "-" and earlier is "to" | "at" | "from" and not tokens[amount.first].is_joined
}

// Whether converting a group may lose a minus sign, as in "Low: - 40°F".
pub fn group_may_lose_minus(scan: Scan, group: Group) -> Bool {
  if group.unit?.kind != :temperature { return false }
  first = scan.amounts.partition_point(amount => amount.first < group.first_token())
  group.amounts.size.any_below(at => {
    previous = scan.amounts.get(first + at - 1)
    may_lose_minus(scan.text, scan.tokens, previous, group.amounts[at], at > 0)
  })
}

// The same for a group's numbers from this one on, once those before it are no sizes. The dash that
// made a range of "zone 5 -20°F" may then be a sign.
pub fn rest_may_lose_minus(scan: Scan, group: Group, at: Int) -> Bool {
  (tokens, dash) = (scan.tokens[..], group.amounts[at].first - 1)
  group.members[at].quantity?.unit == :fahrenheit
    and dash == group.amounts[at - 1].next
    and text_at(tokens, dash) == "-"
    and (may_be_minus(scan.text, tokens, dash)
      or not is_joined_at(tokens, dash) and is_joined_at(tokens, dash + 1))
}

// The same for shortening a pair. A dash between two halves makes no range, so it only goes if it's
// a plain one that's all that joins them.
pub fn pair_may_lose_minus(reader: Reader, halves: Halves) -> Bool {
  (text, tokens, terms) = (reader.text, reader.tokens[..], reader.terms[..])
  if terms[halves.metric.first].bearer.suffix.kind() != :temperature { return false }
  for run in halves.runs {
    for at in run.first..run.next {
      (previous, amount) = (terms.get(at - 1)?.amount, terms[at].amount)
      if may_lose_minus(text, tokens, previous, amount, at > run.first) { return true }
    }
  }

  halves.runs[1..].any(
    run => loose_dash(tokens, terms[run.first].amount.first) is some(dash)
      and (may_be_minus(text, tokens, dash)
        or not is_just_after(tokens, terms[run.first - 1].amount, dash))
  )
}

// The twin in "-4°F | − 20°C" is only equal if its dash is a minus sign.
pub fn twin_may_be_negative(reader: Reader, term: Int) -> Bool {
  reader.terms[term].bearer.suffix == :metric(:temperature)
    and loose_dash(reader.tokens, reader.terms[term].amount.first) is some(dash)
    and may_be_minus(reader.text, reader.tokens, dash)
}

// The dash before the number at this token, unless it's plainly that number's sign or part of
// "+/-".
fn loose_dash(tokens: [Token], number: Int) -> Int? {
  at = try tokens[..number].find_last_where(token => not is_inline_tag(token))
  is_tight = at + 1 == number and tokens[number].is_joined
  is_tolerance = text_at(tokens, at - if text_at(tokens, at - 1) == "/" { 2 } else { 1 }) == "+"
  is_loose = tokens[at].text == "－" or tokens[at].text == "-" and not is_tight
  if is_loose and not is_tolerance { at } else { none }
}

// Whether a loose dash is a true minus, or stands where no bullet or pause would.
fn may_be_minus(text: Str, tokens: [Token], dash: Int) -> Bool {
  if tokens[dash].written(text) is "−" | "－" { return true }
  for at in reverse 0..dash {
    is_tag = tokens[at].shape == :markup and not breaks_line(tokens[at])
    if is_tag or is_hedge(tokens, at) { continue }
    return tokens[at].text is ":" | "：" | "(" | "[" | "\{" | "（"
  }

  false
}

// Whether a temperature may have a minus sign that it isn't read with. A dash that follows the
// `previous` amount joins a range instead, if that's a temperature too or `is_linked` to this one.
fn may_lose_minus(
  text: Str,
  tokens: [Token],
  previous: Amount?,
  amount: Amount,
  is_linked: Bool,
) -> Bool {
  dash = loose_dash(tokens, amount.first) else return false
  joins_range = previous is some(it)
    and (is_linked or it.suffix.kind() == :temperature)
    and is_just_after(tokens, it, dash)
  not joins_range and may_be_minus(text, tokens, dash)
}

fn is_just_after(tokens: [Token], amount: Amount, dash: Int) -> Bool {
  amount.next <= dash
    and tokens[amount.next..dash].all(it => it.text is "°" | ")" | "]" or is_inline_tag(it))
}
