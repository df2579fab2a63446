// Notices a dash that may be a temperature's minus sign.
import ./amounts { Amount }
import ./bounds { is_hedge }
import ./strays { is_inline_tag }
import ./tokens { Token, text_at }
import ./twins { breaks_line }

// The dash before the number at this token, unless it's plainly that number's sign or part of
// "+/-".
pub fn loose_dash(tokens: [Token], number: Int) -> Int? {
  at = try tokens[..number].find_last_where(token => not is_inline_tag(token))
  is_tight = at + 1 == number and tokens[number].is_joined
  is_tolerance = text_at(tokens, at - if text_at(tokens, at - 1) == "/" { 2 } else { 1 }) == "+"
  is_loose = tokens[at].text == "－" or tokens[at].text == "-" and not is_tight
  if is_loose and not is_tolerance { at } else { none }
}

// Whether a loose dash is a true minus, or stands where no bullet or pause would.
pub fn may_be_minus(text: Str, tokens: [Token], dash: Int) -> Bool {
  if tokens[dash].written(text) is "−" | "－" { return true }
  for at in reverse 0..dash {
    is_tag = tokens[at].shape == :markup and not breaks_line(tokens[at].text)
    if is_tag or is_hedge(tokens, at) { continue }
    return tokens[at].text is ":" | "：" | "(" | "[" | "\{" | "（"
  }

  false
}

// Whether a temperature may have a minus sign that it isn't read with. A dash that follows the
// `previous` amount joins a range instead, if that's a temperature too or `is_linked` to this one.
pub fn may_lose_minus(
  text: Str,
  tokens: [Token],
  previous: Amount?,
  amount: Amount,
  is_linked: Bool,
) -> Bool {
  dash = loose_dash(tokens, amount.first) else return false
  joins_range = previous is some(it)
    and (is_linked or it.suffix.kind() == :temperature)
    and is_just_after(tokens, it, dash)
  not joins_range and may_be_minus(text, tokens, dash)
}

pub fn is_just_after(tokens: [Token], amount: Amount, dash: Int) -> Bool {
  amount.next <= dash
    and tokens[amount.next..dash].all(it => it.text is "°" | ")" | "]" or is_inline_tag(it))
}
