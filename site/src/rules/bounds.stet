// Finds the signs ≤ and ≥, which a sentence's outline leaves out. Three rules read them, and each
// looks a different way.
import ./spellings { is_side_letter }
import ./tokens { Token, text_at }

pub table Bound | sign: Str {
  at_most       | "≤"
  at_least      | "≥"
}

pub fn Bound.of(token: Str) -> Bound? { Bound.all.first_where(it => it.sign == token) }

// The sign that's about the number at this token, as in "User (≤): approx. 330 lb". It becomes its
// item's `bound`. A ≤ that's found this way makes a maximum, but a ≥ only shields its amount from
// an earlier ≤, and counts as a limit before a plain "weight".
pub fn bound_before(tokens: [Token], number: Int) -> Bound? {
  for at in reverse 0..number {
    if Bound.of(tokens[at].text) is some(bound) { return bound }
    match tokens[at].text {
      ":" | ")" | "-" | "+" | "±" | "minus" => {}
      word if is_side_letter(word) or tokens[at].shape is :markup | :line_break => {}
      else => if not is_hedge(tokens, at) { break }
    }
  }

  none
}

// A ≥ only makes a minimum of a length if it's found this way, with not even a tag in between.
pub fn bound_just_before(tokens: [Token], number: Int) -> Bound? {
  Bound.of(text_at(tokens, number - 1))
}

// The position of the first sign, whatever it's about. A plain "weight" follows a limit after even
// that of "Age ≥ 8", whose number is no item.
pub fn find_bound(tokens: [Token]) -> Int? {
  tokens.find_where(token => Bound.of(token.text) is not none)
}

// Whether this token is part of a word such as "about", which may stand between a sign and its
// number.
pub fn is_hedge(tokens: [Token], at: Int) -> Bool {
  word = text_at(tokens, at)
  word is "~" | "about" | "approx" | "approximately"
    or word == "." and text_at(tokens, at - 1) == "approx"
}
