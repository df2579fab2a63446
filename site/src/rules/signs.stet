// Reads the signs that stand before a number, and that a sentence's outline leaves out.
import ./spellings { is_side_letter }
import ./tokens { Token, text_at }

pub type Bound = at_most | at_least

// The ≤ or ≥ that's about the number at this token, as in "User (≤): approx. 330 lb".
pub fn bound_before(tokens: [Token], number: Int) -> Bound? {
  for at in reverse 0..number {
    match tokens[at].text {
      "≤" => return :at_most
      "≥" => return :at_least
      ":" | ")" | "-" | "+" | "±" | "minus" => {}
      word if is_side_letter(word) or tokens[at].shape is :markup | :line_break => {}
      else => if not is_hedge(tokens, at) { break }
    }
  }

  none
}

fn is_hedge(tokens: [Token], at: Int) -> Bool {
  word = text_at(tokens, at)
  word is "~" | "about" | "approx" | "approximately"
    or word == "." and text_at(tokens, at - 1) == "approx"
}
