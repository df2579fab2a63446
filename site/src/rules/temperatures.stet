// Notices the temperatures that may be a change in one, or that may have a sign in words.
import ./amounts { Amount }
import ./tokens { Token, is_shape_at, text_at }
import ./units { ticks_per_unit }

// A change that's larger than this is more likely to be a temperature, as in "powered by 400°F".
pub const largest_change = 150 * ticks_per_unit

// Whether the words round these amounts may make a change of them, as in "accurate to 2°F".
pub fn may_be_change(tokens: [Token], amounts: [Amount]) -> Bool {
  (first, last) = (amounts[0], amounts[amounts.size - 1])
  after = text_at(tokens, last.next)
  is_said_after = after is "above" | "below"
    or after is "temperature" | "temp" and text_at(tokens, last.next + 1) is "rise" | "drop"
  is_small = last.number is some(number) and number.is_between(0, 100)
  is_said_after or is_small and follows_change(tokens, first.first)
}

fn follows_change(tokens: [Token], first: Int) -> Bool {
  for at in reverse max(first - 5, 0)..first {
    match text_at(tokens, at) {
      word if names_change(word) => return true
      "raises" | "lowers" | "drops" => return text_at(tokens, first - 1) != "to"
      "." | "," | ";" | "at" | "from" | "between" => return false
      else => if is_shape_at(tokens, at, :number) { return false }
    }
  }

  false
}

pub fn names_change(word: Str) -> Bool {
  word is "accuracy" | "accurate" | "resolution" | "tolerance" | "increments" | "steps"
    or word is "rise" | "difference" | "adds"
}

// The dash of "rated to - 4°F" is no bullet, but it's too far off to be sure of.
pub fn may_have_sign(tokens: [Token], amount: Amount) -> Bool {
  (earlier, before) = (text_at(tokens, amount.first - 2), text_at(tokens, amount.first - 1))
  before is "negative" | "neg"
    or before == "." and earlier == "neg"
    or before == "-" and earlier is "to" | "at" | "from" and not tokens[amount.first].is_joined
}
