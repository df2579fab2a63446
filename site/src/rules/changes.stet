// Tells a change in temperature from a temperature. A change has no 32 degrees to take off, so one
// that's in doubt is held.
import ./amounts { Amount }
import ./findings { Finding }
import ./groups { Group }
import ./labels { Label }
import ./tokens { Token, is_shape_at, text_at }
import ./units { ticks_per_unit }

// Whether the words make a change of this one of a group's amounts, as in "±2°F" or "9°F warmer".
pub fn is_stated_change(tokens: [Token], amounts: [Amount], at: Int) -> Bool {
  follows_margin(tokens, amounts[at])
    or follows_margin(tokens, amounts[0])
    or is_comparative(text_at(tokens, amounts[amounts.size - 1].next))
}

fn follows_margin(tokens: [Token], amount: Amount) -> Bool {
  before = text_at(tokens, amount.first - 1)
  earlier = text_at(tokens, amount.first - 2)
  before is "±" | "by" | "within"
    or (before == "-" and earlier == "+")
    or (before == "-" and earlier == "/" and text_at(tokens, amount.first - 3) == "+")
    or (before == "to" and text_at(tokens, amount.first - 3) == "by")
}

fn is_comparative(word: Str) -> Bool {
  word is "warmer" | "cooler" | "colder" | "hotter" | "lower" | "higher" | "increments" | "steps"
    or word is "rise" | "drop"
}

// So large a change is more likely to be a temperature, as in "powered by 400°F".
pub fn is_too_large_for_change(ticks: Int) -> Bool { ticks > 150 * ticks_per_unit }

// Whether the words round these amounts may make a change of them, as in "accurate to 2°F".
pub fn words_suggest_change(tokens: [Token], amounts: [Amount]) -> Bool {
  (first, last) = (amounts[0], amounts[amounts.size - 1])
  after = text_at(tokens, last.next)
  is_said_after = after is "above" | "below"
    or after is "temperature" | "temp" and text_at(tokens, last.next + 1) is "rise" | "drop"
  is_small = last.number is some(number) and number.is_between(0, 100)
  is_said_after or is_small and follows_change(tokens, first.first)
}

fn follows_change(tokens: [Token], first: Int) -> Bool {
  for at in reverse max(first - 5, 0)..first {
    match text_at(tokens, at) {
      word if names_change(word) => return true
      "raises" | "lowers" | "drops" => return text_at(tokens, first - 1) != "to"
      "." | "," | ";" | "at" | "from" | "between" => return false
      else => if is_shape_at(tokens, at, :number) { return false }
    }
  }

  false
}

fn names_change(word: Str) -> Bool {
  word is "accuracy" | "accurate" | "resolution" | "tolerance" | "increments" | "steps"
    or word is "rise" | "difference" | "adds"
}

// The 2°F under "Accuracy" may be a change too.
pub fn label_suggests_change(label: Label, group: Group) -> Bool {
  label.words.any(item => names_change(item.word()))
    and group.members.any(member => member.quantity?.unit == :fahrenheit)
}

// Whether a twin hides a change. The 20°F of "20°F (-7°C) cooler" is only seen to be one when it's
// read `alone`, and not `in_place`.
pub fn twin_hides_change(in_place: [Finding], alone: [Finding]) -> Bool {
  alone.any(has_change) and not in_place.any(has_change)
}

fn has_change(finding: Finding) -> Bool {
  finding.members.any(member => member.quantity?.unit == :fahrenheit_change)
}
