// Notices the amounts that can't be converted on sight.
import ./amounts { Amount }
import ./codes { is_extent_word }
import ./departments { Department }
import ./groups { Group }
import ./labels { Label }
import ./limits { Limit }
import ./links { is_count }
import ./models { follows_label }
import ./sentences { Item }
import ./spellings { is_side_letter, read_unit }
import ./tokens { Token, is_joined_at, is_shape_at, text_at }
import ./verdicts { Ounces }

// "3-in-1", "5 in stock" and "a set of 4 in walnut" have no inches in them.
pub fn is_figure_of_speech(tokens: [Token], group: Group) -> Bool {
  [amount] = group.amounts else return false
  if amount.spelling != "in" or amount.number?.is_whole() != true { return false }
  if text_at(tokens, amount.next) == "-" { return text_at(tokens, amount.next + 1) is "1" | "one" }
  is_apart = not is_joined_at(tokens, amount.first + 1) and amount.next == amount.first + 2
  after = text_at(tokens, amount.next)
  is_apart
    and (after is "1" | "one" | "stock" or is_count(tokens, amount) and is_color_or_article(after))
}

fn is_color_or_article(word: Str) -> Bool {
  word is "a" | "an" | "the" | "each" | "black" | "white" | "gray" | "red" | "blue" | "green"
}

pub fn may_be_no_unit(tokens: [Token], amounts: [Amount], group: Group, limit: Limit) -> Bool {
  amount = group.amounts[group.amounts.size - 1]
  after = text_at(tokens, amount.next)
  is_plainly_measured = amount.number?.is_whole() != true
    or group.form == :dimensions
    or is_extent_word(after)
    or is_side_letter(after)
    or after is "x" | "by" | "of" | "from"
  if is_plainly_measured { return false }

  match amount.spelling {
    "in" => is_loose_in(tokens, amount, limit)
    "f" => limit == :unstated
    "feet" => text_at(tokens, amount.first - 1) is "on" | "with" | "has" | "includes"
    "\"" | "'" => group.form == :single and is_inside_quotes(tokens, amounts, amount)
    else => false
  }
}

// An "in" that stands between a whole number and a word may just be the word "in".
fn is_loose_in(tokens: [Token], amount: Amount, limit: Limit) -> Bool {
  if is_joined_at(tokens, amount.first + 1) or amount.next != amount.first + 2 { return false }
  after = text_at(tokens, amount.next)
  has_sign =
    after == "-" and not is_joined_at(tokens, amount.next) and is_joined_at(tokens, amount.next + 1)
  if is_shape_at(tokens, amount.next + if has_sign { 1 } else { 0 }, :number) { return true }
  if not is_shape_at(tokens, amount.next, :word) or limit == :minimum { return false }
  after is not "and" | "or" | "to" | "on" | "at" | "in" | "when" | "with" | "max" | "maximum"
}

// The mark in `the "Route 66" sign` closes a quotation.
fn is_inside_quotes(tokens: [Token], amounts: [Amount], amount: Amount) -> Bool {
  for at in reverse 0..amount.first {
    if tokens[at].shape == :line_break { return false }
    if tokens[at].text != amount.spelling { continue }
    is_unit = amounts[amounts.partition_point(other => other.next <= at)].first <= at
    if is_unit { continue }
    return not tokens[at].is_joined or text_at(tokens, at - 1) is "(" | "="
  }

  false
}

// An amount may be a model number if it runs on like 12FT-200, or if it's written like 500LB and
// has a label that's too far off to be sure of.
pub fn may_be_model_number(text: Str, tokens: [Token], group: Group, label: Label) -> Bool {
  next = group.next_token()
  runs_on = text_at(tokens, next) == "-"
    and is_joined_at(tokens, next)
    and is_joined_at(tokens, next + 1)
    and is_shape_at(tokens, next + 1, :number)
  if runs_on and read_unit(tokens, next + 2) is none { return true }

  unit = tokens[next - if tokens[next - 1].text == "." { 2 } else { 1 }]
  is_like_code = unit.shape == :word and (unit.is_joined or unit.is_all_capitals(text))
  is_like_code
    and (label.names_model == :maybe or follows_label(text, tokens, group.first_token(), unit.text))
}

// An ounce is a weight or a volume only if something says so, and nothing says the opposite.
pub fn read_ounces(
  group: Group,
  label: [Item],
  before: [Item],
  after: [Item],
  department: Department,
) -> Ounces? {
  units = group.amounts.filter_map(amount => amount.unit())
  if units.is_empty() or units.any(unit => unit != :ounce) { return none }

  // Under "Volume", no department can make weights of them.
  if label.any(item => item.word() is "volume" | "fluid" | "fl") { return :unclear }

  nearby = label + before[max(before.size - 3, 0)..] + after[..min(after.size, 1)]
  is_weighed = nearby.any(item => item.word() is "weighs" | "weighing" | "weight" | "wt")
  is_vessel = after[..min(after.size, 4)].any(item => is_drinkware(item.word()))
  match (is_weighed, is_vessel) {
    (true, false) => :weight
    (false, true) if department is :kitchen | :sports | :baby => :fluid
    (false, false) if department.weighs_in_ounces => :weight
    else => :unclear
  }
}

fn is_drinkware(word: Str) -> Bool {
  word.trim_suffix("s") is "mug" | "cup" | "tumbler" | "flask" | "carafe" | "pitcher" | "bottle"
}
