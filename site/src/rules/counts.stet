// Notices the dimensions that may begin with a count, as "1 x 6 ft cable" does.
import ./groups { Group }
import ./links { link_between }
import ./sentences { Item, Sentence }
import ./tokens { Token }
import ./units { ticks_per_unit }

// The whole number that dimensions begin with, if it has no unit of its own.
pub fn leading_number(tokens: [Token], group: Group) -> Int? {
  [first, second, ..] = group.amounts else return none
  number = try first.number
  is_side = first.suffix == :bare and link_between(tokens, first, second) == :times
  if is_side and number.is_whole() { number.ticks / ticks_per_unit } else { none }
}

// Whether a box's contents are spoken of in the items `before` an amount, or in its heading.
pub fn follows_contents(sentence: Sentence, before: [Item]) -> Bool {
  names_contents(sentence.lead + before)
    or sentence.headings.any_over_list(it => names_contents(it))
}

pub fn names_contents(items: [Item]) -> Bool {
  items.size.any_below(at => match items[at].word() {
    "include" | "includes" | "included" | "including" | "contents" => true
    "comes" => items.get(at + 1)?.word() == "with"
    "in" => items.get(at + 1)?.word() == "the" and items.get(at + 2)?.word() == "box"
    else => false
  })
}
