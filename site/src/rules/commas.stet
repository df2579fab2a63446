// Decides which semicolons, bullets and spaced pluses are read as commas. They're only weak commas,
// since they part two facts as often as two sizes.
import ./amounts { Amount }
import ./links { find_sharing_links, is_weak_comma, link_between }
import ./tokens { Token }

// Whether these are the same amounts, apart from what joins them.
spec fn are_rejoined(joined: [Amount], amounts: [Amount]) -> Bool {
  joined.size == amounts.size and every at, amount in joined {
    amount == Amount { ..amounts[at], follows_weak_comma: amount.follows_weak_comma }
  }
}

// Joins each number to the next, if a comma in that sign's place would make them share a unit.
// An amount that begins at a `parted` token is joined to none before it.
pub fn join_weak_commas(tokens: [Token], amounts: [Amount], parted: Set<Int>) -> List<Amount> {
  claim are_rejoined(result, amounts)

  possible = List.filled_by(amounts.size, at => Amount {
    ..amounts[at],
    follows_weak_comma: at > 0
      and not parted.has(amounts[at].first)
      and may_be_joined(tokens, amounts[at - 1], amounts[at]),
  })

  if not possible.any(amount => amount.follows_weak_comma) { return possible }
  sharing = find_sharing_links(tokens, possible)
  List.filled_by(amounts.size, at => Amount {
    ..amounts[at],
    follows_weak_comma: possible[at].follows_weak_comma and sharing[at - 1] is not none,
  })
}

fn may_be_joined(tokens: [Token], left: Amount, right: Amount) -> Bool {
  left.suffix == :bare
    and (right.first - left.next).any_below(at => is_weak_comma(tokens, left.next + at))
    and link_between(tokens, left, right) is none
}
