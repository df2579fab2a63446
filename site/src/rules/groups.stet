// The third stage, which gathers the amounts that belong together: a range, a set of dimensions or
// a list. A number with no unit takes the one that follows it.
import ./amounts { Amount, are_amounts_in_order, precedes }
import ./changes { is_stated_change, is_too_large_for_change, words_suggest_change }
import ./figures { Quantity }
import ./links { Link, is_count, is_stand_in, link_between, links_in }
import ./signs { follows_sign_in_words, has_minus, has_plus, is_sign_misread }
import ./spans { Span }
import ./tokens { Token, are_tokens_in_order, is_bar, is_joined_at, is_shape_at, text_at }
import ./units { Unit, ticks_per_unit }

pub type Form = single | range | dimensions | list

// One number of a group. `quantity` is none if the number couldn't be read.
pub data Member { span: Span, quantity: Quantity?, has_unit: Bool, side: Text }

pub data Group {
  amounts: List<Amount>,
  members: List<Member>,
  form: Form,
  // This is the last amount's unit. A code has none.
  unit: Unit?,
  // The first number may be a count, as it is in "6-12 oz cans".
  may_start_with_count: Bool = false,
}

pub fn Group.first_token(self) -> Int { @amounts[0].first }
pub fn Group.next_token(self) -> Int { @amounts[@amounts.size - 1].next }
pub fn Group.span(self) -> Span { @members[0].span.through(@members[@members.size - 1].span) }

pub fn Group.has_weak_comma(self) -> Bool { @amounts[1..].any(amount => amount.follows_weak_comma) }

// Whether a member has this amount's place, value and unit. A sign goes with its number.
pub spec fn stands_for(member: Member, amount: Amount, tokens: [Token]) -> Bool {
  quantity = member.quantity else return true
  number = amount.number else return false
  if not 0 <= amount.first < tokens.size or not 0 < amount.next <= tokens.size { return false }

  has_start = member.span.start == tokens[amount.first].span.start
    or text_at(tokens, amount.first - 1) == "+"
      and member.span.start == tokens[amount.first - 1].span.start
  is_plain = has_start and quantity.ticks == number.ticks
  is_negative = text_at(tokens, amount.first - 1) is "-" | "minus"
    and member.span.start == tokens[amount.first - 1].span.start
    and quantity.ticks == -number.ticks
    and quantity.unit == :fahrenheit
  has_end = member.span.end == tokens[amount.next - 1].span.end
    or text_at(tokens, amount.next) == "-" and member.span.end == tokens[amount.next].span.end
  (is_plain or is_negative)
    and has_end
    and member.has_unit == (amount.suffix != :bare)
    and (if amount.unit() is some(unit) { are_alike(unit, quantity.unit) } else { true })
}

// A temperature and a change in one are both written in °F.
spec fn are_alike(a: Unit, b: Unit) -> Bool {
  a == b or a.kind == :temperature and b.kind == :temperature
}

// A number that has no unit of its own is in that of the next.
pub spec fn borrow_units(members: [Member]) -> Bool {
  every at, member in members {
    if not member.has_unit and member.quantity is some(own) {
      at + 1 < members.size
        and if members[at + 1].quantity is some(next) { are_alike(own.unit, next.unit) }
    }
  }
}

pub spec fn is_gathered_from(group: Group, amounts: [Amount], tokens: [Token]) -> Bool {
  group.members.size == group.amounts.size
    and borrow_units(group.members)
    and every at, amount in group.amounts {
      amounts.has(amount) and stands_for(group.members[at], amount, tokens)
    }
}

// A group's bytes are those of its own amounts' tokens, and of a sign that's no other amount's.
pub spec fn keeps_to_itself(group: Group, tokens: [Token]) -> Bool {
  (some(first), some(last)) = (group.amounts.first(), group.amounts.last()) else return false
  (some(opening), some(closing)) = (group.members.first(), group.members.last()) else return false
  are_amounts_in_order(group.amounts)
    and starts_at(opening, first, tokens)
    and tokens.get(last.next - 1)?.span.end == closing.span.end
}

spec fn starts_at(member: Member, amount: Amount, tokens: [Token]) -> Bool {
  tokens.get(amount.first)?.span.start == member.span.start
    or not amount.is_crowded and tokens.get(amount.first - 1)?.span.start == member.span.start
}

pub spec fn comes_before(earlier: Group, later: Group) -> Bool {
  every a in earlier.amounts {
    every b in later.amounts { precedes(a, b) }
  }
}

pub spec fn are_groups_in_order(groups: [Group], tokens: [Token]) -> Bool {
  every later, group in groups {
    keeps_to_itself(group, tokens)
      and every earlier in 0..later { comes_before(groups[earlier], group) }
  }
}

// The group's two parts, if this token lies between two of its amounts.
pub fn Group.split_at(self, tokens: [Token], token: Int) -> (Group, Group)? {
  claim if result is some((a, b)) {
    is_gathered_from(a, @amounts, tokens) and is_gathered_from(b, @amounts, tokens)
  }

  claim if result is some((a, b)) and keeps_to_itself(self, tokens) {
    keeps_to_itself(a, tokens) and keeps_to_itself(b, tokens) and comes_before(a, b)
  }

  at = @amounts.partition_point(amount => amount.first < token)
  if at == 0 or at == @amounts.size { return none }
  (group_of(tokens, @amounts[..at]), group_of(tokens, @amounts[at..]))
}

// The group that this and the next would be gathered as, if they've been split.
pub fn Group.rejoined(self, tokens: [Token], next: Group) -> Group? {
  unit = try unit_from(next.amounts, 0)
  if not joins(tokens, @amounts[@amounts.size - 1], next.amounts[0], unit) { return none }
  group_of(tokens, @amounts + next.amounts)
}

// The parts of a run that have a unit of their own. A group that has no bar or the like has none.
pub fn Group.parts(self, tokens: [Token]) -> List<Group> {
  var parts = List<Group>(), first = 0
  for next in 1..=@amounts.size {
    if next < @amounts.size and not is_stand_in(tokens, @amounts[next - 1], @amounts[next]) {
      continue
    }

    part = @amounts[first..next]
    if part.size < @amounts.size and unit_from(part, 0) is not none {
      parts.push(group_of(tokens, part))
    }

    first = next
  }

  parts
}

pub fn find_groups(tokens: [Token], amounts: [Amount]) -> List<Group> {
  proved require are_amounts_in_order(amounts)
  claim every group in result { is_gathered_from(group, amounts, tokens) }
  claim are_groups_in_order(result, tokens)

  // A unit comes after its numbers, so groups are gathered from the end.
  var groups = List<Group>(), free = amounts.size, last = amounts.size - 1
  while last >= 0 {
    invariant last < free <= amounts.size
    invariant every group in groups {
      keeps_to_itself(group, tokens) and every later in group.amounts {
        every at in 0..free { precedes(amounts[at], later) }
      }
    }

    invariant every at, group in groups {
      every found in 0..at { comes_before(group, groups[found]) }
    }

    if amounts[last].is_code or amounts[last].unit() is not none {
      first = start_of_group(tokens, amounts, last)
      end = if last + 1 < free and dangles(tokens, amounts[last], amounts[last + 1]) {
        2
      } else {
        1
      }

      groups.push(group_of(tokens, amounts[first..last + end]))
      (free, last) = (first, first)
    }

    last -= 1
  }

  groups.reversed()
}

fn start_of_group(tokens: [Token], amounts: [Amount], last: Int) -> Int {
  var unit = amounts[last].unit() else return last
  var first = last
  while first > 0 and joins(tokens, amounts[first - 1], amounts[first], unit) {
    first -= 1
    unit = amounts[first].unit() else unit
  }

  first
}

fn joins(tokens: [Token], left: Amount, right: Amount, unit: Unit) -> Bool {
  link = link_between(tokens, left, right) else return false
  if left.is_code or right.spelling != "" and tokens[right.first].shape != :number { return false }
  match left.suffix {
    :metric(_) => false
    :bare => not is_count(tokens, left) and (link != :times or unit.kind == :length)
    // The sides of "2 in x 4 in x 8 ft" are judged apart, since only two of them are a trade size.
    :imperial(own) => if link == :times {
      own == unit
    } else {
      link is :dash | :to and own.kind == unit.kind
    }
  }
}

// The 36 of `24" x 36` may be a length that has lost its unit.
pub fn dangles(tokens: [Token], last: Amount, after: Amount) -> Bool {
  is_counted =
    text_at(tokens, after.next) is "-" | "pack" | "pk" | "pcs" | "pieces" | "count" | "ct"
  last.unit()?.kind == :length
    and after.suffix == :bare
    and not after.is_code
    and not is_counted
    and link_between(tokens, last, after) == :times
}

// Whether the first number of a run may instead be the last side of `length`, as the 36 of
// `24" x 36 | 50 lb` may.
pub fn is_loose_side(tokens: [Token], length: Amount, run: [Amount]) -> Bool {
  if not dangles(tokens, length, run[0]) { return false }
  bare = run.find_where(amount => amount.suffix != :bare) else return false
  bare.any_below(at => is_stand_in(tokens, run[at], run[at + 1]))
}

fn group_of(tokens: [Token], amounts: [Amount]) -> Group {
  claim result.amounts == amounts and is_gathered_from(result, amounts, tokens)
  claim if are_amounts_in_order(amounts) { keeps_to_itself(result, tokens) }

  links = links_in(tokens, amounts)
  members = List.filled_by(amounts.size, at => member_at(tokens, amounts, at, links))
  Group {
    amounts,
    members,
    form: form_of(links),
    unit: amounts.last_where(amount => amount.unit() is not none)?.unit(),
    may_start_with_count: may_start_with_count(tokens, amounts, members, links),
  }
}

pub fn form_of(links: [Link?]) -> Form {
  match links {
    [] => :single
    [some(:dash | :to)] => :range
    else => if links.has(:times) { :dimensions } else { :list }
  }
}

fn member_at(tokens: [Token], amounts: [Amount], at: Int, links: [Link?]) -> Member {
  claim stands_for(result, amounts[at], tokens) and starts_at(result, amounts[at], tokens)
  claim at + 1 < amounts.size or tokens.get(amounts[at].next - 1)?.span.end == result.span.end
  claim result.has_unit == (amounts[at].suffix != :bare)
  claim if result.quantity is some(quantity) {
    unit_from(amounts, at) is some(unit) and are_alike(unit, quantity.unit)
  }

  amount = amounts[at]
  var member = Member {
    span: amount.span(tokens),
    quantity: none,
    has_unit: amount.suffix != :bare,
    side: amount.side,
  }

  // The hyphen in "10- to 12-inch" has no use once the unit is a symbol.
  if not member.has_unit and at + 1 < amounts.size and hangs_hyphen(tokens, amount) {
    member.span.end = tokens[amount.next].span.end
  }

  unit = unit_from(amounts, at) else return member
  number = amount.number else return member

  // Nothing says whether the first two numbers of "2-3, 72 in" are inches.
  if links.has(:gap) or (links.has(:dash) and links.last() == some(some(:comma))) { return member }
  member.quantity = Quantity { ticks: number.ticks, grain: number.grain, unit }
  if unit == :fahrenheit { read_temperature(edit member, tokens, amounts, at) }
  member
}

// The first unit at this position or after it.
fn unit_from(amounts: [Amount], at: Int) -> Unit? {
  amounts[at..].first_where(it => it.unit() is not none)?.unit()
}

fn hangs_hyphen(tokens: [Token], amount: Amount) -> Bool {
  text_at(tokens, amount.next) == "-"
    and is_joined_at(tokens, amount.next)
    and (text_at(tokens, amount.next + 1) is "to" | "and" | "or" | "," | ";" | "•" | "·"
      or is_bar(tokens, amount.next + 1))
}

// Only a temperature can be negative, and a change in one has no 32 to take off.
fn read_temperature(edit member: Member, tokens: [Token], amounts: [Amount], at: Int) {
  var quantity = member.quantity else return
  (amount, last) = (amounts[at], amounts[amounts.size - 1])
  if is_stated_change(tokens, amounts, at) {
    quantity.unit = :fahrenheit_change
  } else if has_minus(tokens, amount, if at > 0 { amounts[at - 1].next } else { -1 }) {
    // The "minus" of "XR5in-minus 10°F" is part of a code, so it may not be a sign.
    if amount.is_crowded {
      member.quantity = none
      return
    }

    quantity.ticks = -quantity.ticks
    member.span.start = tokens[amount.first - 1].span.start
  } else if quantity.size() < 0 and has_plus(tokens, amount) {
    // The plus of "+10°F" can't stay in front of "−12 °C".
    member.span.start = tokens[amount.first - 1].span.start
  }

  is_doubtful = is_sign_misread(tokens, last, quantity.ticks)
  is_misread = if quantity.unit == :fahrenheit {
    words_suggest_change(tokens, amounts) or follows_sign_in_words(tokens, amount)
  } else {
    is_too_large_for_change(quantity.ticks)
  }

  member.quantity = if is_doubtful or is_misread { none } else { quantity }
}

fn may_start_with_count(
  tokens: [Token],
  amounts: [Amount],
  members: [Member],
  links: [Link?],
) -> Bool {
  [first, second, ..] = members else return false
  (count, size) = (first.quantity else return false, second.quantity else return false)
  if first.has_unit or count.grain != ticks_per_unit or count.ticks <= 0 { return false }

  is_pair = members.size == 2
  counts_things = is_pair and names_several(tokens, amounts[1].next)
  match links[0] {
    some(:dash) => count.ticks >= size.ticks or counts_things
    some(:times) => count.ticks <= 12 * ticks_per_unit and counts_things
    some(:comma | :conjunction) if count.ticks >= size.ticks or count.ticks * 3 < size.ticks => true
    some(:comma) => is_pair
    else => false
  }
}

// Whether a plural is close after this position, as in "cans" or "steel rods".
fn names_several(tokens: [Token], at: Int) -> Bool {
  words = if is_shape_at(tokens, at, :word) { [at, at + 1][..] } else { [at][..] }
  words.any(it => {
    word = text_at(tokens, it)
    word.size > 3 and word.ends_with("s") and not word.ends_with("ss")
  })
}

pub proof fn groups_are_apart(groups: [Group], tokens: [Token]) {
  require are_tokens_in_order(tokens) and are_groups_in_order(groups, tokens)
  claim every later, group in groups {
    every earlier in 0..later {
      groups[earlier].members.last() is some(a)
        and group.members.first() is some(b)
        and a.span.end <= b.span.start
    }
  }
}
