// Finds the trade that a group may be a size of, by its own words or by those of its list.
import ./amounts { ends_in_abbreviation }
import ./codes { is_extent_word }
import ./cues { find_mentions }
import ./findings { finding_alone, is_clear_alone }
import ./groups { Group, are_groups_in_order, is_gathered_from }
import ./keys { key_of_list }
import ./limits { Limit, read_limit }
import ./lists { SizeList }
import ./scans { Context, Scan, context_of }
import ./sentences { Item }
import ./tokens { is_joined_at }
import ./trades {
  Sighting, Trade, find_trade, find_trade_of_label, find_trade_of_list, surest, trades_in,
}
import ./units { Unit }

// `limit` is what the cues make of the group, and `listed` is what was found for its list.
pub fn find_sighting(
  scan: Scan,
  group: Group,
  context: Context,
  limit: Limit,
  listed: Sighting?,
) -> Sighting? {
  claim if listed?.is_sure == true { result?.is_sure == true }

  own = if sizing_of(group) is some(sizing) {
    sighting_of(scan, context, sizing, limit)
  } else {
    none
  }

  surest([own, listed, sighting_of_inches(scan, group, context)].filter_map(it => it))
}

// The unit in which a group would be a trade size.
data Sizing { unit: Unit, is_plank: Bool }

fn sizing_of(group: Group) -> Sizing? {
  // The feet of "2 x 4 x 8 ft" are only the last number's, even in "grade 2; 2 x 4 x 8 ft".
  entry = group.amounts.find_last_where(amount => amount.follows_weak_comma) else 0
  sides = group.members.size - entry
  is_plank = group.unit == :foot and sides == 3 and group.form == :dimensions
  Sizing { unit: if is_plank { :inch } else { try group.unit }, is_plank }
}

fn Sizing.trades(self) -> List<Trade> {
  if @is_plank { [:lumber] } else { trades_in(@unit) }
}

fn sighting_of(scan: Scan, context: Context, sizing: Sizing, limit: Limit) -> Sighting? {
  // Under "Screen Size", the 48 of `55" (48" wide)` may still be a measurement.
  is_plain = limit != :minimum and not is_extent_word(context.after.first()?.word() else "")
  labeled = find_trade_of_label(scan.label.words, sizing.trades(), scan.department, is_plain)
  surest([sighting_in_sentence(scan, context, sizing, limit), labeled].filter_map(it => it))
}

fn sighting_in_sentence(scan: Scan, context: Context, sizing: Sizing, limit: Limit) -> Sighting? {
  // A minimum after a noun may be the least size, as in `TVs 32" or larger`, or else a clearance.
  before = if limit == :minimum { context.before[..0] } else { context.before }
  found = find_trade(
    before,
    context.after,
    sizing.trades(),
    scan.department,
    clause_end: context.clause_end,
  )
  if found is not none { return found }

  least = if limit == :minimum and not is_distance(context) {
    find_trade(context.before, context.after, sizing.trades(), scan.department)
  } else {
    none
  }

  past_point = words_past_point(scan, context)
  possible = least else find_trade([], past_point, trades_in(sizing.unit), scan.department)
  possible.map(it => Sighting { ..it, is_sure: false })
}

// The inches of "10 ft 2 in pipe" may be part of its length, or its trade size.
fn sighting_of_inches(scan: Scan, group: Group, context: Context) -> Sighting? {
  if not group.amounts[group.amounts.size - 1].ends_in_inches() { return none }
  find_trade([], context.after, trades_in(:inch), scan.department)
    .map(it => Sighting { ..it, is_sure: false })
}

// "Keep the TV 4 in from the wall" gives no screen size.
fn is_distance(context: Context) -> Bool {
  [.., article, _] = context.before else return false
  article.word() is "the" | "your"
    and find_mentions(context.after).first()?.cue is some(:away | :clearance)
}

// The last point in "a 55 in. TV" or "3/4 in. x 10 ft. PVC pipe" was taken to end a sentence, and
// maybe it does. A metric symbol counts too, since the last size of a list may have been converted.
fn words_past_point(scan: Scan, context: Context) -> List<Item> {
  is_at_point = if context.after.is_empty() {
    ends_in_abbreviation(scan.tokens, context.next_token)
  } else {
    context.after.all(item => item.part is :amount(_) or item.is_light)
  }

  // A title may go on with "4K", where "4 screws" begins a sentence.
  opening = context.next_sentence.first() else return []
  is_word = opening.part is :word(_)
    or opening.part == :count and is_joined_at(scan.tokens, opening.token + 1)
  if is_at_point and is_word { context.next_sentence } else { [] }
}

// A list, and those of its groups that may be trade sizes.
pub data TradeList { list: read SizeList, sizes: List<Sized> }

pub data Sized { group: read Group, sighting: Sighting }

pub fn find_trade_lists(scan: Scan, lists: [SizeList], groups: [Group]) -> List<TradeList> {
  from lists, groups

  var found = List<TradeList>()
  for list in lists {
    first = groups.partition_point(group => group.first_token() < list.first_token())
    next = groups.partition_point(group => group.first_token() < list.next_token())

    // A long list is only read once for each unit.
    var known = Map<Sizing, Sighting?>(), sizes = List<Sized>()
    for group in groups[first..next] {
      sizing = sizing_of(group) else continue
      if not known.has(sizing) { known[sizing] = sighting_of_list(scan, list, sizing) }
      some(some(sighting)) = known.get(sizing) else continue
      sizes.push(Sized { group, sighting })
    }

    found.push(TradeList { list, sizes })
  }

  found
}

// The trade of the list that a group is in, and that list's key if it has other groups.
pub data Listed { sighting: Sighting, key: Text? }

// Each group that's in a list of trade sizes, by its first token. One that ends a list and begins
// the next goes with the later.
pub fn find_listed(scan: Scan, lists: [TradeList]) -> Map<Int, Listed> {
  var listed = Map<Int, Listed>()
  for it in lists {
    key = if it.sizes.size > 1 { some(key_of_list(scan, it.list, it.sizes)) } else { none }
    for size in it.sizes {
      listed[size.group.first_token()] = Listed { sighting: size.sighting, key }
    }
  }

  listed
}

// A noun that's found for any size in a list is found for them all.
fn sighting_of_list(scan: Scan, list: SizeList, sizing: Sizing) -> Sighting? {
  contexts = list.entries.map(entry => context_of(scan, entry.first, entry.next))

  // The words of a limit that follows the list can't make clearances of its sizes.
  hinted = contexts[..contexts.size - if list.last_entry().stops_at_limit { 1 } else { 0 }]
  limit = read_limit(hinted.flat_map(it => copy it.hints), false, false).limit
  found = contexts.filter_map(context => sighting_of(scan, context, sizing, limit))

  opening = contexts[0]
  is_on_own_line = opening.before.all(item => item.part == :pause)
  lead = if is_on_own_line { opening.sentence.headings.nearest[..] } else { opening.before }
  is_plain = limit != :minimum and not list.is_described(scan.tokens)
  introduced = find_trade_of_list(lead, sizing.trades(), scan.department, is_plain)
  surest([surest(found), introduced].filter_map(it => it))
}

// `1" up to 10 ft` is no range if it ends a list of trade sizes. This splits each such group.
pub fn split_off_limits(scan: Scan, lists: [SizeList], edit groups: List<Group>) {
  proved require every group in groups { is_gathered_from(group, scan.amounts, scan.tokens) }
  proved require are_groups_in_order(groups, scan.tokens)
  claim every group in groups { is_gathered_from(group, scan.amounts, scan.tokens) }
  claim are_groups_in_order(groups, scan.tokens)

  for list in lists {
    token = list.limit_at else continue
    at = groups.partition_point(group => group.next_token() <= token)
    range = groups.get(at) else continue
    (size, limit) = range.split_at(scan.tokens, token) else continue
    sizing = sizing_of(size) else continue
    sighting = sighting_of_list(scan, list, sizing) else finding_alone(scan, size).sighting
    if sighting is none { continue }

    // A group that's kept or in doubt as a whole stays whole, or its limit would go unasked.
    if not is_clear_alone(scan, range) { continue }
    if sighting_of_list(scan, list, sizing_of(range) else continue) is not none { continue }

    groups[at] = size
    groups.insert(at + 1, limit)
  }
}
