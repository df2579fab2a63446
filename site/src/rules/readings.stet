// Says what kind of limit a group is, from its cues, its phrasing and the words past its points.
import ./bounds { bound_just_before }
import ./groups { Group, Member, form_of }
import ./limits { Hint, Limit, Reading, read_limit }
import ./links { links_in }
import ./phrasings { reread_length, reread_weight }
import ./points { follows_load, hints_that_count, read_past_points }
import ./scans { Context, Scan, context_of, joined_context }
import ./sentences { family_of }
import ./signs { rest_may_lose_minus }
import ./units { ticks_per_unit }
import ./verdicts { Rest }
import ./weights { Caption, own_weight_hint, reread_plain_weight }

// What all the words make of a group's numbers from this one on.
pub fn read_sizes(scan: Scan, group: Group, first: Int, context: Context) -> Reading {
  claim heeds_hints(result.limit, context.hints)

  own = read_in(scan, group, first, context)
  (some(kind), some(joined)) = (group.unit?.kind, joined_context(scan, group)) else return own
  is_plain = own.limit == :plain
  if is_plain and kind == :weight and follows_load(joined.before) { return own }

  follows_limit = context.follows_limit or joined.follows_limit
  may_be_load = kind == :weight and not Caption.of_clause(context.before).may_end_label
  read_past_points(
    read_in(scan, group, first, Context { ..context, follows_limit }),
    hints_that_count(joined.hints, joined.after, family_of(kind), is_plain),
    kind == :length,
    may_be_load,
    hints => read_in(scan, group, first, Context { ..joined, hints }),
  )
}

fn read_in(scan: Scan, group: Group, first: Int, context: Context) -> Reading {
  claim heeds_hints(result.limit, context.hints)

  links = links_in(scan.tokens, group.amounts[first..])
  is_range = form_of(links) == :range
  cued = read_cues(group.members[first], is_range, context)
  match group.unit?.kind {
    some(:weight) => {
      (label, heading) = (scan.label.words[..], context.sentence.headings.nearest[..])
      weighed = reread_weight(cued, label + heading, context.before, is_range)
      if not scan.bears_loads { return weighed }
      caption = Caption.of(label, heading, context.before)
      reread_plain_weight(weighed, caption, links, context.follows_limit)
    }
    some(:length) => {
      bound = bound_just_before(scan.tokens, group.first_token())
      reread_length(cued, scan.label.words, context.before, context.after, bound, is_range)
    }
    else => cued
  }
}

// What the cues alone make of the numbers from this one on.
pub fn read_cues(first: Member, is_range: Bool, context: Context) -> Reading {
  is_cold = (first.quantity?.ticks else 0) < 70 * ticks_per_unit
  reading = read_limit(context.hints, is_range, is_cold)
  is_own_weight = reading.limit == :unstated and Caption.of_clause(context.before).is_own
  if is_own_weight { read_limit([own_weight_hint], is_range, is_cold) } else { reading }
}

// The numbers from this one on, as if the group had no others.
fn read_rest(scan: Scan, group: Group, first: Int, context: Context) -> Rest {
  claim heeds_hints(result.reading.limit, context.hints)

  Rest {
    reading: read_sizes(scan, group, first, context),
    is_readable: not rest_may_lose_minus(scan, group, first),
    has_twin: scan.has_twins(group.members[first..]),
  }
}

// The numbers after the first, where the group is read as a `whole` with it.
pub fn read_past_first(scan: Scan, group: Group, context: Context, whole: Reading) -> Rest {
  claim heeds_hints(result.reading.limit, context.hints)
  claim whole.limit != :unclear or result.reading.limit == :unclear

  rest = read_rest(scan, group, 1, context)

  // After a count, or if it's a weight, what "fits" is still the most that does.
  is_top = whole.limit == :window and (group.may_start_with_count or group.unit?.kind == :weight)
  if whole.limit == :unclear or is_top and rest.reading.limit is :plain | :unstated {
    Rest { ..rest, reading: whole }
  } else {
    rest
  }
}

// How the last number of each group is read alone, by the group's first token. What lies among the
// earlier numbers is left out, so the "up to" of "2019 up to 2021 | 60 in" makes no limit of
// the 60.
pub fn read_lasts(scan: Scan, groups: [Group]) -> Map<Int, Rest> {
  if groups.is_empty() { return Map() }
  var earlier = Set<Int>()
  for group in groups {
    for token in group.first_token()..group.amounts[group.amounts.size - 2].next {
      _ = earlier.add(token)
    }
  }

  alone = scan.without(earlier)
  Map.of(groups, group => {
    context = context_of(alone, group.first_token(), group.next_token())
    (group.first_token(), read_rest(alone, group, group.members.size - 1, context))
  })
}

// What a word calls a maximum is one or is asked about, and likewise a minimum.
pub spec fn heeds_hints(limit: Limit, hints: [Hint]) -> Bool {
  (limit is :maximum | :unclear or not hints.any(hint => hint.sense == :upper))
    and (limit is :minimum | :unclear or not hints.any(hint => hint.sense == :lower))
}
