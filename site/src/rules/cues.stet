// The words that make an amount a limit.
import ./sentences { Family, Item }

// `mild` limits lie toward room temperature: "safe to" is a maximum at 450°F and a minimum
// at -20°F. `unsure` words mark a limit without saying which, as "over" does in "not for users over
// 250 lb". `plain` ones say that an amount is no limit, and `idle` ones only look like cues.
pub type Sense = upper | lower | mild | window | unsure | plain | idle

// Where a cue stands. One that's `just_before` has to be within a few words of its amount.
pub type Place = before | just_before | after | either

// A cue with no family suits any amount.
pub table Cue | sense: Sense | family: Family? | place: Place {
  max         | :upper       | none            | :either
  up_to       | :upper       | none            | :before
  within      | :upper       | none            | :before
  or_less     | :upper       | none            | :after
  min         | :lower       | none            | :either
  at_least    | :lower       | none            | :before
  or_more     | :lower       | none            | :after
  over        | :unsure      | none            | :just_before
  must        | :unsure      | :length         | :before
  load        | :upper       | :load           | :either
  holds       | :upper       | :load           | :before
  least_load  | :lower       | :load           | :either
  clearance   | :lower       | :length         | :either
  needs       | :lower       | :length         | :before
  leave       | :lower       | :length         | :just_before
  away        | :lower       | :length         | :after
  reach       | :upper       | :length         | :either
  safe_to     | :mild        | :heat           | :either
  fits        | :window      | none            | :before
  meant_for   | :window      | none            | :just_before
  weighs      | :plain       | :load           | :just_before
  net_weight  | :plain       | :load           | :just_before
  own_weight  | :plain       | :load           | :just_before
  measures    | :plain       | :length         | :just_before
  sales_talk  | :idle        | none            | :either
}

// The outline has already shortened "maximum" and "minimum".
fn phrases_of(cue: Cue) -> Str {
  match cue {
    :max => "max, at most"
    :up_to => """
      up to, upto, as much as, as high as, not exceed, never exceed, not to exceed,
      not exceeding, no more than, not more than, no longer than, no wider than, no heavier than,
      no larger than, no thicker than, no higher than
      """
    :within => "within"
    :or_less => "or less, or under, or below, or smaller, or shorter, or lighter, and under"
    :min => "min, at least"
    :at_least => "down to, as low as, no less than, not less than, no closer than, no lower than"
    :or_more => "or more, or over, or above, or greater, or larger, or longer, or wider, and over"
    :over =>
      "over, under, above, below, beyond, exceed, exceeds, exceeding, than, limit, limited to"
    :must => "must, should"
    :load => """
      load, loads, loading, payload, capacity, capacities, limit, limits, rated, rating, strength,
      tested, swl, wll, max load, max weight, user weight, rider weight, child weight
      """
    :holds => """
      hold, holds, holding, support, supports, supporting, carry, carries, carrying, lift, lifts,
      lifting, tow, tows, towing, bear, bears, bearing, handles, takes, withstand, withstands,
      accommodates, good for, safe for, safe to
      """
    :least_load => "min load, min weight, min user weight, min child weight"
    :clearance => """
      clearance, clearances, min clearance, min distance, gap, headroom, ventilation, required,
      requirement, requirements, needed, of space, of room, free space, clear space, air space,
      rough opening, cutout, setback
      """
    :needs => "need, needs, require, requires, requiring"
    :leave => "leave, leaving, allow, allowing, keep, maintain, provide, distance, spacing, opening, doorway"
    :away =>
      "from, away, clear, on each side, on all sides, on every side, on both sides, all round"
    :reach => "ground clearance, max distance"
    :safe_to => """
      safe, safe to, safe for, rated, rating, resistant, resists, withstand, withstands, ovenproof,
      limit
      """
    :fits => "fit, fits, suits, suitable, operating, operates, works"
    :meant_for => "for"
    :weighs => "weighs"
    :net_weight => "net weight, net wt, item weight, product weight, shipping weight"
    // A plain "weight" only counts with no other word beside it, so weights.stet finds it.
    :own_weight => ""
    :measures => "measures, dimensions"
    :sales_talk => """
      clearance sale, clearance price, on clearance, pro max, front load, top load, max comfort, max airflow,
      max durability, max performance, max stability, min effort, min fuss, that weighs,
      who weighs, which weighs, no need
      """
  }
}

const cues_by_phrase: Map<Text, List<Cue>> = list_cues()
const most_words = 3

fn list_cues() -> Map<Text, List<Cue>> {
  var all = Map<Text, List<Cue>>()
  for cue in Cue.all {
    for phrase in phrases_of(cue).split(',') {
      if not phrase.is_empty() { all.get_or_insert(phrase.trim(), []).push(cue) }
    }
  }

  all
}

pub fn Cue.suits(self, family: Family) -> Bool { (@family else family) == family }

// A cue that takes up a sentence's items from `first` to just before `next`.
pub data Mention { cue: Cue, phrase: Text, first: Int, next: Int }

// The longest phrase wins, so "ground clearance" isn't also a "clearance".
pub fn find_mentions(items: [Item]) -> List<Mention> {
  var mentions = List<Mention>(), first = 0
  while first < items.size {
    found = mentions_at(items, first)
    first = found.first()?.next else (first + 1)
    mentions.append(found)
  }

  mentions
}

fn mentions_at(items: [Item], first: Int) -> List<Mention> {
  var found = List<Mention>(), phrase = ""
  for at in first..min(first + most_words, items.size) {
    :word(word) = items[at].part else break
    phrase.add(if at == first { word } else { " {word}" })
    if cues_by_phrase.get(phrase) is some(cues) {
      found = cues.map(cue => Mention { cue, phrase, first, next: at + 1 })
    }
  }

  found
}
