// Rewrites a whole description.
import json { Json }
import ./figures { shown_size, stated_size, stays_inside }
import ./findings {
  Finding, Protections, find, has_sellers_values, heeds_model_label, heeds_sighting, is_locked_by,
  is_protected_size, shields_in,
}
import ./marks { Format, Mark, Piece, has_sellers_words, printed, skipped }
import ./pairs { is_harmless, pair_up }
import ./scans { Place }
import ./splicing {
  Edit, idle_edits_change_nothing, is_spliced, is_written_at, place_of_edit, splice,
}
import ./verdicts { Answer, Choice, decide }

part proofs/rewriting

// Everything that the editor has chosen. `answers` are filed by the keys of their findings.
pub data Rules {
  format: Format = Format {},
  protections: Protections = Protections {},
  answers: Map<Text, Answer> = Map(),
}

pub fn Rules.answer_for(self, key: Str) -> Answer { @answers.get(key) else Answer {} }

// What the editor has said about an amount, or about the list that it's in.
pub fn Rules.answer_to(self, finding: Finding) -> Answer {
  claim result.keeps == any key in finding.keys() { @answer_for(key).keeps }
  claim result.is_measurement == any key in finding.keys() { @answer_for(key).is_measurement }
  claim result.is_fluid == @answer_for(finding.key_for(:fluid)).is_fluid

  // How it rounds, and what its first number is, is never shared.
  claim result == Answer {
    ..@own_answer(finding),
    keeps: result.keeps,
    is_measurement: result.is_measurement,
    is_fluid: result.is_fluid,
    was_fluid: result.was_fluid,
  }

  own = @own_answer(finding)
  all = finding.keys().map(key => @answer_for(key))
  Answer {
    ..own,
    keeps: all.any(answer => answer.keeps),
    is_measurement: all.any(answer => answer.is_measurement),
    is_fluid: @answer_for(finding.key_for(:fluid)).is_fluid,
    was_fluid: own.is_fluid,
  }
}

fn Rules.own_answer(self, finding: Finding) -> Answer {
  claim finding.literal is not none or result == @answer_for(finding.key)

  own = @answer_for(finding.key)
  if finding.literal is some(it) { it.fill_in(own, @answer_for(it.key)) } else { own }
}

pub fn Rules.after(self, key: Str, choice: Choice) -> Rules {
  claim result.format == @format and result.protections == @protections
  claim every other: Text {
    result.answer_for(other)
      == if other == key { @answer_for(key).after(choice) } else { @answer_for(other) }
  }

  var rules = self
  file_choice(edit rules.answers, key, choice)
  rules
}

// The saved settings and the previews both file a choice by this.
pub fn file_choice(edit answers: Map<Text, Answer>, key: Str, choice: Choice) {
  answers[key] = (answers.get(key) else Answer {}).after(choice)
}

// Keeping one size of a list keeps them all, and calling one a measurement settles that for them
// all.
pub proof fn one_answer_covers_a_list(rules: Rules, asked: Finding, other: Finding) {
  require asked.list_key is not none and other.list_key == asked.list_key
  claim if rules.after(asked.key_for(:keep), :keep) returns kept {
    if kept.answer_to(other) returns answer { decide(other.facts, answer) is :spared | :locked(_) }
  }

  claim if rules.after(asked.key_for(:measurement), :measurement) returns measured {
    if measured.answer_to(other) returns answer {
      decide(other.facts, answer) != :held(:trade_size)
    }
  }
}

pub proof fn an_answer_reaches_no_other_amount(
  rules: Rules,
  asked: Finding,
  choice: Choice,
  other: Finding,
) {
  require not other.is_filed_under(asked.key_for(choice))
  claim if rules.after(asked.key_for(choice), choice) returns changed {
    changed.answer_to(other) == rules.answer_to(other)
  }
}

// `keys` are those of all the answers that were looked up, so no other answer can change the
// result.
pub data Rewritten { text: Text, marks: List<Mark>, keys: List<Text> }

// The stages are made so that a second pass finds nothing to do, but that's checked each time. If
// it would, the description stays as it is and the editor is told.
pub fn rewrite(text: Str, category: Str, rules: Rules, place: Place = Place {}) -> Rewritten {
  claim is_in_place(text, result)
  claim has_every_finding(text, category, rules, place, result.marks)
  claim every mark in result.marks { follows_answer(mark, rules) }
  claim every mark in result.marks {
    mark.format == rules.format and has_sellers_words(mark, text)
  }

  claim spares_shields(text, rules, result.marks)
  claim spares_trade_sizes(text, rules, result)
  claim every mark in result.marks { has_sellers_values(mark.finding, text, rules.protections) }
  claim every mark in result.marks { reads_safely(mark) }
  claim every mark in result.marks { spares_names(mark, text, rules.answer_to(mark.finding)) }
  claim shortens_harmlessly(text, category, rules, place, result.marks)
  claim if place.label.names_model == :surely { result.text == text }
  claim result.text == steady_text(text, category, rules, place)

  first = pass(text, category, rules, place: place)
  prove every mark in first.marks { spares_names(mark, text, rules.answer_to(mark.finding)) } by {
    names_come_first(mark, text, rules.answer_to(mark.finding))
  }

  if place.label.names_model == :surely {
    proof idle_edits_change_nothing(text, edits_for(first.marks))
  }

  if first.text == text { return first }

  second = pass(first.text, category, rules, place: place)
  keys = merge_keys(first.keys, second.keys)
  if second.text == first.text { return Rewritten { ..first, keys } }
  marks = hold_back(first.marks)
  proof idle_edits_change_nothing(text, edits_for(marks))
  Rewritten { text, marks, keys }
}

// A key has its sentence's words and amounts, so shortening a pair gives the rest of that sentence
// new keys. What's kept under `original` has to be kept under `shortened` too, for a second run.
pub data Carry { original: Text, shortened: Text }

pub Carry is Json

// The carries that these rules still lack for a text.
pub fn find_carries(text: Str, category: Str, rules: Rules, place: Place) -> List<Carry> {
  first = pass(text, category, rules, place: place)
  if not first.marks.any(mark => mark.verdict == :shortened) { return [] }
  second = Map.of(
    findings_for(first.text, category, rules.protections, rules.format, place),
    finding => (Int(finding.span.start), finding),
  )

  var carries = List<Carry>(), growth = 0
  for mark in first.marks {
    if mark.verdict == :spared
        and second.get(mark.finding.span.start + growth) is some(again)
        and not rules.answer_to(again).keeps
        and mark.finding.keys().first_where(key => rules.answer_for(key).keeps) is some(original) {
      carries.push(Carry { original, shortened: again.key })
    }

    growth += mark.shown.size - mark.written.size
  }

  carries
}

fn merge_keys(first: [Text], second: [Text]) -> List<Text> {
  claim (every key in first { result.has(key) }) and every key in second { result.has(key) }

  known = Set.of(first)
  first + second.filter(key => not known.has(key))
}

pub fn hold_back(marks: [Mark]) -> List<Mark> { marks.map(mark => mark.held_back()) }

// What one pass gives if a second agrees with it, and otherwise the original.
spec fn steady_text(text: Str, category: Str, rules: Rules, place: Place) -> Text {
  once = pass(text, category, rules, place: place).text
  if once == text or pass(once, category, rules, place: place).text == once { once } else { text }
}

pub proof fn a_second_run_changes_nothing(text: Str, category: Str, rules: Rules, place: Place) {
  claim if rewrite(text, category, rules, place: place) returns once {
    if rewrite(once.text, category, rules, place: place) returns twice { twice.text == once.text }
  }
}

// Whether two sets of rules differ only in answers that are filed under other keys than these.
pub spec fn agree_on(keys: [Text], a: Rules, b: Rules) -> Bool {
  a.format == b.format
    and a.protections == b.protections
    and every key in keys { a.answer_for(key) == b.answer_for(key) }
}

pub proof fn only_its_own_answers_matter(
  text: Str,
  category: Str,
  earlier: Rules,
  later: Rules,
  place: Place,
) {
  claim if rewrite(text, category, earlier, place: place) returns saved
      and agree_on(saved.keys, earlier, later) {
    if rewrite(text, category, later, place: place) returns fresh { identical(fresh, saved) }
  } by {
    if rewrite(text, category, earlier, place: place) returns _
        and rewrite(text, category, later, place: place) returns _ {
      first = pass(text, category, earlier, place: place)
      prove agree_on(first.keys, earlier, later)
      passes_agree(text, category, earlier, later, place)
      prove identical(pass(text, category, later, place: place), first)
      if first.text != text {
        prove agree_on(pass(first.text, category, earlier, place: place).keys, earlier, later)

        // The second pass looks up answers too, and they decide whether the first one stands.
        passes_agree(first.text, category, earlier, later, place)
      }
    }
  }
}

fn pass(text: Str, category: Str, rules: Rules, place: Place = Place {}) -> Rewritten {
  claim is_in_place(text, result)
  claim has_every_finding(text, category, rules, place, result.marks)
  claim every mark in result.marks { follows_answer(mark, rules) }
  claim every mark in result.marks {
    mark.format == rules.format and has_sellers_words(mark, text)
  }

  claim spares_shields(text, rules, result.marks)
  claim shortens_harmlessly(text, category, rules, place, result.marks)
  claim every mark in result.marks { heeds_sighting(mark.finding, rules.protections) }
  claim every mark in result.marks { heeds_model_label(mark.finding, place.label) }
  claim every mark in result.marks { has_sellers_values(mark.finding, text, rules.protections) }

  // The answers come in only through the marks, and only by the keys that are listed.
  claim every mark in result.marks {
    identical(mark, Mark(text, mark.finding, rules.answer_to(mark.finding), rules.format))
  }

  claim identical(result, assemble(text, result.marks))
  claim every mark in result.marks {
    every key: Text { not mark.finding.is_filed_under(key) or result.keys.has(key) }
  }

  marks = findings_for(text, category, rules.protections, rules.format, place)
    .map(finding => Mark(text, finding, rules.answer_to(finding), rules.format))
  assemble(text, marks)
}

fn findings_for(
  text: Str,
  category: Str,
  protections: Protections,
  format: Format,
  place: Place,
) -> List<Finding> {
  spec plain = find(text, category, protections, place: place)
  claim format.is_metric_only or result == plain
  claim every finding in result { is_read_soundly(finding, text, protections, place) }
  claim every finding in result {
    finding.facts.paired is none
      or format.is_metric_only
        and finding.pair is some(pair)
        and is_harmless(pair, plain, shields_in(text, protections))
  }

  found = find(text, category, protections, place: place)
  if format.is_metric_only { pair_up(text, category, protections, place, found) } else { found }
}

fn assemble(text: Str, take marks: List<Mark>) -> Rewritten {
  claim identical(result.marks, old marks) and is_in_place(text, result)
  claim every mark in result.marks {
    every key: Text { not mark.finding.is_filed_under(key) or result.keys.has(key) }
  }

  Rewritten {
    text: splice(text, edits_for(marks)),
    marks,
    keys: marks.flat_map(mark => mark.finding.keys()),
  }
}

// A mark that stays is an edit too, so no converted amount can overlap it.
fn edits_for(marks: [Mark]) -> List<Edit> {
  claim result.size == marks.size
  claim every at, mark in marks {
    result[at].span == mark.span and result[at].text == mark.shown
  }

  marks.map(mark => Edit { span: mark.span, text: mark.shown })
}

// The result has what each mark shows in that mark's place, and the seller's bytes everywhere else.
spec fn is_in_place(text: Str, rewritten: Rewritten) -> Bool {
  is_spliced(rewritten.text, text, edits_for(rewritten.marks))
}

spec fn is_read_soundly(
  finding: Finding,
  text: Str,
  protections: Protections,
  place: Place,
) -> Bool {
  is_locked_by(finding, shields_in(text, protections))
    and heeds_sighting(finding, protections)
    and heeds_model_label(finding, place.label)
    and has_sellers_values(finding, text, protections)
}

// No converted amount touches a model number, a thread or a protected name.
spec fn spares_shields(text: Str, rules: Rules, marks: [Mark]) -> Bool {
  every mark in marks {
    every shield in shields_in(text, rules.protections) {
      mark.verdict is not :convert(_) or not shield.span.overlaps(mark.finding.span)
    }
  }
}

// With "Metric only" off, no mark is shortened or reaches past its own amount. With it on, one
// that's shortened is a pair that does no harm to anything else that was found.
spec fn shortens_harmlessly(
  text: Str,
  category: Str,
  rules: Rules,
  place: Place,
  marks: [Mark],
) -> Bool {
  found = find(text, category, rules.protections, place: place)
  every mark in marks {
    (rules.format.is_metric_only or mark.verdict != :shortened and mark.span == mark.finding.span)
      and (mark.verdict != :shortened
        or mark.finding.pair is some(pair)
          and mark.span == pair.cut.span
          and is_harmless(pair, found, shields_in(text, rules.protections)))
  }
}

// A protected trade size is in the result, byte for byte and in its place, and one that's only
// possible is converted only if the editor has said that it's a measurement.
spec fn spares_trade_sizes(text: Str, rules: Rules, rewritten: Rewritten) -> Bool {
  every at, mark in rewritten.marks {
    is_spared = is_written_at(text, mark.span, mark.written)
      and appears_at(rewritten.text, mark.written, place_of_edit(edits_for(rewritten.marks), at))
    mark.finding.sighting is none
      or is_spared
      or not is_protected_size(mark.finding, rules.protections)
        and rules.answer_to(mark.finding).is_measurement
  }
}

// A converted mark begins with the seller's very bytes for each number that the editor has said is
// no size, though a space may be put in front of them.
spec fn spares_names(mark: Mark, text: Str, answer: Answer) -> Bool {
  (finding, facts) = (mark.finding, mark.finding.facts)
  names = if facts.last_only is not none and answer.is_last_only {
    finding.members.size - 1
  } else if facts.past_first is not none and answer.starts_with_count == true {
    1
  } else {
    0
  }

  if mark.verdict is not :convert(_) { return true }
  size = finding.members.get(names) else return false
  if not finding.span.start <= size.span.start <= text.size { return false }
  kept = text.bytes[finding.span.start..size.span.start]
  mark.shown.bytes.starts_with(kept) or mark.shown.bytes.starts_with(" " + kept)
}

spec fn has_every_finding(
  text: Str,
  category: Str,
  rules: Rules,
  place: Place,
  marks: [Mark],
) -> Bool {
  found = findings_for(text, category, rules.protections, rules.format, place)
  marks.size == found.size and every at, mark in marks { mark.finding == found[at] }
}

// A mark is decided by its own facts and its own answer, though it may then be held back.
spec fn follows_answer(mark: Mark, rules: Rules) -> Bool {
  decided = decide(mark.finding.facts, rules.answer_to(mark.finding))
  mark.verdict == decided
    or decided is :convert(_) and mark.verdict is :held(:too_small | :unsteady)
    or decided == :shortened and mark.verdict == :held(:unsteady)
}

// The harm, from the shopper's side. Each printed number is read in the unit that follows it or the
// next number, and is then inside whatever limit the seller stated.
spec fn reads_safely(mark: Mark) -> Bool {
  :convert(plan) = mark.verdict else return true
  limit = mark.finding.facts.limit_for(plan.sizes)
  (limit != :window or stays_inside(mark.figures)) and every at, figure in mark.figures {
    has_unit = mark.finding.members[skipped(mark.finding, plan) + at].has_unit
    mark.format.style.read(mark.pieces[at].number) is some(number)
      and (has_unit or mark.figures.get(at + 1)?.metric == figure.metric)
      and (limit != :maximum or shown_size(number, figure.metric) <= stated_size(figure.source))
      and (limit != :minimum or shown_size(number, figure.metric) >= stated_size(figure.source))
  }
}
