// A mark is a finding with its verdict, and the words that take its place.
import ./entities { unescape }
import ./figures {
  Figure, Precision, Quantity, convert, is_close, is_safe, is_tiny, shares_units, stays_inside,
}
import ./findings { Finding }
import ./groups { Member }
import ./spans { Span }
import ./splicing { is_written_at }
import ./styles { Style }
import ./tokens { tokenize }
import ./units { Unit }
import ./verdicts { Answer, Plan, Verdict, decide }

pub data Format {
  style: Style = :english,
  precision: Precision = :natural,
  is_metric_only: Bool = false,
}

// One converted number as it's printed, with the words that lead up to it and the unit after it.
pub data Piece { lead: Text, number: Text, unit: Text }

pub type Mark {
  pub readonly finding: Finding,
  pub readonly format: Format,
  pub readonly verdict: Verdict,
  pub readonly figures: List<Figure>,
  // This is its finding's, or else its whole pair's.
  pub readonly span: Span,
  pub readonly written: Text,
  pub readonly shown: Text,
  pub readonly pieces: ProofOnly<List<Piece>> = proof_only([]),
}
  // Only an amount that's converted or shortened differs from what the seller wrote, and a locked
  // one never is.
  claim @verdict is :convert(_) | :shortened or @shown == @written
  claim if @finding.facts.lock is some(lock) { @verdict == :locked(lock) }
  claim @span == @finding.span or @finding.facts.paired is not none and @verdict is not :convert(_)
  claim if @verdict == :shortened {
    @finding.facts.paired is not none and @finding.pair?.cut.span == @span
  }
  // No maximum is above the seller's, and no minimum is below it.
  claim if @verdict is :convert(plan) {
    (every figure in @figures { is_safe(figure, plan.role) })
      and (plan.role != :window or stays_inside(@figures))
  }
  claim every figure in @figures { is_close(figure, @format.precision) }
  claim shares_units(@figures)
  // Each of the mark's own amounts has its figure, and a piece that reads as that figure.
  claim if @verdict is :convert(plan) {
    0 <= skipped(@finding, plan) < @finding.members.size
      and @figures.size == @finding.members.size - skipped(@finding, plan)
      and @pieces.size == @figures.size
      and every at, figure in @figures {
        is_figure_of(figure, @finding.members[skipped(@finding, plan) + at], plan)
          and reads_as(
            @pieces[at],
            figure,
            @finding.members[skipped(@finding, plan) + at],
            @format.style,
          )
      }
  }
  // What's shown is those pieces and nothing else.
  claim if @verdict is :convert(_) {
    @shown == printed(@pieces) + if @finding.is_tight_after { " " } else { "" }
  }

// How many numbers at the start of a finding are no sizes, and stay as they are.
pub spec fn skipped(finding: Finding, plan: Plan) -> Int {
  plan.sizes.skipped(finding.members.size)
}

pub spec fn is_figure_of(figure: Figure, member: Member, plan: Plan) -> Bool {
  quantity = member.quantity else return false
  figure.source.ticks == quantity.ticks
    and figure.source.unit
      == if plan.is_fluid and quantity.unit == :ounce { Unit.fluid_ounce } else { quantity.unit }
}

pub spec fn reads_as(piece: Piece, figure: Figure, member: Member, style: Style) -> Bool {
  style.read(piece.number) == some(figure.millionths)
    and piece.unit
      == member.side + if member.has_unit { "\u{a0}" + figure.metric.symbol } else { "" }
}

pub spec fn printed(pieces: [Piece]) -> [u8] {
  pieces.flat_map(piece => piece.lead.bytes + piece.number.bytes + piece.unit.bytes)
}

// Whether a mark has the words that stand in its place in `text`, and shows the seller's own before
// each number, give or take a space or a "to".
pub spec fn has_sellers_words(mark: Mark, text: Str) -> Bool {
  if not is_written_at(text, mark.span, mark.written) { return false }
  if mark.verdict == :shortened {
    return mark.finding.pair is some(pair) and mark.shown == pair.shortened(text, mark.format.style)
  }

  :convert(plan) = mark.verdict else return true
  every at, piece in mark.pieces {
    is_lead_of(piece.lead, text, mark.finding, skipped(mark.finding, plan) + at, at == 0)
  }
}

spec fn is_lead_of(lead: [u8], text: [u8], finding: Finding, index: Int, is_first: Bool) -> Bool {
  if not 0 <= index < finding.members.size or index == 0 and not is_first { return false }
  start = if is_first { finding.span.start } else { finding.members[index - 1].span.end }
  end = finding.members[index].span.start
  start <= end <= text.size and is_respaced(lead, text[start..end], not is_first)
}

spec fn is_respaced(lead: [u8], words: [u8], is_link: Bool) -> Bool {
  lead == words
    or lead == " " + words
    or is_link and (lead == " " + words + " " or lead == " to " and makes_range(words))
    or is_link and words.has('&') and is_to_among_entities(lead, words)
}

spec fn is_to_among_entities(lead: [u8], words: [u8]) -> Bool {
  opaque
  words.utf8() is some(link) and lead == spaced_to(link) and makes_range(unescape(link))
}

// A dash that comes after a plus is part of a tolerance.
spec fn makes_range(words: [u8]) -> Bool {
  any sign in ["-", "–", "—", "~", "to"] { words.cut('+').0.contains(sign) }
}

// Makes the mark for a finding in `text`.
pub fn Mark.new(text: Str, take finding: Finding, answer: Answer, format: Format) -> Mark {
  claim result.finding == finding and result.format == format
  claim result.verdict == decide(finding.facts, answer)
    or result.verdict == :held(:too_small) and decide(finding.facts, answer) is :convert(_)
  claim has_sellers_words(result, text)

  if finding.facts.is_paired(answer) { return mark_pair(text, finding, answer, format) }
  span = finding.span
  written = text[span.start..span.end]
  verdict = decide(finding.facts, answer)
  :convert(plan) = verdict
    else return Mark { finding, format, verdict, figures: [], span, written, shown: written }

  members = finding.members[plan.sizes.skipped(finding.members.size)..]
  figures = convert(members.map(member => quantity_of(member, plan)), plan.role, format.precision)
  if figures.any(figure => figure.is_too_coarse(format.precision)) {
    // Nothing else is ever held for its precision.
    prove any figure in figures { is_tiny(figure) }
    return Mark {
      finding,
      format,
      verdict: :held(:too_small),
      figures: [],
      span,
      written,
      shown: written,
    }
  }

  kept = text[finding.span.start..members[0].span.start]
  before = if finding.is_tight_before { " " } else { "" }
  after = if finding.is_tight_after { " " } else { "" }
  pieces = write_members(text, "{before}{kept}", members, figures, format.style)
  shown = "{join(pieces)}{after}"
  Mark { finding, format, verdict, figures, span, written, shown, pieces: proof_only(pieces) }
}

fn mark_pair(text: Str, take finding: Finding, answer: Answer, format: Format) -> Mark {
  proved require finding.facts.is_paired(answer)

  pair = finding.pair else panic("paired sizes have their pair")
  (span, verdict) = (pair.cut.span, decide(finding.facts, answer))
  written = text[span.start..span.end]
  shown = if verdict == :shortened { pair.shortened(text, format.style) } else { written }
  Mark { finding, format, verdict, figures: [], span, written, shown }
}

pub fn Mark.is_changed(self) -> Bool { @verdict is :convert(_) | :shortened }

// The same mark, but waiting for the editor where it would have been changed.
pub fn Mark.held_back(self) -> Mark {
  claim result.verdict == if @is_changed() { :held(:unsteady) } else { @verdict }
  claim result.finding == @finding and result.format == @format and result.written == @written
  claim result.span == @span

  if not @is_changed() { return self }
  Mark { ..self, verdict: :held(:unsteady), figures: [], shown: @written }
}

fn quantity_of(member: Member, plan: Plan) -> Quantity {
  quantity = member.quantity else panic("a group with an unreadable number is held")
  if plan.is_fluid and quantity.unit == :ounce {
    Quantity { ..quantity, unit: :fluid_ounce }
  } else {
    quantity
  }
}

// Each number is replaced where it stands, so the seller's "x", "to" and "W" all stay.
fn write_members(
  text: Str,
  opening: Str,
  members: [Member],
  figures: [Figure],
  style: Style,
) -> List<Piece> {
  require figures.size == members.size
  claim result.size == members.size
  claim every at, piece in result { reads_as(piece, figures[at], members[at], style) }
  claim result.size == 0 or result[0].lead == opening
  claim every at in 1..result.size {
    members[at - 1].span.end <= members[at].span.start <= text.size
      and is_respaced(
        result[at].lead,
        text.bytes[members[at - 1].span.end..members[at].span.start],
        true,
      )
  }

  is_below_zero = figures.any(figure => figure.millionths < 0)
  var pieces = List<Piece>()
  for at, member in members {
    lead = if at == 0 {
      opening
    } else {
      link = text[members[at - 1].span.end..member.span.start]
      respace(link, members[at - 1].has_unit, is_below_zero)
    }

    symbol = if member.has_unit { "\u{a0}{figures[at].metric.symbol}" } else { "" }
    pieces.push(Piece { lead, number: figures[at].number(style), unit: "{member.side}{symbol}" })
  }

  pieces
}

fn join(pieces: [Piece]) -> Text {
  claim result == printed(pieces)

  var joined = ""
  for piece in pieces { joined.add("{piece.lead}{piece.number}{piece.unit}") }
  joined
}

fn respace(link: Str, follows_unit: Bool, is_below_zero: Bool) -> Text {
  claim is_respaced(result, link, true)

  // A range's dash or plus can't stand beside a minus sign. The dash of "+/-" makes no range.
  words = unescape(link)
  is_range = ["-", "–", "—", "~", "to"].any(sign => words.cut('+').0.contains(sign))
  if is_below_zero and is_range { return spaced_to(link) }

  // A symbol can't touch the next word as an inch mark can, in `24"W` or `24"x36"`.
  starts_with_word = words.starts_with("×") or words.get(0) is some('a'..='z' | 'A'..='Z' | '*')
  if not follows_unit or not starts_with_word { return link }
  if words.ends_with(" ") or words.ends_with("-") { " {link}" } else { " {link} " }
}

// The word that takes the place of a range's sign. A space beside it stays if it's an entity.
fn spaced_to(link: Str) -> Text {
  claim link.has('&') or result == " to "

  if not link.has('&') { return " to " }
  tokens = tokenize(link)
  at = tokens.find_where(token => token.text is "-" | "~" | "to") else panic("a range has a sign")
  before = link[(tokens.get(at - 1)?.span.end else 0)..tokens[at].span.start]
  after = link[tokens[at].span.end..tokens.get(at + 1)?.span.start else link.size]
  [before, after].map(space => if space.has('&') { space } else { " " }).join("to")
}
