// A mark is a finding with its verdict, and the words that take its place.
import ./figures { Figure, Precision, Quantity, convert, is_close, is_safe, is_tiny, stays_inside }
import ./findings { Finding }
import ./groups { Member }
import ./styles { Style }
import ./verdicts { Answer, Plan, Verdict, decide }

pub data Format { style: Style = :english, precision: Precision = :natural }

pub type Mark {
  pub readonly finding: Finding,
  pub readonly format: Format,
  pub readonly verdict: Verdict,
  pub readonly figures: List<Figure>,
  pub readonly written: Text,
  pub readonly shown: Text,
}
  // Only an amount that's converted differs from what the seller wrote, and a locked one never is.
  claim @verdict is :convert(_) or @shown == @written
  claim if @finding.facts.lock is some(lock) { @verdict == :locked(lock) }
  // No maximum is above the seller's, and no minimum is below it.
  claim if @verdict is :convert(plan) {
    (every figure in @figures { is_safe(figure, plan.role) })
      and (plan.role != :window or stays_inside(@figures))
  }
  claim every figure in @figures { is_close(figure, @format.precision) }

// Makes the mark for a finding in `text`.
pub fn Mark.new(text: Str, take finding: Finding, answer: Answer, format: Format) -> Mark {
  claim result.finding == finding and result.format == format
  claim result.verdict == decide(finding.facts, answer)
    or result.verdict == :held(:too_small) and decide(finding.facts, answer) is :convert(_)
  claim if result.verdict is :convert(plan) {
    result.figures.size == finding.members.size - if plan.skips_count { 1 } else { 0 }
  }

  claim result.written == text[finding.span.start..finding.span.end]

  written = text[finding.span.start..finding.span.end]
  verdict = decide(finding.facts, answer)
  :convert(plan) = verdict
    else return Mark { finding, format, verdict, figures: [], written, shown: written }

  members = finding.members[if plan.skips_count { 1 } else { 0 }..]
  figures = convert(members.map(member => quantity_of(member, plan)), plan.role, format.precision)
  if figures.any(figure => figure.is_too_coarse(format.precision)) {
    // Nothing else is ever held for its precision.
    prove any figure in figures { is_tiny(figure) }
    return Mark {
      finding,
      format,
      verdict: :held(:too_small),
      figures: [],
      written,
      shown: written,
    }
  }

  count = text[finding.span.start..members[0].span.start]
  before = if finding.is_tight_before { " " } else { "" }
  after = if finding.is_tight_after { " " } else { "" }
  shown = "{before}{count}{write_members(text, members, figures, format.style)}{after}"
  Mark { finding, format, verdict, figures, written, shown }
}

// The same mark, but waiting for the editor where it would have been converted.
pub fn Mark.held_back(self) -> Mark {
  claim result.verdict is not :convert(_) and result.finding == @finding

  if @verdict is not :convert(_) { return self }
  Mark { ..self, verdict: :held(:unsteady), figures: [], shown: @written }
}

fn quantity_of(member: Member, plan: Plan) -> Quantity {
  quantity = member.quantity else panic("a group with an unreadable number is held")
  if plan.is_fluid and quantity.unit == :ounce {
    Quantity { ..quantity, unit: :fluid_ounce }
  } else {
    quantity
  }
}

// Each number is replaced where it stands, so the seller's "x", "to" and "W" all stay.
fn write_members(text: Str, members: [Member], figures: [Figure], style: Style) -> Text {
  is_below_zero = figures.any(figure => figure.millionths < 0)
  var shown = ""
  for at, member in members {
    if at > 0 {
      link = text[members[at - 1].span.end..member.span.start]
      shown.add(respace(link, members[at - 1].has_unit, is_below_zero))
    }

    shown.add("{figures[at].number(style)}{member.side}")
    if member.has_unit { shown.add("\u{a0}{figures[at].metric.symbol}") }
  }

  shown
}

fn respace(link: Str, follows_unit: Bool, is_below_zero: Bool) -> Text {
  // A dash or a plus can't stand beside a minus sign.
  is_range = ["-", "–", "—", "~", "to"].any(sign => link.contains(sign)) and not link.contains("+/")
  if is_below_zero and is_range { return " to " }

  // A symbol can't touch the next word as an inch mark can, in `24"W` or `24"x36"`.
  starts_with_word = link.starts_with("×") or link.get(0) is some('a'..='z' | 'A'..='Z' | '*')
  if not follows_unit or not starts_with_word { return link }
  if link.ends_with(" ") or link.ends_with("-") { " {link}" } else { " {link} " }
}
