// Why one pass can't depend on an answer that it didn't look up, and why it spares names.
part of rewriting

proof fn answers_agree(finding: Finding, earlier: Rules, later: Rules) {
  require every key: Text {
    not finding.is_filed_under(key) or earlier.answer_for(key) == later.answer_for(key)
  }

  claim if earlier.answer_to(finding) returns a and later.answer_to(finding) returns b { a == b }
}

proof fn passes_agree(text: Str, category: Str, earlier: Rules, later: Rules, place: Place) {
  claim if pass(text, category, earlier, place: place) returns saved
      and agree_on(saved.keys, earlier, later) {
    if pass(text, category, later, place: place) returns fresh { identical(fresh, saved) }
  } by {
    if pass(text, category, earlier, place: place) returns saved
        and pass(text, category, later, place: place) returns fresh {
      prove saved.marks.size == fresh.marks.size
      prove every mark in saved.marks {
        earlier.answer_to(mark.finding) == later.answer_to(mark.finding)
      } by {
        prove every key: Text { not mark.finding.is_filed_under(key) or saved.keys.has(key) }
        answers_agree(mark.finding, earlier, later)
      }
    }
  }
}

// The names are the words that lead up to a mark's first piece.
proof fn names_come_first(mark: Mark, text: Str, answer: Answer) {
  require has_sellers_words(mark, text)
  require if mark.verdict is :convert(plan) { plan.sizes == mark.finding.facts.sizes(answer) }
  claim spares_names(mark, text, answer)

  if mark.verdict is :convert(_) { lead_comes_first(mark.pieces) }
}

proof fn lead_comes_first(pieces: [Piece]) {
  require pieces.size > 0
  claim printed(pieces).starts_with(pieces[0].lead)
}
