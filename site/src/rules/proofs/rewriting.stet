// Why one pass can't depend on an answer that it didn't look up.
part of rewriting

proof fn answers_agree(finding: Finding, earlier: Rules, later: Rules) {
  require every key: Text {
    not finding.is_filed_under(key) or earlier.answer_for(key) == later.answer_for(key)
  }

  claim if earlier.answer_to(finding) returns a and later.answer_to(finding) returns b { a == b }
}

proof fn passes_agree(text: Str, category: Str, earlier: Rules, later: Rules) {
  claim if pass(text, category, earlier) returns saved and agree_on(saved.keys, earlier, later) {
    if pass(text, category, later) returns fresh { identical(fresh, saved) }
  } by {
    if pass(text, category, earlier) returns saved and pass(text, category, later) returns fresh {
      prove saved.marks.size == fresh.marks.size
      prove every mark in saved.marks {
        earlier.answer_to(mark.finding) == later.answer_to(mark.finding)
      } by {
        prove every key: Text { not mark.finding.is_filed_under(key) or saved.keys.has(key) }
        answers_agree(mark.finding, earlier, later)
      }
    }
  }
}
