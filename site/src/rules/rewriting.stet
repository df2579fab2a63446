// Rewrites a whole description.
import ./findings { Protections, find }
import ./marks { Format, Mark }
import ./splicing { Edit, splice }
import ./verdicts { Answer }

// Everything that the editor has chosen. `answers` are filed by the keys of their findings.
pub data Rules {
  format: Format = Format {},
  protections: Protections = Protections {},
  answers: Map<Text, Answer> = Map(),
}

pub fn Rules.answer_for(self, key: Str) -> Answer { @answers.get(key) else Answer {} }

pub data Rewritten { text: Text, marks: List<Mark> }

// The stages are made so that a second pass finds nothing to do, but that's checked each time. If
// it would, the description stays as it is and the editor is told.
pub fn rewrite(text: Str, category: Str, rules: Rules) -> Rewritten {
  first = pass(text, category, rules)
  if first.text == text or pass(first.text, category, rules).text == first.text { return first }
  Rewritten { text, marks: first.marks.map(mark => mark.held_back()) }
}

pub proof fn a_second_run_changes_nothing(text: Str, category: Str, rules: Rules) {
  claim if rewrite(text, category, rules) returns once {
    if rewrite(once.text, category, rules) returns twice { twice.text == once.text }
  }
}

fn pass(text: Str, category: Str, rules: Rules) -> Rewritten {
  marks = find(text, category, rules.protections)
    .map(finding => Mark(text, finding, rules.answer_for(finding.key), rules.format))
  edits = marks
    .filter(mark => mark.verdict is :convert(_))
    .map(mark => Edit { span: mark.finding.span, text: mark.shown })
  Rewritten { text: splice(text, edits), marks }
}
