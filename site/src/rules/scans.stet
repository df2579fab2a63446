// What the early stages made of a text, and where each of its amounts stands among its words.
import ./amounts { Amount }
import ./clauses { find_clause_words }
import ./codes { Shield }
import ./departments { Department, bears_loads, department_of }
import ./groups { Group, Member }
import ./keys { digest_of, scope_of }
import ./labels { Label }
import ./limits { Hint, find_hints }
import ./points { is_bare_label, is_doubtful_point }
import ./sentences { Item, Sentence, find_sentences }
import ./tokens { Token }
import ./weights { find_first_limit }

// Where a text stands in its sheet. A description that's on its own has none of these.
pub data Place {
  label: Label = Label {},
  // Answers stay under this. Prose has none, so its columns all share theirs.
  heading: Text? = none,
  // This stands for every cell of the row, unless the sheet has nothing else to tell products by.
  row: Text = "",
}

pub data Scan {
  text: Str,
  // These two are parts of its keys.
  digest: Text,
  scope: Text,
  label: read Label,
  department: Department,
  bears_loads: Bool,
  tokens: List<Token>,
  shields: List<Shield>,
  amounts: List<Amount>,
  prose: Prose,
  // The same, read straight past each point that may be an abbreviation's, if that's any different.
  joined: Prose?,
  clause_words: List<Int>,
  // The first byte of each number that the seller has given in metric too.
  twinned: Set<Int>,
}

// A text's sentences, and what their words say of its amounts.
pub data Prose {
  sentences: List<Sentence>,
  // The hints for each item of each sentence.
  hints: List<List<List<Hint>>>,
  // For each sentence, the token from which a plain weight follows a limit.
  first_limits: List<Int?>,
}

// The place of a group, or of an entry in a list, in its sentence.
pub data Context {
  sentence: read Sentence,
  before: [Item],
  after: [Item],
  next_token: Int,
  // The first clause word from here on. An entry may have one in it, as `55" up to 88 lb` does.
  clause_end: Int,
  next_sentence: [Item],
  hints: List<Hint>,
  follows_limit: Bool,
}

pub fn Scan.new(
  text: Str,
  category: Str,
  place: Place,
  take tokens: List<Token>,
  take shields: List<Shield>,
  take amounts: List<Amount>,
  take twinned: Set<Int> = Set(),
) -> Scan {
  from text, place

  prose = prose_of(find_sentences(text, tokens, amounts), tokens, place.label)
  Scan {
    text,
    digest: digest_of(text, place),
    scope: scope_of(category, place),
    label: place.label,
    department: department_of(category),
    bears_loads: bears_loads(category),
    clause_words: find_clause_words(text, tokens, amounts),
    joined: join_prose(text, tokens, amounts, prose, place.label),
    prose,
    twinned,
    tokens,
    shields,
    amounts,
  }
}

fn prose_of(take sentences: List<Sentence>, tokens: [Token], label: Label) -> Prose {
  hints = List.filled_by(
    sentences.size,
    at => label.add_hints(sentences[at], at == 0, find_hints(sentences[at])),
  )

  first_limits = List.filled_by(
    sentences.size,
    at => find_first_limit(tokens, label.words, sentences[at], hints[at]),
  )

  Prose { sentences, hints, first_limits }
}

fn join_prose(text: Str, tokens: [Token], amounts: [Amount], prose: Prose, label: Label) -> Prose? {
  points = List.filled_by(tokens.size, at => at).filter(at => is_doubtful_point(text, tokens, at))
  if points.is_empty() { return none }
  sentences = find_sentences(text, tokens, amounts, passed: Set.of(points))
  if sentences == prose.sentences { none } else { prose_of(sentences, tokens, label) }
}

// The same text, with its sentences read as if they didn't have these tokens.
pub fn Scan.without(self, tokens: Set<Int>) -> Scan {
  Scan {
    ..self,
    prose: leave_out(self, @prose, tokens),
    joined: @joined.map(prose => leave_out(self, prose, tokens)),
  }
}

fn leave_out(scan: Scan, prose: Prose, tokens: Set<Int>) -> Prose {
  sentences = prose.sentences.map(it => Sentence {
    ..it,
    items: it.items.filter(item => not tokens.has(item.token)),
  })

  prose_of(sentences, scan.tokens, scan.label)
}

pub fn Scan.has_twins(self, members: [Member]) -> Bool {
  members.all(member => @twinned.has(member.span.start))
}

pub fn context_of(scan: Scan, first_token: Int, next_token: Int) -> Context {
  var context = context_in(scan, scan.prose, first_token, next_token)
  if context.after.is_empty() and scan.joined is some(prose) {
    joined = context_in(scan, prose, first_token, next_token)
    if is_bare_label(joined.after, joined.next_sentence) { context.hints = joined.hints }
  }

  context
}

// This is none if the text has no point that may be an abbreviation's.
pub fn joined_context(scan: Scan, group: Group) -> Context? {
  context_in(scan, try scan.joined, group.first_token(), group.next_token())
}

fn context_in(scan: Scan, prose: Prose, first_token: Int, next_token: Int) -> Context {
  at = prose.position_before(next_token)
  sentences = prose.sentences[at..]
  items = sentences[0].items
  first = items.partition_point(item => item.token < first_token)
  next = items.partition_point(item => item.token < next_token)
  passed = scan.clause_words.partition_point(token => token < first_token)
  Context {
    sentence: sentences[0],
    before: items[..first],
    after: items[next..],
    next_token,
    clause_end: scan.clause_words.get(passed) else scan.tokens.size,
    next_sentence: if sentences.size > 1 { sentences[1].items } else { items[..0] },
    hints: prose.hints[at][first..next].flat_map(it => copy it),
    follows_limit: prose.first_limits[at] is some(token) and token < first_token,
  }
}

// The sentence of the amount that ends just before this token.
pub fn Scan.sentence_before(self, next_token: Int) -> read Sentence {
  @prose.sentences[@prose.position_before(next_token)]
}

fn Prose.position_before(self, next_token: Int) -> Int {
  @sentences.find_last_where(it => (it.items.first()?.token else Int.max_value()) < next_token)
    else 0
}
