// A product beside its rewritten description, and the totals over a catalog of them.
import ./catalog { Product }
import ./findings { Place, Protections }
import ./marks { Format, Mark }
import ./rewriting { Rules, only_its_own_answers_matter, rewrite }
import ./trades { Trade }
import ./verdicts { Answer }

// A review remembers what it was made from, so that an answer redoes only the reviews it touches.
pub type Review {
  pub readonly product: Product,
  pub readonly text: Text,
  pub readonly marks: List<Mark>,
  format: Format,
  protections: Protections,
  answers: List<(Text, Answer)>,
  made_with: ProofOnly<Rules>,
}
  // It's the rewriting of its product by those rules, and has every answer that was looked up.
  claim @format == @made_with.format and @protections == @made_with.protections
  claim rewrite(@product.listing.description, @product.listing.category, @made_with) returns _
  claim if rewrite(
    @product.listing.description, @product.listing.category, @made_with,
  ) returns made {
    made.text == @text
      and made.marks == @marks
      and every key in made.keys { @answers.has((key, @made_with.answer_for(key))) }
  }

pub fn Review.new(product: Product, rules: Rules) -> Review {
  claim result.is_current(product, rules)

  rewritten = rewrite(product.listing.description, product.listing.category, rules)
  Review {
    product,
    text: rewritten.text,
    marks: rewritten.marks,
    format: rules.format,
    protections: rules.protections,
    answers: rewritten.keys.map(key => (key, rules.answer_for(key))),
    made_with: proof_only(rules),
  }
}

pub fn Review.is_current(self, product: Product, rules: Rules) -> Bool {
  // A review that passes for current has just what rewriting the product afresh would give.
  claim if result
      and rewrite(product.listing.description, product.listing.category, rules) returns fresh {
    @product == product and @text == fresh.text and @marks == fresh.marks
  }

  proof only_its_own_answers_matter(
    product.listing.description,
    product.listing.category,
    @made_with,
    rules,
    Place {},
  )
  @format == rules.format
    and @protections == rules.protections
    and @product == product
    and @answers.all(((key, answer)) => rules.answer_for(key) == answer)
}

// The seller's words that lead up to a mark. Past the last mark, they're the rest of the text.
pub fn Review.words_before(self, index: Int) -> Str {
  description = @product.listing.description
  start = if index == 0 { 0 } else { @marks[index - 1].finding.span.end }
  description[start..@marks.get(index)?.finding.span.start else description.size]
}

// How a mark is colored and counted.
pub type Tone = converted | limit | kept | held

pub fn tone_of(mark: Mark) -> Tone {
  match mark.verdict {
    :convert(plan) => if plan.role == :measurement { :converted } else { :limit }
    :locked(_) | :spared => :kept
    :held(_) => :held
  }
}

pub fn Review.count(self, tone: Tone) -> Int { @marks.count(mark => tone_of(mark) == tone) }

// The sizes of a list that may be trade sizes are asked about together.
pub fn Review.count_questions(self) -> Int {
  lists = @marks
    .filter(mark => mark.verdict == :held(:trade_size))
    .filter_map(mark => copy mark.finding.list_key)
  @count(:held) - lists.size + Set.of(lists).size
}

pub fn total(reviews: [Frozen<Review>], tone: Tone) -> Int {
  reviews.sum(review => review.count(tone))
}

pub fn count_trade_sizes(reviews: [Frozen<Review>], trade: Trade) -> Int {
  reviews.sum(
    review => review.marks.count(
      mark => mark.verdict == :locked(:trade_size) and mark.finding.sighting?.trade == trade
    )
  )
}

// A few of the rewritten words on each side of a mark.
pub data Excerpt { before: Text, after: Text }

pub fn Review.excerpt(self, index: Int, reach: Int) -> Excerpt {
  start = @marks[..index].sum(mark => mark.shown.size - mark.written.size)
    + @marks[index].finding.span.start
  before = @text[..start].replace("\n", " ")
  after = @text[start + @marks[index].shown.size..].replace("\n", " ")

  // A word that's cut in two is dropped.
  near_before = before.last_bytes(reach)
  near_after = after.first_bytes(reach)
  Excerpt {
    before: if near_before == before {
      before
    } else {
      "…{near_before.cut(' ').1 else near_before}"
    },
    after: if near_after == after { after } else { "{near_after.cut_last(' ').0}…" },
  }
}
