// A product beside its rewritten cells, and the totals over a catalog of them.
import ./catalog { Product }
import ./columns { Columns }
import ./findings { Protections }
import ./marks { Format, Mark }
import ./rewriting { Carry, Rewritten, Rules }
import ./rows { carries_for, only_a_rows_own_answers_matter, rewrite_cell, rewrite_row }
import ./trades { Trade }
import ./verdicts { Answer }

// A review remembers what it was made from, so that an answer redoes only the reviews it touches.
pub type Review {
  pub readonly product: Product,
  pub readonly columns: Frozen<Columns>,
  // There's one for each column. One that isn't ticked has no marks.
  pub readonly cells: List<Rewritten>,
  format: Format,
  protections: Protections,
  answers: List<(Text, Answer)>,
  made_with: ProofOnly<Rules>,
}
  // Every cell that isn't ticked is just as it's saved.
  claim @cells.size == @product.cells.size
    and every at, cell in @cells { @columns.is_ticked(at) or cell.text == @product.cells[at] }
  // It's the rewriting of its product by those rules, and has every answer that was looked up.
  claim @format == @made_with.format and @protections == @made_with.protections
  claim rewrite_row(@product.row(@columns), @columns, @made_with) returns _
  claim if rewrite_row(@product.row(@columns), @columns, @made_with) returns made {
    made.cells == @cells
      and every key in made.keys { @answers.has((key, @made_with.answer_for(key))) }
  }

pub fn Review.new(product: Product, columns: Frozen<Columns>, rules: Rules) -> Review {
  claim result.is_current(product, columns, rules)

  rewritten = rewrite_row(product.row(columns), columns, rules)
  Review {
    product,
    columns,
    answers: rewritten.keys.map(key => (key, rules.answer_for(key))),
    cells: rewritten.cells,
    format: rules.format,
    protections: rules.protections,
    made_with: proof_only(rules),
  }
}

pub fn Review.is_current(self, product: Product, columns: Frozen<Columns>, rules: Rules) -> Bool {
  claim if result { @product == product and @columns == columns }

  // A review that passes for current has just what rewriting the product afresh would give.
  claim if result and rewrite_row(product.row(columns), columns, rules) returns fresh {
    @cells == fresh.cells
  }

  proof only_a_rows_own_answers_matter(product.row(columns), columns, @made_with, rules)
  @format == rules.format
    and @protections == rules.protections
    and @product == product
    and @columns == columns
    and @answers.all(((key, answer)) => rules.answer_for(key) == answer)
}

// How one of its cells would come out under other rules.
pub fn Review.preview(self, column: Int, rules: Rules) -> Rewritten {
  rewrite_cell(@product.row(@columns), column, @columns, rules)
}

// What has to be saved for the amounts that are kept beside a shortened pair to stay kept.
pub fn Review.missing_carries(self, rules: Rules) -> List<Carry> {
  var carries = List<Carry>()
  for column, cell in @cells {
    if rules.format.is_metric_only and cell.marks.any(mark => mark.verdict == :spared) {
      carries += carries_for(@product.row(@columns), column, @columns, rules)
    }
  }

  carries
}

pub fn Review.mark(self, column: Int, index: Int) -> read Mark? {
  (try @cells.get(column)).marks.get(index)
}

// How many of the row's marks come before this one.
pub fn Review.position_of(self, column: Int, index: Int) -> Int {
  @cells[..column].sum(cell => cell.marks.size) + index
}

pub fn Review.category(self) -> Str { @product.category(@columns) }

// The seller's words that lead up to a mark. Past the last mark, they're the rest of the cell.
pub fn Review.words_before(self, column: Int, index: Int) -> Str {
  (original, marks) = (@product.cells[column][..], @cells[column].marks[..])
  start = if index == 0 { 0 } else { marks[index - 1].span.end }
  original[start..marks.get(index)?.span.start else original.size]
}

// How a mark is colored and counted.
pub type Tone = converted | limit | kept | held

pub fn tone_of(mark: Mark) -> Tone {
  match mark.verdict {
    :convert(plan) => if plan.role == :measurement { :converted } else { :limit }
    :shortened => :converted
    :locked(_) | :spared => :kept
    :held(_) => :held
  }
}

pub fn Review.count(self, tone: Tone) -> Int { @count_marks(mark => tone_of(mark) == tone) }

fn Review.count_marks(self, is_wanted: fn(Mark) -> Bool) -> Int {
  @cells.sum(cell => cell.marks.count(is_wanted))
}

// The sizes of a list that may be trade sizes are asked about together.
pub fn Review.count_questions(self) -> Int {
  @count(:held) - @cells.sum(cell => {
    lists = cell.marks
      .filter(mark => mark.verdict == :held(:trade_size))
      .filter_map(mark => copy mark.finding.list_key)
    lists.size - Set.of(lists).size
  })
}

pub fn total(reviews: [Frozen<Review>], tone: Tone) -> Int {
  reviews.sum(review => review.count(tone))
}

pub fn count_trade_sizes(reviews: [Frozen<Review>], trade: Trade) -> Int {
  reviews.sum(
    review => review.count_marks(
      mark => mark.verdict == :locked(:trade_size) and mark.finding.sighting?.trade == trade
    )
  )
}

// A few of the rewritten words on each side of a mark.
pub data Excerpt { before: Text, after: Text }

pub fn excerpt_of(cell: Rewritten, index: Int, reach: Int) -> Excerpt {
  start = cell.marks[..index].sum(mark => mark.shown.size - mark.written.size)
    + cell.marks[index].span.start
  before = cell.text[..start].replace("\n", " ")
  after = cell.text[start + cell.marks[index].shown.size..].replace("\n", " ")

  // A word that's cut in two is dropped.
  near_before = before.last_bytes(reach)
  near_after = after.first_bytes(reach)
  Excerpt {
    before: if near_before == before {
      before
    } else {
      "…{near_before.cut(' ').1 else near_before}"
    },
    after: if near_after == after { after } else { "{near_after.cut_last(' ').0}…" },
  }
}
