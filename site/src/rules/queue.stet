// Lists the questions that are waiting for the editor.
import ./marks { Mark }
import ./reviews { Review }

// One question, by the first mark that asks it. `copies` counts every mark or list that its answer
// settles.
pub data Case { key key: Text, id: Int, column: Int, index: Int, copies: Int }

// The open questions in the catalog's order, along with those that are `answered` but still on
// show.
pub fn list_cases(reviews: [Frozen<Review>], answered: Set<Text>) -> List<Case> {
  var cases = Map<Text, Case>()
  for review in reviews {
    for column, cell in review.cells {
      var lists = Set<Text>()
      for index, mark in cell.marks {
        key = case_key(mark, answered) else continue
        if key != mark.finding.key and not lists.add(key) { continue }
        first = Case { key, id: review.product.id, column, index, copies: 0 }
        cases.get_or_insert(key, first).copies += 1
      }
    }
  }

  cases.values()
}

fn case_key(mark: Mark, answered: Set<Text>) -> Text? {
  match mark.verdict {
    :held(:trade_size) => mark.finding.key_for(:measurement)
    :held(:ounces) => mark.finding.key_for(:fluid)
    :held(_) => mark.finding.key
    else => mark.finding.keys().first_where(key => answered.has(key))
  }
}

// The unclear ounces of one category, which can be answered together.
pub data Batch { key category: Text, keys: List<Text> }

// The largest batch comes first. A lone question makes no batch.
pub fn list_batches(reviews: [Frozen<Review>]) -> List<Batch> {
  var batches = Map<Text, Batch>()
  for review in reviews {
    category = review.category()
    for cell in review.cells {
      for mark in cell.marks {
        if mark.verdict != :held(:ounces) { continue }
        key = mark.finding.key_for(:fluid)
        batches.get_or_insert(category, Batch { category, keys: [] }).keys.push(key)
      }
    }
  }

  batches.values().filter(batch => batch.keys.size > 1).sorted_by(batch => -batch.keys.size)
}
