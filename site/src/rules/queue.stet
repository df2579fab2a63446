// Lists the questions that are waiting for the editor.
import ./reviews { Review }

// One question, by the first mark that asks it. `copies` counts every mark that its answer settles.
pub data Case { key key: Text, id: Int, index: Int, copies: Int }

// The open questions in the catalog's order, along with those that are `answered` but still on
// show.
pub fn list_cases(reviews: [Frozen<Review>], answered: Set<Text>) -> List<Case> {
  var cases = Map<Text, Case>()
  for review in reviews {
    for index, mark in review.marks {
      key = mark.finding.key
      if mark.verdict is not :held(_) and not answered.has(key) { continue }
      cases.get_or_insert(key, Case { key, id: review.product.id, index, copies: 0 }).copies += 1
    }
  }

  cases.values()
}

// The unclear ounces of one category, which can be answered together.
pub data Batch { key category: Text, keys: List<Text> }

// The largest batch comes first. A lone question makes no batch.
pub fn list_batches(reviews: [Frozen<Review>]) -> List<Batch> {
  var batches = Map<Text, Batch>()
  for review in reviews {
    category = review.product.listing.category
    for mark in review.marks {
      if mark.verdict != :held(:ounces) { continue }
      batches.get_or_insert(category, Batch { category, keys: [] }).keys.push(mark.finding.key)
    }
  }

  batches.values().filter(batch => batch.keys.size > 1).sorted_by(batch => -batch.keys.size)
}
