// What leaves the page, and a check of it that the editor can run.
import ./catalog { Product }
import ./columns { Columns, plain_sheet }
import ./reviews { Review }
import ./rewriting { Rules, rewrite }
import ./rows { rewrite_row, texts_of }
import ./sheets { Finished, read_sheet, write_csv, write_for_upload }

// The rows to export, or none if the reviews haven't caught up with the products, the ticks and the
// rules.
pub fn finish(
  reviews: [Frozen<Review>],
  products: [Product],
  sheets: [Frozen<Columns>],
  rules: Rules,
) -> List<Finished>? {
  claim if result is some(rows) {
    rows.size == products.size and every at, product in products {
      sheets.get(product.sheet) is some(columns)
        and if rewrite_row(product.row(columns), columns, rules) returns fresh {
          rows[at].cells == texts_of(fresh.cells)
        }
    }
  }

  claim (result is not none)
    == (reviews.size == products.size and every at, review in reviews {
      sheets.get(products[at].sheet) is some(columns)
        and review.is_current(products[at], columns, rules)
    })

  if reviews.size != products.size { return none }
  are_current = reviews.size.all_below(
    at => reviews[at].is_current(products[at], sheets[products[at].sheet], rules)
  )
  if not are_current { return none }
  reviews.map(review => Finished {
    cells: texts_of(review.cells),
    open_questions: review.count_questions(),
  })
}

// Writes both files, reads them as if they had been pasted, and counts the descriptions that don't
// come back out as they went in.
pub fn count_second_changes(finished: [Finished], rules: Rules) -> Int {
  again = read_sheet(write_csv(finished), :lines, "").listings
  uploaded = read_sheet(write_for_upload(finished), :lines, "").listings
  List.filled_by(finished.size, at => at).count(at => {
    listing = again.get(at) else return true
    if uploaded.get(at) != listing { return true }
    rewrite(listing.description, listing.category, rules).text != finished[at].cells[2]
  })
}

test "a second run counts what it would change" {
  finished = ["A 3 m rope", "A 10 ft rope", "A 12 oz jar"].map(description => Finished {
    cells: ["", "", description],
    open_questions: 0,
  })

  expect count_second_changes(finished, Rules {}) == 1
}

test "only reviews that are all current are exported" {
  products = [1, 2].map(id => Product { id, cells: ["", "", "{id}2 oz jar"] })
  sheets = [Frozen.of(Columns(plain_sheet))]
  reviews = products.map(product => Frozen.of(Review(product, sheets[0], Rules {})))
  expect finish(reviews, products, sheets, Rules {})?.map(row => row.open_questions) == [1, 1]

  expect finish(reviews, products[..1], sheets, Rules {}) is none
  expect finish(reviews, products.reversed(), sheets, Rules {}) is none
  expect finish(
    reviews,
    products,
    sheets,
    Rules {}.after(reviews[1].cells[2].marks[0].finding.key_for(:fluid), :fluid),
  ) is none
}
