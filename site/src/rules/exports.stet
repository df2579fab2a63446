// What leaves the page, and a check of it that the editor can run.
import ./catalog { Product }
import ./reviews { Review }
import ./rewriting { Rules, rewrite }
import ./sheets { Finished, Listing, read_sheet, write_csv, write_for_upload }

// The rows to export, or none if the reviews haven't caught up with the products and the rules.
pub fn finish(reviews: [Frozen<Review>], products: [Product], rules: Rules) -> List<Finished>? {
  claim if result is some(rows) {
    rows.size == products.size and every at, product in products {
      if rewrite(product.listing.description, product.listing.category, rules) returns fresh {
        rows[at].listing == Listing { ..product.listing, description: fresh.text }
      }
    }
  }

  claim (result is not none)
    == (reviews.size == products.size
      and every at, review in reviews { review.is_current(products[at], rules) })

  if reviews.size != products.size { return none }
  if not reviews.size.all_below(at => reviews[at].is_current(products[at], rules)) { return none }
  reviews.map(review => Finished {
    listing: Listing { ..review.product.listing, description: review.text },
    open_questions: review.count_questions(),
  })
}

// Writes both files, reads them as if they had been pasted, and counts the descriptions that don't
// come back out as they went in.
pub fn count_second_changes(finished: [Finished], rules: Rules) -> Int {
  again = read_sheet(write_csv(finished), :lines, "").listings
  uploaded = read_sheet(write_for_upload(finished), :lines, "").listings
  List.filled_by(finished.size, at => at).count(at => {
    listing = again.get(at) else return true
    if uploaded.get(at) != listing { return true }
    rewrite(listing.description, listing.category, rules).text != finished[at].listing.description
  })
}

test "a second run counts what it would change" {
  finished = ["A 3 m rope", "A 10 ft rope", "A 12 oz jar"].map(description => Finished {
    listing: Listing { description },
    open_questions: 0,
  })

  expect count_second_changes(finished, Rules {}) == 1
}

test "only reviews that are all current are exported" {
  products = [1, 2].map(id => Product { id, listing: Listing { description: "{id}2 oz jar" } })
  reviews = products.map(product => Frozen.of(Review(product, Rules {})))
  expect finish(reviews, products, Rules {})?.map(row => row.open_questions) == [1, 1]

  expect finish(reviews, products[..1], Rules {}) is none
  expect finish(reviews, products.reversed(), Rules {}) is none
  expect finish(
    reviews,
    products,
    Rules {}.after(reviews[1].marks[0].finding.key_for(:fluid), :fluid),
  ) is none
}
