// What leaves the page, and a check of it that the editor can run.
import ./reviews { Review }
import ./rewriting { Rules, rewrite }
import ./sheets { Finished, Listing, read_sheet, write_csv }

pub fn finish(reviews: [Frozen<Review>]) -> List<Finished> {
  reviews.map(review => Finished {
    listing: Listing { ..review.product.listing, description: review.text },
    open_questions: review.count_questions(),
  })
}

// Writes the file, reads it as if it had been pasted, and counts the descriptions that don't come
// back out as they went in.
pub fn count_second_changes(finished: [Finished], rules: Rules) -> Int {
  again = read_sheet(write_csv(finished), :lines, "").listings
  List.filled_by(finished.size, at => at).count(at => {
    listing = again.get(at) else return true
    rewrite(listing.description, listing.category, rules).text != finished[at].listing.description
  })
}

test "a second run counts what it would change" {
  finished = ["A 3 m rope", "A 10 ft rope", "A 12 oz jar"].map(description => Finished {
    listing: Listing { description },
    open_questions: 0,
  })

  expect count_second_changes(finished, Rules {}) == 1
}
