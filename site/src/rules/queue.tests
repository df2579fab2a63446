import ./catalog { Product }
import ./columns { Columns, plain_sheet }
import ./rewriting { Rules }

fn reviews_of(listings: [(Str, Str)]) -> List<Frozen<Review>> {
  List.filled_by(listings.size, at => {
    (category, description) = listings[at]
    Frozen.of(
      Review(
        Product { id: at + 1, cells: ["", category, description] },
        Frozen.of(Columns(plain_sheet)),
        Rules {},
      )
    )
  })
}

fn shop() -> List<Frozen<Review>> {
  reviews_of([
    ("Food", "A 12 oz jar, 4 in tall."),
    ("Paint", "A 12 oz jar, 4 in tall."),
    ("Food", "Red! A 12 oz jar, 4 in tall."),
    ("Food", "It's 5 in wide. A 9 oz tin. Not over 5 lb."),
  ])
}

test "a sentence that's repeated in one category is asked about once" {
  reviews = reviews_of([
    ("Food", "Not over 5 lb."),
    ("Paint", "Not over 5 lb."),
    ("Food", "Red! Not over 5 lb."),
  ])
  expect list_cases(reviews, Set()).map(it => (it.id, it.index, it.copies))
    == [(1, 0, 2), (2, 0, 1)]
}

test "but its ounces are asked about for each description" {
  expect list_cases(shop(), Set()).map(it => (it.id, it.index, it.copies))
    == [(1, 0, 1), (2, 0, 1), (3, 0, 1), (4, 1, 1), (4, 2, 1)]
}

test "a batch has only the unclear ounces of its category" {
  expect list_batches(shop()).map(it => (it.category, it.keys.size)) == [("Food", 3)]
}

test "a list of sizes is asked about once, and apart from a list that only begins like it" {
  reviews = reviews_of([
    ("Toys", `3/8", 7/16" and 5/8" sockets`),
    ("Toys", `3/8", 7/16" and 3/4" sockets. A 9 oz tin.`),
    ("Toys", `New! 3/8", 7/16" and 5/8" sockets`),
  ])
  expect list_cases(reviews, Set()).map(it => (it.id, it.index, it.copies))
    == [(1, 0, 2), (2, 0, 1), (2, 3, 1)]
  expect reviews.map(review => review.count_questions()) == [1, 2, 1]
}
