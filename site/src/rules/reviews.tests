import ./codes { Phrase }
import ./sheets { Listing }

fn product(description: Str, category: Str = "Grocery") -> Product {
  Product { id: 1, listing: Listing { category, description } }
}

const jar = "XR-5oz: a 12 oz jar, 4 in tall. Holds 5 lb."

test "the words and the marks make up the rewritten text" {
  review = Review(product(jar), Rules {})
  var text = ""
  for index, mark in review.marks { text.add("{review.words_before(index)}{mark.shown}") }
  expect "{text}{review.words_before(review.marks.size)}" == review.text
  expect review.marks.map(tone_of) == [:kept, :held, :converted, :limit]
}

test "a review is out of date when anything that it was made from changes, and only then" {
  review = Review(product(jar), Rules {})
  var rules = Rules {}
  rules.answers["another sentence"] = Answer { keeps: true }
  expect review.is_current(product(jar), rules)

  expect not review.is_current(product("A jar"), rules)
  expect not review.is_current(product(jar, category: "Toys"), rules)
  expect not review.is_current(product(jar), Rules { format: Format { style: :french } })
  expect not review.is_current(product(jar), Rules {
    protections: Protections { phrases: [Phrase("jar")] },
  })

  rules.answers[review.marks[1].finding.key_for(:fluid)] = Answer { is_fluid: true }
  expect not review.is_current(product(jar), rules)
}

test "an excerpt has whole words, and its other amounts are converted" {
  review =
    Review(product("A tall 4 in jar with a lid,\nholding 12 oz of 2 in pickles in brine"), Rules {})
  expect review.excerpt(1, 100).before == "A tall 4 in jar with a lid, holding "
  review_of_dates =
    Review(product("Some 4 inch dates, 12 oz net, in 2 inch boxes of card"), Rules {})
  expect review_of_dates.excerpt(1, 20)
    == Excerpt { before: "…10.2\u{a0}cm dates, ", after: " net, in 5.1\u{a0}cm…" }
}
