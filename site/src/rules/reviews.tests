import ./codes { Phrase }
import ./columns { plain_sheet }

fn product(description: Str, category: Str = "Grocery") -> Product {
  Product { id: 1, cells: ["", category, description] }
}

fn plain() -> Frozen<Columns> { Frozen.of(Columns(plain_sheet)) }

const jar = "XR-5oz: a 12 oz jar, 4 in tall. Holds 5 lb."

test "the words and the marks make up the rewritten text" {
  review = Review(product(jar), plain(), Rules {})
  var text = ""
  for index, mark in review.cells[2].marks {
    text.add("{review.words_before(2, index)}{mark.shown}")
  }

  expect "{text}{review.words_before(2, review.cells[2].marks.size)}" == review.cells[2].text
  expect review.cells[2].marks.map(tone_of) == [:kept, :held, :converted, :limit]
}

test "a review is out of date when anything that it was made from changes, and only then" {
  review = Review(product(jar), plain(), Rules {})
  var rules = Rules {}
  rules.answers["another sentence"] = Answer { keeps: true }
  expect review.is_current(product(jar), plain(), rules)

  expect not review.is_current(product("A jar"), plain(), rules)
  expect not review.is_current(product(jar, category: "Toys"), plain(), rules)
  expect not review.is_current(product(jar), plain(), Rules { format: Format { style: :french } })
  expect not review.is_current(product(jar), plain(), Rules {
    protections: Protections { phrases: [Phrase("jar")] },
  })

  rules.answers[review.cells[2].marks[1].finding.key_for(:fluid)] = Answer { is_fluid: true }
  expect not review.is_current(product(jar), plain(), rules)
}

test "an excerpt has whole words, and its other amounts are converted" {
  review = Review(
    product("A tall 4 in jar with a lid,\nholding 12 oz of 2 in pickles in brine"),
    plain(),
    Rules {},
  )
  expect excerpt_of(review.cells[2], 1, 100).before == "A tall 4 in jar with a lid, holding "
  review_of_dates =
    Review(product("Some 4 inch dates, 12 oz net, in 2 inch boxes of card"), plain(), Rules {})
  expect excerpt_of(review_of_dates.cells[2], 1, 20)
    == Excerpt { before: "…10.2\u{a0}cm dates, ", after: " net, in 5.1\u{a0}cm…" }
}
