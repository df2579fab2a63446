import ./columns { Sheet, plain_sheet }

test "a second run counts what it would change" {
  products = ["A 3 m rope", "A 10 ft rope", "A 12 oz jar"].map(description => Product {
    id: 1,
    cells: ["", "", description],
  })

  finished = products.map(product => Finished { cells: product.cells, open_questions: 0 })
  expect count_second_changes(finished, products, Columns(plain_sheet), Rules {}) == 1
}

test "it covers every ticked cell, and no other" {
  rows: List<List<Text>> = [["6 ft", "", "5 lb"], ["Rope", "6 ft", ""], ["Rope", "", "5 lb"]]
  products = rows.map(cells => Product { id: 1, cells })
  finished = rows.map(cells => Finished { cells, open_questions: 0 })
  columns = Columns(Sheet.of(["Title", "Description", "Weight"]))
  expect count_second_changes(finished, products, columns, Rules {}) == 2
}

test "only reviews that are all current are exported" {
  products = [1, 2].map(id => Product { id, cells: ["", "", "{id}2 oz jar"] })
  columns = Frozen.of(Columns(plain_sheet))
  reviews = products.map(product => Frozen.of(Review(product, columns, Rules {})))
  expect finish(reviews, products, columns, Rules {})?.map(row => row.open_questions) == [1, 1]

  expect finish(reviews, products[..1], columns, Rules {}) is none
  expect finish(reviews, products.reversed(), columns, Rules {}) is none
  expect finish(
    reviews,
    products,
    Frozen.of(Columns(Sheet.of(["Title", "Type", "Text"]))),
    Rules {},
  ) is none
  answered = Rules {}.after(reviews[1].cells[2].marks[0].finding.key_for(:fluid), :fluid)
  expect finish(reviews, products, columns, answered) is none
}
