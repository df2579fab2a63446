// What leaves the page, and a check of it that the editor can run.
import ./catalog { Product }
import ./columns { Columns }
import ./reviews { Review }
import ./rewriting { Rules }
import ./rows { rewrite_row, texts_of }
import ./sheets { Finished, read_sheet, write_csv, write_for_upload }

// The rows to export from one sheet's products, or none if their reviews haven't caught up with
// them, the ticks and the rules.
pub fn finish(
  reviews: [Frozen<Review>],
  products: [Product],
  columns: Frozen<Columns>,
  rules: Rules,
) -> List<Finished>? {
  claim if result is some(rows) {
    rows.size == products.size and every at, product in products {
      if rewrite_row(product.row(columns), columns, rules) returns fresh {
        rows[at].cells == texts_of(fresh.cells)
      }
    }
  }

  // Each product has its row, in its place, and every cell that isn't ticked is just as it's saved.
  claim if result is some(rows) {
    every at, product in products {
      rows[at].cells.size == product.cells.size and every column, cell in product.cells {
        columns.is_ticked(column) or rows[at].cells[column] == cell
      }
    }
  }

  claim (result is not none)
    == (reviews.size == products.size
      and every at, review in reviews { review.is_current(products[at], columns, rules) })

  if reviews.size != products.size { return none }
  are_current = reviews.size.all_below(at => reviews[at].is_current(products[at], columns, rules))
  if not are_current { return none }
  reviews.map(review => Finished {
    cells: texts_of(review.cells),
    open_questions: review.count_questions(),
  })
}

// A row that has grown too long to be pasted back in.
pub data TooLong {}

// Writes both files of these products, reads them as if they had been pasted, and counts the rows
// that don't come back out as they went in.
pub fn count_second_changes(
  finished: [Finished],
  products: [Product],
  columns: Columns,
  rules: Rules,
) -> Int {
  again = read_sheet(write_csv(columns.sheet, finished), :lines, "")
  uploaded = read_sheet(write_for_upload(columns.sheet, finished), :lines, "")
  if again.sheet != uploaded.sheet or again.sheet.headings != columns.sheet.headings {
    return finished.size
  }

  if again.rows.any(cells => columns.find_too_long(cells) is not none) { fail TooLong {} }
  List.filled_by(finished.size, at => at).count(at => {
    cells = again.rows.get(at) else return true
    if uploaded.rows.get(at) != cells { return true }
    row = Product { ..products[at], cells }.row(columns)
    texts_of(rewrite_row(row, columns, rules).cells) != finished[at].cells
  })
}
