// What holds of each cell by itself holds of all the cells of a row.
part of rows

proof fn simple_rows_are_steady(row: Row, columns: Columns, rules: Rules) {
  require columns.is_simple
  claim if rewrite_cells(row, columns, rules) returns once {
    if rewrite_cells(Row { ..row, cells: texts_of(once) }, columns, rules) returns twice {
      texts_of(twice) == texts_of(once)
    }
  } by {
    if rewrite_cells(row, columns, rules) returns once
        and rewrite_cells(Row { ..row, cells: texts_of(once) }, columns, rules) returns twice {
      // Both runs read each cell in the same place, so its own check covers it.
      prove every at in 0..row.cells.size { twice[at].text == once[at].text }
    }
  }
}

proof fn cells_agree(row: Row, columns: Columns, keys: [Text], earlier: Rules, later: Rules) {
  require agree_on(keys, earlier, later)
  claim if rewrite_cells(row, columns, earlier) returns saved and has_keys_of(keys, saved) {
    if rewrite_cells(row, columns, later) returns fresh { identical(fresh, saved) }
  } by {
    if rewrite_cells(row, columns, earlier) returns saved
        and rewrite_cells(row, columns, later) returns fresh
        and has_keys_of(keys, saved) {
      prove every at in 0..row.cells.size { identical(fresh[at], saved[at]) } by {
        prove agree_on(saved[at].keys, earlier, later)
        if columns.places[at] is some(place) {
          in_row = Place { ..place, row: digest_of(row, columns) }
          only_its_own_answers_matter(row.cells[at], row.category, earlier, later, in_row)
        }
      }
    }
  }
}
