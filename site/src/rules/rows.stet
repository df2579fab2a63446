// Rewrites the ticked cells of one row.
import codec
import json
import sha256
import ./columns { Columns }
import ./rewriting {
  Carry, Rewritten, Rules, agree_on, find_carries, hold_back, only_its_own_answers_matter, rewrite,
}
import ./scans { Place }

part proofs/rows

// The cells have no bearing on each other, but an answer about ounces is filed under all of them.
pub data Row { cells: List<Text>, category: Text }

// `keys` are those of all the answers that were looked up.
pub data RewrittenRow { cells: List<Rewritten>, keys: List<Text> }

pub fn texts_of(cells: [Rewritten]) -> List<Text> { cells.map(cell => copy cell.text) }

// Once its cells have changed, a row has other keys for its ounces. If an answer under one of those
// would change it on a second run, the whole row stays as it is and the editor is told.
pub fn rewrite_row(row: Row, columns: Columns, rules: Rules) -> RewrittenRow {
  // A cell that isn't ticked stays. One that is comes out as it would by itself, unless all are
  // held.
  claim result.cells.size == row.cells.size
  claim every at, cell in result.cells { columns.is_ticked(at) or cell.text == row.cells[at] }
  claim rewrite_cells(row, columns, rules) returns _
  spec alone = rewrite_cells(row, columns, rules)
  claim result.cells == if is_steady(row, columns, rules) { alone } else { hold_row(row, alone) }

  // Every answer that either run looked up is listed.
  spec again = Row { ..row, cells: texts_of(alone) }
  claim has_keys_of(result.keys, alone)
  claim columns.is_simple
    or again == row
    or rewrite_cells(again, columns, rules) returns _
      and has_keys_of(result.keys, rewrite_cells(again, columns, rules))

  first = rewrite_cells(row, columns, rules)
  once = Row { ..row, cells: texts_of(first) }
  if columns.is_simple or once == row { return RewrittenRow { keys: keys_of(first), cells: first } }

  second = rewrite_cells(once, columns, rules)
  keys = keys_of(first) + keys_of(second)
  RewrittenRow {
    cells: if texts_of(second) == once.cells { first } else { hold_row(row, first) },
    keys,
  }
}

fn hold_row(row: Row, cells: [Rewritten]) -> List<Rewritten> {
  require cells.size == row.cells.size
  claim result.size == cells.size and every at, cell in result {
    cell.text == row.cells[at] and every mark in cell.marks { not mark.is_changed() }
  }

  List.filled_by(cells.size, at => Rewritten {
    ..cells[at],
    text: row.cells[at],
    marks: hold_back(cells[at].marks),
  })
}

// Whether a second run agrees with the first. In a simple sheet, each cell's own check is enough.
spec fn is_steady(row: Row, columns: Columns, rules: Rules) -> Bool {
  once = Row { ..row, cells: texts_of(rewrite_cells(row, columns, rules)) }
  columns.is_simple or once == row or texts_of(rewrite_cells(once, columns, rules)) == once.cells
}

pub proof fn a_second_run_changes_no_row(row: Row, columns: Columns, rules: Rules) {
  claim if rewrite_row(row, columns, rules) returns once {
    if rewrite_row(Row { ..row, cells: texts_of(once.cells) }, columns, rules) returns twice {
      texts_of(twice.cells) == texts_of(once.cells)
    }
  } by {
    if columns.is_simple { simple_rows_are_steady(row, columns, rules) }
  }
}

pub proof fn only_a_rows_own_answers_matter(
  row: Row,
  columns: Columns,
  earlier: Rules,
  later: Rules,
) {
  claim if rewrite_row(row, columns, earlier) returns saved
      and agree_on(saved.keys, earlier, later) {
    if rewrite_row(row, columns, later) returns fresh { fresh.cells == saved.cells }
  } by {
    if rewrite_row(row, columns, earlier) returns saved
        and rewrite_row(row, columns, later) returns _
        and agree_on(saved.keys, earlier, later) {
      cells_agree(row, columns, saved.keys, earlier, later)

      // The second run looks up answers too, and they decide whether the first one stands.
      once = Row { ..row, cells: texts_of(rewrite_cells(row, columns, earlier)) }
      cells_agree(once, columns, saved.keys, earlier, later)
    }
  }
}

spec fn has_keys_of(keys: [Text], cells: [Rewritten]) -> Bool {
  every cell in cells {
    every key in cell.keys { keys.has(key) }
  }
}

fn keys_of(cells: [Rewritten]) -> List<Text> {
  claim has_keys_of(result, cells)

  cells.flat_map(cell => copy cell.keys)
}

fn rewrite_cells(row: Row, columns: Columns, rules: Rules) -> List<Rewritten> {
  claim result.size == row.cells.size
  claim every at, cell in result {
    at < columns.places.size
      and identical(
        cell,
        rewrite_in(row.cells[at], row.category, columns.places[at], digest_of(row, columns), rules),
      )
  }

  digest = digest_of(row, columns)
  List.filled_by(
    row.cells.size,
    at => rewrite_in(row.cells[at], row.category, columns.places[at], digest, rules),
  )
}

// One cell by itself, for a preview.
pub fn rewrite_cell(row: Row, column: Int, columns: Columns, rules: Rules) -> Rewritten {
  rewrite_in(
    row.cells[column],
    row.category,
    columns.places[column],
    digest_of(row, columns),
    rules,
  )
}

pub fn carries_for(row: Row, column: Int, columns: Columns, rules: Rules) -> List<Carry> {
  place = columns.places[column] else return []
  find_carries(row.cells[column], row.category, rules, Place {
    ..place,
    row: digest_of(row, columns),
  })
}

fn rewrite_in(text: Str, category: Str, column: Place?, digest: Str, rules: Rules) -> Rewritten {
  place = column else return Rewritten { text, marks: [], keys: [] }
  rewrite(text, category, rules, place: Place { ..place, row: digest })
}

fn digest_of(row: Row, columns: Columns) -> Text {
  if columns.is_simple { "" } else { codec.base64(sha256.sha256(json.encode(row.cells))) }
}
