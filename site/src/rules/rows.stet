// Rewrites the ticked cells of one row.
import codec
import json
import sha256
import ./columns { Columns }
import ./findings { Place }
import ./rewriting { Rewritten, Rules, hold_back, rewrite }

// The cells have no bearing on each other, but an answer about ounces is filed under all of them.
pub data Row { cells: List<Text>, category: Text }

// `keys` are those of all the answers that were looked up.
pub data RewrittenRow { cells: List<Rewritten>, keys: List<Text> }

pub fn texts_of(cells: [Rewritten]) -> List<Text> { cells.map(cell => copy cell.text) }

// Once its cells have changed, a row has other keys for its ounces. If an answer under one of those
// would change it on a second run, the whole row stays as it is and the editor is told.
pub fn rewrite_row(row: Row, columns: Columns, rules: Rules) -> RewrittenRow {
  first = rewrite_cells(row, columns, rules)
  once = Row { ..row, cells: texts_of(first) }
  if columns.is_simple or once == row { return RewrittenRow { keys: keys_of(first), cells: first } }

  second = rewrite_cells(once, columns, rules)
  keys = keys_of(first) + keys_of(second)
  if texts_of(second) == once.cells { return RewrittenRow { cells: first, keys } }
  cells = List.filled_by(first.size, at => Rewritten {
    ..first[at],
    text: row.cells[at],
    marks: hold_back(first[at].marks),
  })

  RewrittenRow { cells, keys }
}

fn keys_of(cells: [Rewritten]) -> List<Text> { cells.flat_map(cell => copy cell.keys) }

fn rewrite_cells(row: Row, columns: Columns, rules: Rules) -> List<Rewritten> {
  digest = digest_of(row, columns)
  List.filled_by(
    row.cells.size,
    at => rewrite_in(row.cells[at], row.category, columns.places[at], digest, rules),
  )
}

// One cell by itself, for a preview.
pub fn rewrite_cell(row: Row, column: Int, columns: Columns, rules: Rules) -> Rewritten {
  rewrite_in(
    row.cells[column],
    row.category,
    columns.places[column],
    digest_of(row, columns),
    rules,
  )
}

fn rewrite_in(text: Str, category: Str, column: Place?, digest: Str, rules: Rules) -> Rewritten {
  place = column else return Rewritten { text, marks: [], keys: [] }
  rewrite(text, category, rules, place: Place { ..place, row: digest })
}

fn digest_of(row: Row, columns: Columns) -> Text {
  if columns.is_simple { "" } else { codec.base64(sha256.sha256(json.encode(row.cells))) }
}
