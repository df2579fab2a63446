// Reads the descriptions that an editor pastes, and writes them out again for a spreadsheet.
import csv
import json { Json }
import extra/data_table/clipboard_text
import ./columns { Layout, named_layout }

// The reference is the marketplace's own, such as a SKU. It's passed through untouched.
pub data Listing { reference: Text = "", category: Text = "", description: Text }

pub Listing is Json

pub fn Listing.cells(self) -> List<Text> { [@reference, @category, @description] }

// The work on one sentence grows faster than its length, so a whole catalog that's pasted as one
// description by mistake would stall the page.
pub const most_characters = 20_000

pub fn Listing.is_too_long(self) -> Bool { @description.char_count() > most_characters }

// Where plain text is cut into descriptions.
pub type Split = lines | paragraphs

// `unused_columns` counts the columns that were pasted but won't be in the export.
pub data Sheet { listings: List<Listing> = [], unused_columns: Int = 0 }

// `position` counts descriptions from 1.
pub type Problem = broken_csv(line: Int) | too_long(position: Int) | extra_cells(position: Int)

const separators: List<csv.Separator> = [',', ';']
const header: List<Text> = ["Reference", "Category", "Description", "Open questions"]

// The quotes mean nothing to a CSV reader. They tell this page that every ' below is the seller's.
const exact_header = `Reference,Category,"Description",Open questions`

// A listing that has no category of its own gets `usual_category`.
pub fn read_sheet(pasted: Str, split: Split, usual_category: Str) -> Sheet {
  text = pasted.trim_prefix("\u{feff}")
  var sheet = if table_in(text) is some(rows) { read_table(rows) } else { read_plain(text, split) }
  sheet.listings.retain(listing => not listing.description.is_blank())
  if sheet.listings.find_where(listing => listing.is_too_long()) is some(at) {
    fail Problem.too_long(at + 1)
  }

  for edit listing in sheet.listings {
    if listing.category.is_empty() { listing.category = usual_category.trim() }
  }

  sheet
}

// Commas are too common in prose to make a table, unless the first line names the columns.
fn table_in(text: Str) -> List<List<Text>>? {
  body = text.trim_start_chars(ascii_set("\r\n"))
  first_line = body.cut('\n').0

  // A cell in quotes may run over several lines before the first tab.
  if first_line.has('\t') or body.starts_with("\"") and clipboard_text.read(body)[0].size > 1 {
    return clipboard_text.read(text)
  }

  for separator in separators {
    cells = first_line.split(separator).list()
    names = cells.map(name => Text(name.trim().trim_chars(ascii_set("\""))))
    layout = named_layout(names) else continue
    if names.size < 2 or is_prose(cells, layout) { continue }

    // An inch mark is a bare quote to a CSV reader.
    repaired = csv.repair(text, separator, csv.Leniency { quotes: :allow_bare })
    rows = csv.rows(repaired, separator) catch error { fail Problem.broken_csv(error.line) }

    if find_cut_row(filled_rows(rows)) is some(at) { fail Problem.extra_cells(at) }
    if first_line.trim() == exact_header { return rows }
    return rows.map(row => row.map(cell => csv.unescape_formula(cell)))
  }

  none
}

// "Add a name, text, or logo" begins with a capital and goes on without, as a header doesn't.
fn is_prose(cells: [Str], layout: Layout) -> Bool {
  cells.size > layout.count_columns()
    and cells[0].get(0) is not some('a'..='z')
    and cells[1..].any(cell => cell.starts_with(" ") and cell.get(1) is some('a'..='z'))
}

// A row that's wider than the header may have had its description cut at a comma.
fn find_cut_row(rows: [List<Text>]) -> Int? {
  names = try rows.first()
  layout = try named_layout(names)
  rows.find_where(row => row.size > names.size and has_text(row[layout.description + 1..]))
}

fn filled_rows(rows: [List<Text>]) -> List<List<Text>> { rows.filter(row => has_text(row)) }

fn has_text(cells: [Text]) -> Bool { cells.any(cell => not cell.is_blank()) }

fn read_table(all_rows: [List<Text>]) -> Sheet {
  rows = filled_rows(all_rows)
  first = rows.first() else return Sheet {}
  named = named_layout(first)
  layout = named else guess_layout(rows.filter(row => row.size > 1))
  ours = if named is not none and first.has(header[3]) { 1 } else { 0 }
  Sheet {
    listings: rows[if named is none { 0 } else { 1 }..].map(row => listing_in(row, layout)),
    unused_columns: (rows.map(row => row.size).max() else 0) - layout.count_columns() - ours,
  }
}

fn listing_in(row: [Text], layout: Layout) -> Listing {
  if row is [description] { return Listing { description } }
  Listing {
    reference: cell_in(row, layout.reference).trim(),
    category: cell_in(row, layout.category).trim(),
    description: cell_in(row, layout.description),
  }
}

fn cell_in(row: [Text], column: Int?) -> Str {
  at = column else return ""
  if at < row.size { row[at] } else { "" }
}

// With no header, the wordiest column has the descriptions. Of the others, the last of the first
// two has the categories.
fn guess_layout(rows: [List<Text>]) -> Layout {
  columns = List.filled_by(rows.map(row => row.size).max() else 0, column => column)
  description = columns.max_by(column => rows.sum(row => cell_in(row, column).size)) else 0
  match columns.filter(column => column != description) {
    [reference, category, ..] => Layout { reference, category, description }
    [category] => Layout { reference: none, category, description }
    [] => Layout { reference: none, category: none, description }
  }
}

fn read_plain(text: Str, split: Split) -> Sheet {
  var parts = List<Text>(), is_open = false
  for line in text.lines() {
    if line.is_blank() {
      is_open = false
    } else if is_open and edit parts.last() is some(part) {
      part.add("\n{line}")
    } else {
      parts.push(line)
      is_open = split == :paragraphs
    }
  }

  // Sellers use bars too, so one only marks off a category if every description has it.
  has_categories = parts.all(part => part.cut('\n').0.has('|'))
  listings = parts.map(part => match part.cut('|') {
    (category, some(rest)) if has_categories => Listing {
      category: category.trim(),
      description: rest.trim_start(),
    }
    else => Listing { description: part }
  })

  Sheet { listings }
}

// A listing as it's exported, with how many of its amounts are still waiting for an answer.
pub data Finished { cells: List<Text>, open_questions: Int }

fn rows_of(finished: [Finished]) -> List<List<Text>> {
  var rows = [header].list()
  for it in finished { rows.push(it.cells + ["{it.open_questions}"]) }

  rows
}

pub fn write_for_clipboard(finished: [Finished]) -> Text { clipboard_text.write(rows_of(finished)) }

pub fn write_csv(finished: [Finished]) -> Text {
  var writer = csv.Writer.for_people(',')
  for row in rows_of(finished) { writer.write_row(row) }

  // Without this mark, Excel would misread the ° and the ².
  "\u{feff}{writer.take_text()}"
}

// The same CSV, without the apostrophes that keep a spreadsheet from running a cell as a formula.
pub fn write_for_upload(finished: [Finished]) -> Text {
  rows = rows_of(finished)
  var changes = List<csv.Change>()
  for at, row in rows {
    for column, cell in row { changes.push(:set(at + 1, column, cell)) }
  }

  text = csv.with_changes(write_csv(finished), csv.Writer.for_programs(','), changes) catch _ {
    panic("the CSV has just those rows")
  }

  // The seller's own ' before a dash would pass for an added one, if the file were pasted back.
  has_lookalike = rows.any(row => row.any(cell => csv.unescape_formula(cell) != cell))
  if has_lookalike { text.replace_first(header.join(","), exact_header) } else { text }
}
