// Reads what an editor pastes, and writes it out again for a spreadsheet or for upload.
import csv
import json { Json }
import extra/data_table/clipboard_text
import ./columns { Layout, Separator, Sheet, named_layout, plain_sheet }
import ./grids { first_cells, is_quoted, quote, read_tabbed }

// A description that came with no header. The reference is the marketplace's own, such as a SKU.
pub data Listing { reference: Text = "", category: Text = "", description: Text }

pub Listing is Json

pub fn Listing.cells(self) -> List<Text> { [@reference, @category, @description] }

// Where plain text is cut into descriptions.
pub type Split = lines | paragraphs

// Each row has a cell for each of the sheet's headings. `usual_category` is for the rows that have
// none, where it can't be put in their cells.
pub data Paste {
  sheet: Sheet = plain_sheet,
  rows: List<List<Text>> = [],
  usual_category: Text = "",
}

// `position` counts the rows under the header from 1.
pub type Problem = broken_csv(line: Int) | extra_cells(position: Int) | needs_header

// This column is the page's own. Where a paste has it, the page wrote the guarding apostrophes too.
const questions_heading = "Open questions"

// Files for upload once had that column. These quotes said that every ' below is the seller's.
const exact_header = `Reference,Category,"Description",Open questions`

pub fn read_sheet(pasted: Str, split: Split, usual_category: Str) -> Paste {
  text = pasted.trim_prefix("\u{feff}")
  (all_rows, separator) =
    table_in(text) else return headerless(read_plain(text, split), usual_category)
  var rows = filled_rows(all_rows)
  first = rows.first() else return Paste {}
  is_guarded = first.has(questions_heading) and text.trim_start().cut('\n').0.trim() != exact_header
  if is_guarded {
    rows = rows.map(row => row.map(cell => csv.unescape_formula(cell)))
  }

  paste = read_table(rows, separator) else return headerless(guess_listings(rows), usual_category)
  Paste { ..paste, usual_category: usual_category.trim() }
}

fn headerless(listings: [Listing], usual_category: Str) -> Paste {
  rows = listings.filter(it => not it.description.is_blank()).map(it => {
    category = if it.category.is_empty() { usual_category.trim() } else { it.category[..] }
    Listing { ..it, category }.cells()
  })

  Paste { rows }
}

// Commas are too common in prose to make a table, unless the first row names the columns. Cells
// that tabs parted are written out with commas.
fn table_in(text: Str) -> (List<List<Text>>, Separator)? {
  body = text.trim_start_chars(ascii_set("\r\n"))
  has_tabs = first_cells(body, '\t').size > 1
  if not has_tabs and separator_of(body) is some(separator) {
    // An inch mark is a bare quote to a CSV reader.
    repaired = csv.repair(text, separator.sign, csv.Leniency { quotes: :allow_bare })
    rows = csv.rows(repaired, separator.sign) catch error { fail Problem.broken_csv(error.line) }

    if find_cut_row(filled_rows(rows)) is some(at) { fail Problem.extra_cells(at) }
    return (rows, separator)
  }

  // A cell in quotes may run over several lines before the first tab.
  is_tabbed = body.cut('\n').0.has('\t') or body.starts_with("\"") and has_tabs
  if is_tabbed { (read_tabbed(text), Separator.comma) } else { none }
}

// The separator that makes a header of the first line. "SKU;Description;Price,EUR" is one with
// either, so a description whose heading has neither comes first, and then the header with more
// columns.
fn separator_of(body: Str) -> Separator? {
  Separator.all
    .filter_map(separator => {
      cells = first_cells(body, separator.sign)
      heading = try description_heading(cells)
      (separator, heading.has(',') or heading.has(';'), cells.size)
    })
    .min_by(((_, is_mixed, size)) => (is_mixed, -size))?.0
}

// This is none unless the cells are a header. A line that says just "Description" may be the top of
// one, unless it's in quotes.
fn description_heading(cells: [Str]) -> Text? {
  all = cells.map(cell => csv.unescape_formula(unquoted(cell.trim())))
  names = without_questions(all, all)
  layout = try named_layout(names)
  is_header = if cells is [only] { is_quoted(only) } else { not is_prose(cells, layout) }
  if is_header { names[layout.description] } else { none }
}

// A last quote by itself is an inch mark.
fn unquoted(cell: Str) -> Str {
  if cell.starts_with("\"") { cell.trim_chars(ascii_set("\"")) } else { cell }
}

// "Add a name, text, or logo" begins with a capital and goes on without, as a header doesn't.
fn is_prose(cells: [Str], layout: Layout) -> Bool {
  cells.size > layout.count_columns()
    and cells[0].get(0) is not some('a'..='z')
    and cells[1..].any(cell => cell.starts_with(" ") and cell.get(1) is some('a'..='z'))
}

// A row that's wider than the header may have had its description cut at a comma.
fn find_cut_row(rows: [List<Text>]) -> Int? {
  names = try rows.first()
  description = named_layout(names)?.description else 0
  rows.find_where(row => row.size > names.size and has_text(row[description + 1..]))
}

fn filled_rows(rows: [List<Text>]) -> List<List<Text>> { rows.filter(row => has_text(row)) }

fn has_text(cells: [Text]) -> Bool { cells.any(cell => not cell.is_blank()) }

// This is none unless the first row is a header. A column that goes past it gets a blank heading.
fn read_table(all_rows: [List<Text>], separator: Separator) -> Paste? {
  var rows = all_rows.map(row => without_questions(row, all_rows[0]))
  longest = rows.filter_map(row => row.find_last_where(cell => not cell.is_blank())).max()
  width = max(rows[0].size, (longest else 0) + 1)
  for edit row in rows {
    row.truncate(width)
    row.grow_by(width - row.size, "")
  }

  headings = rows.remove(0)
  if named_layout(headings) is none { return none }

  // Nothing in a file of one column would say that it has semicolons.
  Paste {
    sheet: Sheet.of(headings, separator: if width == 1 { :comma } else { separator }),
    rows: filled_rows(rows),
  }
}

fn without_questions(row: [Text], header: [Text]) -> List<Text> {
  var kept = List<Text>()
  for at, cell in row {
    if header.get(at) != questions_heading { kept.push(cell) }
  }

  kept
}

fn guess_listings(rows: [List<Text>]) -> List<Listing> {
  layout = guess_layout(rows.filter(row => row.size > 1))
  rows.map(row => listing_in(row, layout))
}

fn listing_in(row: [Text], layout: Layout) -> Listing {
  if row is [description] { return Listing { description } }
  Listing {
    reference: cell_in(row, layout.reference).trim(),
    category: cell_in(row, layout.category).trim(),
    description: cell_in(row, layout.description),
  }
}

fn cell_in(row: [Text], column: Int?) -> Str {
  at = column else return ""
  if at < row.size { row[at] } else { "" }
}

// With no header, the wordiest column has the descriptions. Of two others, the last has the
// categories. There's no place for a third, so that has to be blank.
fn guess_layout(rows: [List<Text>]) -> Layout {
  columns = List.filled_by(rows.map(row => row.size).max() else 0, column => column)
  description = columns.max_by(column => rows.sum(row => cell_in(row, column).size)) else 0
  var others = columns.filter(column => column != description)
  while others.size > 2 {
    blank = others.find_last_where(column => rows.all(row => cell_in(row, column).is_blank()))
    _ = others.remove(blank else fail Problem.needs_header)
  }

  match others {
    [reference, category, ..] => Layout { reference, category, description }
    [category] => Layout { reference: none, category, description }
    [] => Layout { reference: none, category: none, description }
  }
}

fn read_plain(text: Str, split: Split) -> List<Listing> {
  var parts = List<Text>(), is_open = false
  for line in text.lines() {
    if line.is_blank() {
      is_open = false
    } else if is_open and edit parts.last() is some(part) {
      part.add("\n{line}")
    } else {
      parts.push(line)
      is_open = split == :paragraphs
    }
  }

  // Sellers use bars too, so one only marks off a category if every description has it.
  has_categories = parts.all(part => part.cut('\n').0.has('|'))
  parts.map(part => match part.cut('|') {
    (category, some(rest)) if has_categories => Listing {
      category: category.trim(),
      description: rest.trim_start(),
    }
    else => Listing { description: part }
  })
}

// A row as it's exported, with how many of its amounts are still waiting for an answer.
pub data Finished { cells: List<Text>, open_questions: Int }

fn counted_rows(sheet: Sheet, finished: [Finished]) -> List<List<Text>> {
  var rows = [sheet.headings + [Text(questions_heading)]].list()
  for it in finished { rows.push(it.cells + ["{it.open_questions}"]) }
  rows
}

pub fn write_for_clipboard(sheet: Sheet, finished: [Finished]) -> Text {
  clipboard_text.write(counted_rows(sheet, finished))
}

pub fn write_csv(sheet: Sheet, finished: [Finished]) -> Text {
  rows = counted_rows(sheet, finished)
  write_file(csv.Writer.for_people(sheet.separator.sign), sheet.separator, rows[0], rows[1..])
}

// Just the sheet, without the apostrophes that keep a spreadsheet from running a cell as a formula.
pub fn write_for_upload(sheet: Sheet, finished: [Finished]) -> Text {
  rows = finished.map(it => copy it.cells)
  write_file(csv.Writer.for_programs(sheet.separator.sign), sheet.separator, sheet.headings, rows)
}

fn write_file(
  take writer: csv.Writer,
  separator: Separator,
  headings: [Text],
  rows: [List<Text>],
) -> Text {
  writer.write_row(headings)
  var header = writer.take_text()

  // In quotes, an odd header can't pass for prose, or for one with another separator.
  if headings.size == 1
      or headings.any(
        it => it.starts_with(" ") or it.bytes.find_in(ascii_set(",;\t")) is not none
      ) {
    cells = csv.rows(header, separator.sign) catch _ { panic("the header has just been written") }
    header = "{cells[0].map(cell => quote(cell)).join("{Char(separator.sign)}")}\r\n"
  }

  for row in rows { writer.write_row(row) }

  // Without this mark, Excel would misread the ° and the ².
  "\u{feff}{header}{writer.take_text()}"
}
