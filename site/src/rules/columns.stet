// What a sheet's headings say about its columns, and which of them are converted.
import csv
import json { Json }
import unicode
import ./amounts { find_amounts }
import ./labels { Label, spaced }
import ./scans { Place }
import ./tokens { tokenize }

pub table Separator | sign: csv.Separator {
  comma             | ','
  semicolon         | ';'
}

// The headings are just as they were pasted. `ticked` has the positions of columns.
pub data Sheet { headings: List<Text>, separator: Separator = :comma, ticked: List<Int> = [] }

pub Sheet is Json

// Descriptions that came with no header go under this one.
pub const plain_sheet = Sheet { headings: ["Reference", "Category", "Description"] }

// A sheet that's new has its prose ticked.
pub fn Sheet.of(headings: [Text], separator: Separator = :comma) -> Sheet {
  ticked = List.filled_by(headings.size, at => at).filter(at => is_prose(headings[at]))
  Sheet { headings, separator, ticked }
}

pub fn Sheet.set_ticked(edit self, column: Int, is_ticked: Bool) {
  @ticked.retain(other => other != column)
  if is_ticked { @ticked.push(column) }
}

// The positions of the columns that the page knows by name.
pub data Layout { reference: Int?, category: Int?, description: Int }

pub fn Layout.count_columns(self) -> Int {
  1 + [@reference, @category].count(column => column is not none)
}

// This is none unless the cells are a header.
pub fn named_layout(cells: [Text]) -> Layout? {
  names = cells.map(cell => Text(name_of(cell).trim_prefix("product ")))
  category = column_named(names, ["category", "department", "type"])
  reference = column_named(names, ["reference", "sku", "id", "handle", "ref", "name", "title"])

  // Alone, "Body" or "Text" may just be a category, and "No description" a product's.
  is_alone = category is none and reference is none
  if column_named(names, ["description", "desc", "body", "body (html)", "text"])
      is some(description) {
    is_doubtful = is_alone and names.size > 1 and names[description] is "body" | "text"
    if not is_doubtful { return Layout { reference, category, description } }
  }

  description = try cells.find_where(cell => names_description(cell))
  if is_alone and reads_like_product(cells, description) { return none }
  Layout { reference, category, description }
}

fn names_description(heading: Str) -> Bool {
  words = words_in(heading)
  words.size <= 3 and words.has("description")
}

// Any sign but an apostrophe parts two words, and a number is one too.
fn words_in(heading: Str) -> List<Text> {
  var text = "", previous = ' '
  for char in spaced(heading).chars {
    if char is '\'' | '’' { continue }
    if char.is_digit() != previous.is_digit() { text.push(' ') }
    text.push_char(if char.is_digit() or unicode.is_letter(char) { char } else { ' ' })
    previous = char
  }

  text.lower_ascii().words().list().map(word => Text(word))
}

fn reads_like_product(cells: [Text], description: Int) -> Bool {
  words_in(cells[description]).any(word => word is "see" | "read" | "check" | "no")
    or cells.any(cell => has_amount(cell))
}

fn has_amount(cell: Str) -> Bool {
  tokens = tokenize(cell)
  find_amounts(cell, tokens, []).any(it => it.number is not none and it.suffix != :bare)
}

fn column_named(names: [Text], choices: [Str]) -> Int? {
  choices.filter_map(choice => names.find_where(name => name == choice)).first()
}

fn name_of(heading: Str) -> Text { heading.replace("_", " ").trim().lower_ascii() }

fn is_title(heading: Str) -> Bool {
  name_of(heading).words().list() is ["title" | "name"] | ["product" | "item", "title" | "name"]
}

fn is_prose(heading: Str) -> Bool {
  is_title(heading) or ["description", "bullet", "feature"].any(it => name_of(heading).contains(it))
}

// The work on one sentence grows faster than its length, so a whole catalog that's pasted as one
// cell by mistake would stall the page.
pub const most_characters = 20_000

// How each row of a sheet is read. It's worked out once, and shared by them all.
pub data Columns {
  sheet: Sheet,
  layout: Layout,
  title: Int?,
  // There's one for each column, which is none unless that's ticked.
  places: List<Place?>,
  // It has only a description, and maybe a category and an unticked reference.
  is_simple: Bool,
}

pub fn Columns.new(sheet: Sheet) -> Columns {
  claim result.sheet == sheet and result.is_ticked(result.layout.description)
  claim every at in 0..sheet.headings.size {
    at == result.layout.description
      or result.is_ticked(at)
        == (sheet.ticked.has(at)
          and result.layout.category != at
          and (result.layout.reference != at or is_title(sheet.headings[at])))
  }

  headings = sheet.headings[..]
  layout = named_layout(headings) else panic("a sheet has a description column")
  places = List.filled_by(headings.size, at => {
    is_ticked =
      at == layout.description or sheet.ticked.has(at) and is_optional(headings, layout, at)
    if is_ticked { some(place_under(headings[at], at == layout.description)) } else { none }
  })

  Columns {
    sheet,
    layout,
    title: headings.find_where(heading => is_title(heading)),
    is_simple: headings.size == layout.count_columns() and places.count(it => it is not none) == 1,
    places,
  }
}

fn is_optional(headings: [Text], layout: Layout, column: Int) -> Bool {
  column != layout.description
    and layout.category != column
    and (layout.reference != column or is_title(headings[column]))
}

// Whether the editor may tick this column and untick it.
pub fn Columns.is_optional(self, column: Int) -> Bool {
  is_optional(@sheet.headings, @layout, column)
}

pub fn Columns.is_ticked(self, column: Int) -> Bool { @places.get(column) is some(some(_)) }

// The positions of the ticked columns, in order.
pub fn Columns.ticked(self) -> List<Int> {
  List.filled_by(@places.size, at => at).filter(at => @is_ticked(at))
}

pub fn Columns.toggled(self, column: Int) -> Columns {
  var sheet = @sheet
  sheet.set_ticked(column, not @is_ticked(column))
  Columns(sheet)
}

// What the page calls a column.
pub fn Columns.heading(self, column: Int) -> Text {
  if @sheet.headings[column].is_blank() { "Column {column + 1}" } else { @sheet.headings[column] }
}

// The first ticked cell of a row that has too many characters.
pub fn Columns.find_too_long(self, cells: [Text]) -> Int? {
  @ticked().first_where(at => cells[at].char_count() > most_characters)
}

// Whether it's the sheet that descriptions with no header go under.
pub fn Columns.is_plain(self) -> Bool { @sheet.headings == plain_sheet.headings }

fn place_under(heading: Str, is_description: Bool) -> Place {
  label = Label.of(heading)
  if not is_description and not is_prose(heading) {
    return Place { label, heading: name_of(heading) }
  }

  // Prose has no label, but a load under "Feature: Max Load" still mustn't round up.
  if label.is_telling() { Place { label } } else { Place {} }
}
