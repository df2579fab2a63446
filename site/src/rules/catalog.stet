// What's saved: the sheets as they were pasted, and the editor's choices.
import json { Json }
import ./codes { Phrase }
import ./columns { Columns, Sheet, plain_sheet }
import ./figures { Precision }
import ./findings { Protections }
import ./marks { Format }
import ./rewriting { Carry, Rules, file_choice }
import ./rows { Row }
import ./samples { samples }
import ./sheets { Listing, Paste }
import ./styles { Style }
import ./trades { Trade }
import ./verdicts { Answer }

// One row of the sheet that's in the position `sheet`, with a cell for each of its headings.
pub data Product {
  key id: Int,
  sheet: Int = 0,
  cells: List<Text>,
  // This stands in if the row has no category, and is no part of an export.
  usual_category: Text = "",
  is_sample: Bool = false,
}

pub Product is Json {
  version = 2
  fn upgrade(take old: ProductV1) -> Product {
    Product { id: old.id, cells: old.listing.cells(), is_sample: old.is_sample }
  }
}

// Browsers hold products from before there were sheets.
data ProductV1 { key id: Int, listing: Listing, is_sample: Bool = false }

pub ProductV1 is Json

pub fn Product.category(self, columns: Columns) -> Str {
  own = @cell_in(columns.layout.category)
  if own.is_empty() { @usual_category.trim() } else { own }
}

pub fn Product.reference(self, columns: Columns) -> Str { @cell_in(columns.layout.reference) }

fn Product.title(self, columns: Columns) -> Str { @cell_in(columns.title) }

// Its title, or else its reference.
pub fn Product.name(self, columns: Columns) -> Str {
  if @title(columns).is_empty() { @reference(columns) } else { @title(columns) }
}

fn Product.cell_in(self, column: Int?) -> Str { @cells[column else return ""].trim() }

pub fn Product.row(self, columns: Columns) -> Row {
  Row { cells: @cells, category: @category(columns) }
}

// An id is never used twice, and products are in the order of their ids. A sheet keeps its position
// when its products are removed, so that they can be put back.
pub data Catalog {
  sheets: List<Sheet> = [plain_sheet],
  products: List<Product> = [],
  next_id: Int = 1,
}

pub Catalog is Json { is_saved = true }

pub fn Catalog.of_samples() -> Catalog {
  var catalog = Catalog {}
  catalog.add_samples()
  catalog
}

pub fn Catalog.add_samples(edit self) {
  for listing in samples {
    @push(Product { id: 0, cells: listing.cells(), is_sample: true })
  }
}

// The sheet that a paste would go into, as it stands. Pastes with the same header make one sheet,
// which keeps its separator and its ticks for as long as it has products.
pub fn Catalog.sheet_for(self, pasted: Sheet) -> Sheet {
  at = @position_of(pasted) else return pasted
  if @products.any(it => it.sheet == at and not it.is_sample) { @sheets[at] } else { pasted }
}

// Whether a sheet that's already here would have a cell that's too long under these ticks.
pub fn Catalog.has_too_long(self, columns: Columns) -> Bool {
  at = @position_of(columns.sheet) else return false
  @products.any(it => it.sheet == at and columns.find_too_long(it.cells) is not none)
}

fn Catalog.position_of(self, sheet: Sheet) -> Int? {
  @sheets.find_where(it => it.headings == sheet.headings)
}

// The samples make way for the editor's own rows. The sheet takes the paste's ticks.
pub fn Catalog.add(edit self, paste: Paste) {
  // Every row goes after the editor's own products, in order and under its own header.
  spec own = (old @products).filter(product => not product.is_sample)
  claim @products.size == own.size + paste.rows.size and @products[..own.size] == own
  claim every at, cells in paste.rows {
    product = @products[own.size + at]
    product.cells == cells and @sheets.get(product.sheet)?.headings == paste.sheet.headings
  }

  claim every at, sheet in old @sheets { @sheets.get(at)?.headings == sheet.headings }

  @products.retain(product => not product.is_sample)
  joined = Sheet { ..@sheet_for(paste.sheet), ticked: paste.sheet.ticked }
  sheet = @position_of(joined) else @sheets.size
  if sheet == @sheets.size { @sheets.push(joined) } else { @sheets[sheet] = joined }
  for cells in paste.rows {
    @push(Product { id: 0, sheet, cells, usual_category: paste.usual_category })
  }
}

fn Catalog.push(edit self, take product: Product) {
  product.id = @next_id
  @products.push(product)
  @next_id += 1
}

// A sample that's been reworded is the editor's own, and no longer makes way.
pub fn Catalog.revise(edit self, revised: Product) {
  at = @products.find_where(product => product.id == revised.id) else return
  if not @fits(revised) { return }
  if @products[at] != revised { @products[at] = Product { ..revised, is_sample: false } }
}

// A sheet that was too large to save is gone once another tab saves, and its rows fit no other.
fn Catalog.fits(self, product: Product) -> Bool {
  @sheets.get(product.sheet)?.headings.size == product.cells.size
}

// Returns the products that were removed.
pub fn Catalog.remove(edit self, ids: Set<Int>) -> List<Product> {
  removed = @products.filter(product => ids.has(product.id))
  @products.retain(product => not ids.has(product.id))
  removed
}

// Puts removed products back in their places, and keeps whatever has been added since.
pub fn Catalog.restore(edit self, removed: [Product]) {
  @products.extend(removed.filter(product => @fits(product)))
  @products.sort_by(product => product.id)
}

pub data Settings {
  style: Style = :english,
  precision: Precision = :natural,
  is_metric_only: Bool = false,
  phrases: List<Text> = [],
  asked_trades: List<Trade> = [],
  answers: Map<Text, Answer> = Map(),
  // These only count with "Metric only" on. A later one may carry on from an earlier.
  carries: List<Carry> = [],
}

pub Settings is Json

pub fn Settings.rules(self) -> Rules {
  // With the box off, nothing that was saved for it has any say.
  claim result.format.is_metric_only == @is_metric_only
  claim @is_metric_only or result.answers == @answers

  var answers = copy @answers
  for carry in @carries {
    if @is_metric_only and answers.get(carry.original)?.keeps == true {
      file_choice(edit answers, carry.shortened, :keep)
    }
  }

  Rules {
    format: Format { style: @style, precision: @precision, is_metric_only: @is_metric_only },
    protections: Protections {
      phrases: @phrases.map(phrase => Phrase(phrase)),
      asked_trades: @asked_trades,
    },
    answers,
  }
}

pub fn Settings.add_carries(edit self, carries: [Carry]) {
  for carry in carries {
    if not @carries.has(carry) { @carries.push(carry) }
  }
}

// An answer that was carried is forgotten where it was given.
pub fn Settings.forget(edit self, keys: [Text]) {
  var forgotten = Set.of(keys)
  for carry in reverse @carries {
    if @is_metric_only and forgotten.has(carry.shortened) { _ = forgotten.add(carry.original) }
  }

  for key in forgotten { _ = @answers.swap_remove(key) }
  @carries.retain(carry => not forgotten.has(carry.original))
}
