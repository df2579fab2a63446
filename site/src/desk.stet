// The page's state: what's saved, and the reviews that are worked out from it.
import storage
import widgets/toasts
import ./rules/catalog { Catalog, Product, Settings }
import ./rules/columns { Columns, Sheet }
import ./rules/figures { Precision }
import ./rules/marks { Mark }
import ./rules/reviews { Review, tone_of }
import ./rules/rewriting { Carry, file_choice }
import ./rules/sheets { Paste }
import ./rules/styles { Style }
import ./rules/trades { Trade }
import ./rules/verdicts { Choice }

// The page is drawn again after this many cells have been rewritten, so that it stays alive during
// a long run.
const batch_size = 250

live saved_catalog = storage.slot("catalog", Catalog.of_samples())
live saved_settings = storage.slot("settings", Settings {})

pub live products = @saved_catalog.value.products
pub live sheets = @saved_catalog.value.sheets.map(sheet => Frozen.of(Columns(sheet)))
pub live settings = @saved_settings.value
pub live rules = @settings.rules()

pub var reviews = List<Frozen<Review>>()

// While the reviews are catching up with a change, this is how many of them have.
pub var progress: Int? = 0

task keep_reviews_current {
  restart on @products, @sheets, @rules

  (wanted, current_sheets, current_rules) = (copy @products, copy @sheets, copy @rules)
  earlier = Map.of(@reviews, review => (review.product.id, review))
  var fresh = List<Frozen<Review>>(), carries = List<Carry>(), redone = 0
  for product in wanted {
    columns = current_sheets[product.sheet]
    if earlier.get(product.id) is some(review)
        and review.is_current(product, columns, current_rules) {
      fresh.push(review)
      continue
    }

    made = Review(product, columns, current_rules)
    carries += made.missing_carries(current_rules)
    fresh.push(Frozen.of(made))
    redone += columns.ticked().size
    if redone >= batch_size {
      (@progress, redone) = (fresh.size, 0)
      await sleep(1ms)
    }
  }

  @reviews = fresh
  @progress = none

  // This changes the rules, so the reviews that needed them are made again.
  if not carries.is_empty() { @saved_settings.change(it => it.add_carries(carries)) }
}

// Products are in the order of their ids, and so are their reviews.
pub fn review_of(id: Int) -> Frozen<Review>? {
  review = try @reviews.get(@reviews.partition_point(it => it.product.id < id))
  if review.product.id == id { review } else { none }
}

// The positions of the sheets that have products, in the order in which those were added.
pub live filled_sheets = list_filled(@products)

fn list_filled(all: [Product]) -> List<Int> {
  var seen = Set<Int>(), sheets_in_use = List<Int>()
  for product in all {
    if seen.add(product.sheet) { sheets_in_use.push(product.sheet) }
  }

  sheets_in_use
}

pub fn sheet_for(pasted: Sheet) -> Sheet { @saved_catalog.value.sheet_for(pasted) }

pub fn has_too_long(columns: Columns) -> Bool { @saved_catalog.value.has_too_long(columns) }

pub fn set_ticked(sheet: Int, column: Int, is_ticked: Bool) {
  @saved_catalog.change(it => it.sheets[sheet].set_ticked(column, is_ticked))
}

pub fn add(paste: Paste) {
  @saved_catalog.change(it => it.add(paste))
  toasts.show("Added {paste.rows.size.with_noun("description")}.", kind: :success)
}

pub fn add_samples() {
  @saved_catalog.change(it => if it.products.is_empty() { it.add_samples() })
}

pub fn revise(product: Product) { @saved_catalog.change(it => it.revise(product)) }

pub action remove(ids: List<Int>) {
  overlap if running

  removed = @saved_catalog.change(it => it.remove(Set.of(ids)))
  if await toasts.show_with_button("Removed {removed.size.with_noun("description")}.", "Undo") {
    @saved_catalog.change(it => it.restore(removed))
  }
}

// This is the product whose dialog is open.
pub var edited: Product? = none

pub fn open_editor(product: Product) { @edited = product }

pub fn close_editor() { @edited = none }

pub fn set_style(style: Style) { @saved_settings.change(it => it.style = style) }

pub fn set_precision(precision: Precision) {
  @saved_settings.change(it => it.precision = precision)
}

pub fn set_metric_only(is_on: Bool) { @saved_settings.change(it => it.is_metric_only = is_on) }

pub fn protect(phrase: Str) {
  @saved_settings.change(it => if not it.phrases.has(phrase) { it.phrases.push(phrase) })
}

pub fn unprotect(phrase: Str) {
  @saved_settings.change(it => it.phrases.retain(other => other != phrase))
}

pub fn set_trade_kept(trade: Trade, is_kept: Bool) {
  @saved_settings.change(it => {
    it.asked_trades.retain(other => other != trade)
    if not is_kept { it.asked_trades.push(trade) }
  })
}

pub fn choose(keys: [Text], choice: Choice) {
  @saved_settings.change(it => {
    for key in keys { file_choice(edit it.answers, key, choice) }
  })
}

pub fn forget(keys: [Text]) { @saved_settings.change(it => it.forget(keys)) }

pub action choose_all(keys: List<Text>, choice: Choice) {
  overlap if running

  earlier = keys.map(key => (key, @rules.answer_for(key)))
  choose(keys, choice)
  if await toasts.show_with_button("Answered {keys.size.with_noun("question")}.", "Undo") {
    @saved_settings.change(it => {
      for (key, answer) in earlier {
        if edit it.answers.get(key) is some(latest) { latest = latest.without(choice, answer) }
      }
    })
  }
}

// A mark, by its product, its column and its position in that cell.
pub data Spot { id: Int, column: Int, index: Int }

pub var picked: Spot? = none

// Until a mark is picked, the panel shows the first limit, or else the first mark of any kind.
pub live inspected = if @picked is some(spot)
    and review_of(spot.id) is some(review)
    and review.mark(spot.column, spot.index) is not none {
  spot
} else {
  first_spot(mark => tone_of(mark) == :limit) else first_spot(_ => true)
}

fn first_spot(is_wanted: fn(Mark) -> Bool) -> Spot? {
  for review in @reviews {
    for column, cell in review.cells {
      if cell.marks.find_where(is_wanted) is some(index) {
        return Spot { id: review.product.id, column, index }
      }
    }
  }

  none
}

pub fn pick(spot: Spot?) { @picked = spot }
