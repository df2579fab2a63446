// The dialog in which descriptions are pasted, with a preview of how they're read.
import icons { Icon }
import uploads
import widgets/dialog
import ./desk
import ./prose { Cells }
import ./rules/catalog { Product }
import ./rules/columns { Columns }
import ./rules/departments { department_of }
import ./rules/reviews { Review }
import ./rules/sheets { Problem, Sheet, Split, most_characters, read_sheet }

const previewed = 3

// These outlast the dialog, so that closing it by mistake loses nothing.
var pasted = ""
var category = ""
var split = Split.lines
var notice = ""

type Outcome = read(Sheet) | refused(Problem)

live outcome = try_reading(@pasted, @split, @category)

fn try_reading(text: Str, by: Split, usual_category: Str) -> Outcome {
  sheet = read_sheet(text, by, usual_category) catch problem { return :refused(problem) }
  :read(sheet)
}

fn explain(problem: Problem) -> Text {
  match problem {
    :broken_csv(line) => "The CSV can't be read at line {line}. A quote may be missing."
    :extra_cells(position) => "Row {position} under the header has too many cells. Put quotes round a cell that has a comma."
    :too_long(position) => "Description {position} has over {most_characters.with_commas()} characters. Is it really several?"
  }
}

action open_file(file: File) {
  restart if running

  if await Files.read_text(file) is some(text) {
    (@pasted, @notice) = (text, "")
  } else {
    @notice = "That file isn't UTF-8 text. Save it from your spreadsheet as “CSV UTF-8”."
  }
}

pub view AddDialog(on.close, on.add) {
  live count = if @outcome is :read(sheet) { sheet.listings.size } else { 0 }

  fn add() {
    :read(sheet) = @outcome else return
    if sheet.listings.is_empty() { return }
    desk.add(sheet.listings)
    (@pasted, @notice) = ("", "")
    on.add()
  }

  <dialog.Dialog class="roomy" aria-label="Add descriptions" on.close={on.close()}>
    <form on.submit={add()}>
      <h2>"Add descriptions"</h2>
      <uploads.DropZone
        class="paste-zone"
        on.files={if value.first() is some(file) { open_file(file) }}
      >
        <label>
          "Descriptions"
          <textarea
            autofocus
            rows="6"
            spellcheck="false"
            placeholder="Furniture | Oak bench, 48 in wide. Holds 400 lb."
            value={edit @pasted}
            on.input={@notice = ""}
          ></textarea>
        </label>
        <small class="muted">
          "Paste a category and a description from each row of a spreadsheet, or lines such as “Category | Description”. "
          "A CSV needs a header with a Description column, and may have Category and SKU."
        </small>
      </uploads.DropZone>
      <PasteOptions/>
      if not @notice.is_empty() { <p class="alert danger" role="alert">{@notice}</p> }
      match @outcome {
        :read(sheet) => <SheetPreview sheet={sheet}/>
        :refused(problem) => <p class="alert danger" role="alert">{explain(problem)}</p>
      }
      <footer>
        <button type="button" on.click={on.close()}>"Cancel"</button>
        <button class="primary" disabled={@count == 0}>
          "Add {@count.with_noun("description")}"
        </button>
      </footer>
    </form>
  </dialog.Dialog>
}

view PasteOptions() {
  <div class="row paste-options">
    <label>"Category, if a row has none" <input value={edit @category}/></label>
    <label>
      "Plain text has one description"
      <select value={edit @split}>
        <option value="lines">"on each line"</option>
        <option value="paragraphs">"in each paragraph"</option>
      </select>
    </label>
    <uploads.FileButton
      accept=".csv,.tsv,.txt"
      multiple={false}
      on.files={if value.first() is some(file) { open_file(file) }}
    >
      <Icon name={icons.file_up}/>"Open a file"
    </uploads.FileButton>
  </div>
}

view SheetPreview(sheet: Sheet) {
  if sheet.listings.is_empty() { return }
  if sheet.unused_columns > 0 {
    <p class="alert warning">
      "The export will leave out {sheet.unused_columns.with_noun("other column")}."
    </p>
  }
  for at, listing in sheet.listings[..min(previewed, sheet.listings.size)] key at {
    <ProductPreview product={Product { id: 0, cells: listing.cells() }} columns={desk.sheets[0]}/>
  }
  if sheet.listings.size > previewed {
    <small class="muted">"And {(sheet.listings.size - previewed).with_commas()} more."</small>
  }
}

pub view ProductPreview(product: Product, columns: Frozen<Columns>) {
  live review = Review(product, columns, desk.rules)
  (reference, its_category) = (product.reference(columns), product.category(columns))
  department = department_of(its_category)
  place = if its_category.is_blank() {
    "No category"
  } else if its_category == department.label {
    its_category
  } else if department == :other {
    "{its_category}, which has no trade sizes of its own"
  } else {
    "{its_category}, read as {department.label}"
  }

  <div class="preview">
    <small class="muted">
      if not reference.is_empty() { "{reference} · " } {place}
    </small>
    <Cells review={@review}/>
  </div>
}
