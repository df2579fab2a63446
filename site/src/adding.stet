// The dialog in which descriptions are pasted, with a preview of how they're read.
import icons { Icon }
import uploads
import widgets/dialog
import ./desk
import ./prose { Cells }
import ./rules/catalog { Product }
import ./rules/columns { Columns, Sheet, most_characters, plain_sheet }
import ./rules/departments { department_of }
import ./rules/reviews { Review }
import ./rules/sheets { Paste, Problem, Split, read_sheet }
import ./ticks { Ticks }

const previewed = 3

// These outlast the dialog, so that closing it by mistake loses nothing.
var pasted = ""
var category = ""
var split = Split.lines
var notice = ""

// The pasted sheet, once the editor has changed its ticks.
var ticked: Sheet? = none

type Outcome = read(Paste) | refused(Problem)

live outcome = try_reading(@pasted, @split, @category)

fn try_reading(text: Str, by: Split, usual_category: Str) -> Outcome {
  paste = read_sheet(text, by, usual_category) catch problem { return :refused(problem) }
  :read(paste)
}

fn explain(problem: Problem) -> Text {
  match problem {
    :broken_csv(line) => "The CSV can't be read at line {line}. A quote may be missing."
    :extra_cells(position) => "Row {position} under the header has too many cells. Put quotes round a cell that has a comma."
    :needs_header =>
      "This paste has more than three columns, so it needs a header with a Description column."
  }
}

fn explain_too_long(paste: Paste, columns: Columns) -> Text? {
  limit = "over {most_characters.with_commas()} characters"
  for at, cells in paste.rows {
    column = columns.find_too_long(cells) else continue
    if columns.is_plain() {
      return "Description {at + 1} has {limit}. Is it really several?"
    }

    return "Row {at + 1} has {limit} under “{columns.heading(column)}”."
  }

  if desk.has_too_long(columns) {
    "A row that's already in this sheet has {limit} in a ticked cell."
  } else {
    none
  }
}

action open_file(file: File) {
  restart if running

  if await Files.read_text(file) is some(text) {
    (@pasted, @notice) = (text, "")
  } else {
    @notice = "That file isn't UTF-8 text. Save it from your spreadsheet as “CSV UTF-8”."
  }
}

pub view AddDialog(on.close, on.add) {
  live pasted_sheet = if @outcome is :read(paste) { paste.sheet } else { plain_sheet }
  live columns = Frozen.of(
    Columns(
      if @ticked is some(sheet) and sheet.headings == @pasted_sheet.headings {
        Sheet { ..@pasted_sheet, ticked: sheet.ticked }
      } else {
        desk.sheet_for(@pasted_sheet)
      }
    )
  )
  live too_long = if @outcome is :read(paste) { explain_too_long(paste, @columns) } else { none }
  live count = if @outcome is :read(paste) and @too_long is none { paste.rows.size } else { 0 }

  fn add() {
    :read(paste) = @outcome else return
    if @count == 0 { return }
    desk.add(Paste { ..paste, sheet: @columns.sheet })
    (@pasted, @notice, @ticked) = ("", "", none)
    on.add()
  }

  <dialog.Dialog class="roomy" aria-label="Add descriptions" on.close={on.close()}>
    <form on.submit={add()}>
      <h2>"Add descriptions"</h2>
      <uploads.DropZone
        class="paste-zone"
        on.files={if value.first() is some(file) { open_file(file) }}
      >
        <label>
          "Descriptions"
          <textarea
            autofocus
            rows="6"
            spellcheck="false"
            placeholder="Furniture | Oak bench, 48 in wide. Holds 400 lb."
            value={edit @pasted}
            on.input={@notice = ""}
          ></textarea>
        </label>
        <small class="muted">
          "Paste a whole sheet or a CSV, with a header that has a Description column, and every column is kept. "
          "With no header, paste a category and a description from each row, or lines such as “Category | Description”."
        </small>
      </uploads.DropZone>
      <PasteOptions/>
      if not @notice.is_empty() { <p class="alert danger" role="alert">{@notice}</p> }
      if not @columns.is_plain() {
        <Ticks columns={@columns} on.toggle={@ticked = @columns.toggled(value).sheet}/>
      }
      match @outcome {
        :read(paste) => if @too_long is some(words) {
          <p class="alert danger" role="alert">{words}</p>
        } else {
          <SheetPreview paste={paste} columns={@columns}/>
        }
        :refused(problem) => <p class="alert danger" role="alert">{explain(problem)}</p>
      }
      <footer>
        <button type="button" on.click={on.close()}>"Cancel"</button>
        <button class="primary" disabled={@count == 0}>
          "Add {@count.with_noun("description")}"
        </button>
      </footer>
    </form>
  </dialog.Dialog>
}

view PasteOptions() {
  <div class="row paste-options">
    <label>"Category, if a row has none" <input value={edit @category}/></label>
    <label>
      "Plain text has one description"
      <select value={edit @split}>
        <option value="lines">"on each line"</option>
        <option value="paragraphs">"in each paragraph"</option>
      </select>
    </label>
    <uploads.FileButton
      accept=".csv,.tsv,.txt"
      multiple={false}
      on.files={if value.first() is some(file) { open_file(file) }}
    >
      <Icon name={icons.file_up}/>"Open a file"
    </uploads.FileButton>
  </div>
}

view SheetPreview(paste: Paste, columns: Frozen<Columns>) {
  for at, cells in paste.rows[..min(previewed, paste.rows.size)] key at {
    <ProductPreview
      product={Product { id: 0, cells, usual_category: paste.usual_category }}
      columns={columns}
    />
  }
  if paste.rows.size > previewed {
    <small class="muted">"And {(paste.rows.size - previewed).with_commas()} more."</small>
  }
}

pub view ProductPreview(product: Product, columns: Frozen<Columns>) {
  live review = Review(product, columns, desk.rules)
  (reference, its_category) = (product.reference(columns), product.category(columns))
  department = department_of(its_category)
  place = if its_category.is_blank() {
    "No category"
  } else if its_category == department.label {
    its_category
  } else if department == :other {
    "{its_category}, which has no trade sizes of its own"
  } else {
    "{its_category}, read as {department.label}"
  }

  <div class="preview">
    <small class="muted">
      if not reference.is_empty() { "{reference} · " } {place}
    </small>
    <Cells review={@review}/>
  </div>
}
