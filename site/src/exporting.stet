// The dialog from which the rewritten descriptions are copied or downloaded.
import browser
import icons { Icon }
import widgets/dialog
import ./desk
import ./rules/catalog { Product }
import ./rules/exports { count_second_changes, finish }
import ./rules/sheets { Finished, write_csv, write_for_clipboard, write_for_upload }

// Reviews that are catching up with another tab's change mustn't be exported.
pub view ExportDialog(on.close, on.review) {
  var chosen = -1
  live sheet = if desk.filled_sheets.has(@chosen) {
    @chosen
  } else {
    desk.filled_sheets.first() else 0
  }

  live products = desk.products.filter(product => product.sheet == @sheet)
  live finished = finish(
    desk.reviews.filter(review => review.product.sheet == @sheet),
    @products,
    desk.sheets[@sheet],
    desk.rules,
  )

  if @finished is some(finished) {
    <Export
      sheet={@sheet}
      products={@products}
      finished={finished}
      on.choose={@chosen = value}
      on.close={on.close()}
      on.review={on.review()}
    />
  }
}

view Export(
  sheet: Int,
  products: List<Product>,
  finished: List<Finished>,
  on.choose: Int,
  on.close,
  on.review,
) {
  var notice = ""
  live columns = desk.sheets[sheet]
  live waiting = finished.count(it => it.open_questions > 0)

  action copy_rows() {
    skip if running

    is_copied = await Clipboard.write(write_for_clipboard(@columns.sheet, finished))
    @notice = if is_copied {
      "Copied. Paste it into a spreadsheet."
    } else {
      "This browser wouldn't copy it. Download it instead."
    }
  }

  fn run_again() {
    changes = count_second_changes(finished, products, @columns, desk.rules) catch _ {
      @notice = "A description has grown too long to be pasted back in."
      return
    }

    @notice =
      "A second run changed {changes.with_commas()} of {finished.size.with_noun("description")}."
  }

  <dialog.Dialog class="export" aria-label="Export" on.close={on.close()}>
    <div class="stack">
      <h2>"Export {finished.size.with_noun("description")}"</h2>
      if desk.filled_sheets.size > 1 {
        <fieldset class="sheets">
          <legend>"Which sheet"</legend>
          for other in desk.filled_sheets {
            <label>
              <input
                type="radio"
                name="sheet"
                checked={other == sheet}
                on.change={
                  @notice = ""
                  on.choose(other)
                }
              />
              <span>{desk.sheets[other].sheet.headings.join(", ")}</span>
            </label>
          }
        </fieldset>
      }
      <p class="muted">
        "You get the whole sheet, with its ticked cells rewritten. The CSV and the copied rows also say how many of each row's questions are still open."
      </p>
      if @waiting > 0 {
        <p class="alert warning">
          <span>
            "Amounts in {@waiting.with_noun("description")} are still held, and will go out as they were written. "
            <button class="link" on.click={on.review()}>"Answer them first"</button>
          </span>
        </p>
      }
      <div class="row">
        <button
          class="primary"
          on.click={Files.download(
            File([write_csv(@columns.sheet, finished)], "metric-descriptions.csv")
          )}
        >
          <Icon name={icons.download}/>"Download CSV"
        </button>
        <button on.click={copy_rows()}><Icon name={icons.clipboard_copy}/>"Copy rows"</button>
        <button on.click={run_again()}><Icon name={icons.repeat}/>"Run it through again"</button>
      </div>
      <div class="row upload">
        <button
          aria-describedby="upload-note"
          on.click={Files.download(
            File([write_for_upload(@columns.sheet, finished)], "metric-descriptions-for-upload.csv")
          )}
        >
          <Icon name={icons.download}/>"Download for upload"
        </button>
        <small id="upload-note" class="muted">
          "This file is for the marketplace, and isn't safe to open in a spreadsheet."
        </small>
      </div>
      <footer class="row">
        <p role="status">{@notice}</p>
        <button class="end" on.click={on.close()}>"Done"</button>
      </footer>
    </div>
  </dialog.Dialog>
}
