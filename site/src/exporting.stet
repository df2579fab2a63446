// The dialog from which the rewritten descriptions are copied or downloaded.
import browser
import icons { Icon }
import widgets/dialog
import ./desk
import ./rules/exports { count_second_changes, finish }
import ./rules/sheets { Finished, write_csv, write_for_clipboard, write_for_upload }

// Reviews that are catching up with another tab's change mustn't be exported.
pub view ExportDialog(on.close, on.review) {
  live finished = finish(desk.reviews, desk.products, desk.sheets, desk.rules)

  if @finished is some(finished) {
    <Export finished={finished} on.close={on.close()} on.review={on.review()}/>
  }
}

view Export(finished: List<Finished>, on.close, on.review) {
  var notice = ""
  live waiting = finished.count(it => it.open_questions > 0)

  action copy_rows() {
    skip if running

    is_copied = await Clipboard.write(write_for_clipboard(finished))
    @notice = if is_copied {
      "Copied. Paste it into a spreadsheet."
    } else {
      "This browser wouldn't copy it. Download it instead."
    }
  }

  fn run_again() {
    changes = count_second_changes(finished, desk.rules) catch _ {
      @notice = "A description has grown too long to be pasted back in."
      return
    }

    @notice =
      "A second run changed {changes.with_commas()} of {finished.size.with_noun("description")}."
  }

  <dialog.Dialog class="export" aria-label="Export" on.close={on.close()}>
    <div class="stack">
      <h2>"Export {finished.size.with_noun("description")}"</h2>
      <p class="muted">
        "Each row has its reference, its category, the rewritten text and how many questions are still open."
      </p>
      if @waiting > 0 {
        <p class="alert warning">
          <span>
            "Amounts in {@waiting.with_noun("description")} are still held, and will go out as they were written. "
            <button class="link" on.click={on.review()}>"Answer them first"</button>
          </span>
        </p>
      }
      <div class="row">
        <button
          class="primary"
          on.click={Files.download(File([write_csv(finished)], "metric-descriptions.csv"))}
        >
          <Icon name={icons.download}/>"Download CSV"
        </button>
        <button on.click={copy_rows()}><Icon name={icons.clipboard_copy}/>"Copy rows"</button>
        <button on.click={run_again()}><Icon name={icons.repeat}/>"Run it through again"</button>
      </div>
      <div class="row upload">
        <button
          aria-describedby="upload-note"
          on.click={Files.download(
            File([write_for_upload(finished)], "metric-descriptions-for-upload.csv")
          )}
        >
          <Icon name={icons.download}/>"Download for upload"
        </button>
        <small id="upload-note" class="muted">
          "This file is for the marketplace, and isn't safe to open in a spreadsheet."
        </small>
      </div>
      <footer class="row">
        <p role="status">{@notice}</p>
        <button class="end" on.click={on.close()}>"Done"</button>
      </footer>
    </div>
  </dialog.Dialog>
}
