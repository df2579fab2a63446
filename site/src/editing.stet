// The dialog in which one product's ticked cells are reworded, or it's moved to another category or
// removed.
import widgets/dialog
import ./adding { ProductPreview }
import ./desk
import ./rules/catalog { Product }
import ./rules/columns { Columns, most_characters }

fn problem_with(draft: Product, original: Product, columns: Columns) -> Text? {
  (limit, description) = (most_characters.with_commas(), columns.layout.description)
  is_emptied = draft.cells[description].is_blank() and not original.cells[description].is_blank()
  too_long = columns.find_too_long(draft.cells)
  if columns.is_plain() and (is_emptied or too_long is not none) {
    return "A description needs from 1 to {limit} characters."
  }

  if too_long is some(column) {
    return "“{columns.heading(column)}” has over {limit} characters."
  }

  // It would be left out if the export were pasted back in.
  if draft.cells.all(cell => cell.is_blank()) { "A row can't be wholly blank." } else { none }
}

pub view EditDialog(product: Product, on.close) {
  var draft = product
  live columns = desk.sheets[product.sheet]
  live problem = problem_with(@draft, product, @columns)
  live is_valid = @problem is none

  fn save() {
    if not @is_valid { return }
    desk.revise(@draft)
    on.close()
  }

  // A stray click outside mustn't throw away what has been typed.
  <dialog.AlertDialog class="roomy" aria-label="Edit description" on.close={on.close()}>
    <form on.submit={save()}>
      <h2>"Edit description"</h2>
      <label>
        "Category"
        if @columns.layout.category is some(column) {
          <input placeholder={product.usual_category} value={edit @draft.cells[column]}/>
        } else {
          <input value={edit @draft.usual_category}/>
        }
      </label>
      for at, column in @columns.ticked() key column {
        <label class.short={column != @columns.layout.description}>
          if @columns.is_plain() { "The seller's text" } else { {@columns.heading(column)} }
          <textarea autofocus={at == 0} value={edit @draft.cells[column]}></textarea>
        </label>
      }
      if @problem is some(words) {
        <p class="alert warning">{words}</p>
      } else {
        <ProductPreview product={@draft} columns={@columns}/>
      }
      <footer>
        <button
          type="button"
          class="ghost danger remove"
          on.click={
            desk.remove([product.id])
            on.close()
          }
        >
          "Remove"
        </button>
        <button type="button" on.click={on.close()}>"Cancel"</button>
        <button class="primary" disabled={not @is_valid}>"Save"</button>
      </footer>
    </form>
  </dialog.AlertDialog>
}
