// The dialog in which one description is reworded, moved to another category or removed.
import widgets/dialog
import ./adding { ProductPreview }
import ./desk
import ./rules/catalog { Product }
import ./rules/columns { most_characters }

pub view EditDialog(product: Product, on.close) {
  var category = product.cells[1]
  var description = product.cells[2]
  live draft = Product { ..product, cells: [product.cells[0], @category.trim(), @description] }
  live is_valid = not @description.is_blank() and @description.char_count() <= most_characters

  fn save() {
    if not @is_valid { return }
    desk.revise(@draft)
    on.close()
  }

  // A stray click outside mustn't throw away what has been typed.
  <dialog.AlertDialog class="roomy" aria-label="Edit description" on.close={on.close()}>
    <form on.submit={save()}>
      <h2>"Edit description"</h2>
      <label>"Category" <input value={edit @category}/></label>
      <label>"The seller's text" <textarea autofocus value={edit @description}></textarea></label>
      if @is_valid {
        <ProductPreview product={@draft} columns={desk.sheets[product.sheet]}/>
      } else {
        <p class="alert warning">
          "A description needs from 1 to {most_characters.with_commas()} characters."
        </p>
      }
      <footer>
        <button
          type="button"
          class="ghost danger remove"
          on.click={
            desk.remove([product.id])
            on.close()
          }
        >
          "Remove"
        </button>
        <button type="button" on.click={on.close()}>"Cancel"</button>
        <button class="primary" disabled={not @is_valid}>"Save"</button>
      </footer>
    </form>
  </dialog.AlertDialog>
}
