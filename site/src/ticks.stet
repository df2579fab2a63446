// The checkboxes with which the editor says which of a sheet's columns to convert.
import ./desk
import ./rules/columns { Columns, most_characters }

// `on.toggle` gives the position of a column.
pub view Ticks(columns: Frozen<Columns>, on.toggle: Int) {
  <fieldset class="ticks">
    <legend>"Columns to convert"</legend>
    for column in 0..columns.sheet.headings.size {
      <label>
        <input
          type="checkbox"
          aria-label="Convert {columns.heading(column)}"
          checked={columns.is_ticked(column)}
          disabled={not columns.is_optional(column)}
          on.change={on.toggle(column)}
        />
        {columns.heading(column)}
      </label>
    }
  </fieldset>
}

pub view SheetTicks() {
  <div class="stack sheet-ticks">
    <p class="muted">
      "Titles, bullets and descriptions are read as prose. Any other heading is read as the label of "
      "what's under it, so “Max Load” rounds down and “Model” stays. A bare number always stays."
    </p>
    for sheet in desk.filled_sheets { <OneSheet sheet={sheet}/> }
    if desk.filled_sheets.is_empty() { <p>"Paste a sheet, and its columns are listed here."</p> }
  </div>
}

view OneSheet(sheet: Int) {
  var notice = ""
  live columns = desk.sheets[sheet]

  fn toggle(column: Int) {
    changed = @columns.toggled(column)
    @notice = if desk.has_too_long(changed) {
      "“{changed.heading(column)}” can't be ticked, since one of its cells has over {most_characters.with_commas()} characters."
    } else {
      ""
    }

    if @notice.is_empty() { desk.set_ticked(sheet, column, changed.is_ticked(column)) }
  }

  <section class="stack">
    <h2>"A sheet of {desk.products.count(it => it.sheet == sheet).with_noun("row")}"</h2>
    <Ticks columns={@columns} on.toggle={toggle(value)}/>
    if not @notice.is_empty() { <p class="alert danger" role="alert">{@notice}</p> }
  </section>
}
