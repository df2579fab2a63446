// The table of descriptions.
import fields
import icons { Icon }
import extra/data_table
import ./desk
import ./prose { Cells }
import ./rules/reviews { Review }

// `original` and `description` have all the ticked cells, to be searched. The cell draws them both
// from the review.
data Row {
  id: Int,
  reference: Text,
  category: Text,
  original: Text,
  description: Text,
  status: Text,
}

Row is fields.Fields

fn row_for(review: Review, position: Int) -> Row {
  (product, ticked) = (review.product, review.columns.ticked())
  names = [product.reference(review.columns), product.name(review.columns)]
  Row {
    id: product.id,
    reference: names.first_where(name => not name.is_empty()) else "No. {position + 1}",
    category: review.category(),
    original: ticked.map(column => product.cells[column][..]).join("\n"),
    description: ticked.map(column => review.cells[column].text[..]).join("\n"),
    status: status_of(review),
  }
}

fn status_of(review: Review) -> Str {
  if review.count(:held) > 0 { return "Waiting" }
  is_unchanged =
    review.cells.size.all_below(at => review.cells[at].text == review.product.cells[at])
  if is_unchanged { "Unchanged" } else { "Ready" }
}

pub view Listings() {
  live rows = List.filled_by(desk.reviews.size, at => row_for(desk.reviews[at], at))
  live columns = [
    data_table.column("reference", "Product", cell_class: "product-cell"),
    data_table.column("category", "Category", filter: true, hidden: true),
    data_table.column("description", "Description", sortable: false, also_shows: [
      "original", "category",
    ]),
    data_table.column(
      "status",
      "Status",
      filter: true,
      cell_class: "status-cell",
      searchable: false,
    ),
  ]
  live table = data_table.table(@rows, row => "{row.id}", @columns)

  <div class="row toolbar">
    <data_table.Search table={@table} label="Search descriptions"/>
    <data_table.Filter table={@table} field="category"/>
    <data_table.Filter table={@table} field="status"/>
    <button class="ghost end" on.click={desk.remove(desk.products.map(product => product.id))}>
      "Remove all"
    </button>
  </div>
  <data_table.Table table={@table} label="Descriptions" class="listings">
    view cell(row, field) {
      review = desk.review_of(row.id) else return
      match field {
        "reference" => <div>
          <strong>{row.reference}</strong><small class="muted">{row.category}</small>
        </div>
        "description" => <div><Cells review={review} is_pickable={true}/></div>
        else => <Status row={row} on.open={desk.open_editor(review.product)}/>
      }
    }
  </data_table.Table>
  <data_table.Footer table={@table}/>
}

view Status(row: Row, on.open) {
  <div class="status-and-edit">
    <span
      class="status"
      class.warning={row.status == "Waiting"}
      class.success={row.status == "Ready"}
    >
      {row.status}
    </span>
    <button
      class="ghost icon small"
      aria-label="Edit {row.reference}"
      data-tip="Edit"
      on.click={on.open()}
    >
      <Icon name={icons.pencil}/>
    </button>
  </div>
}
