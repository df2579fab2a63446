// The table of descriptions.
import fields
import icons { Icon }
import extra/data_table
import ./desk
import ./prose { PickableProse }
import ./rules/reviews { Review }

// `original` and `description` are here to be searched. The cell draws them both from the review.
data Row {
  id: Int,
  reference: Text,
  category: Text,
  original: Text,
  description: Text,
  status: Text,
}

Row is fields.Fields

fn row_for(review: Review, position: Int) -> Row {
  listing = review.product.listing
  Row {
    id: review.product.id,
    reference: if listing.reference.is_empty() { "No. {position + 1}" } else { listing.reference },
    category: listing.category,
    original: listing.description,
    description: review.text,
    status: status_of(review),
  }
}

fn status_of(review: Review) -> Str {
  if review.count(:held) > 0 { return "Waiting" }
  if review.text == review.product.listing.description { "Unchanged" } else { "Ready" }
}

pub view Listings() {
  live rows = List.filled_by(desk.reviews.size, at => row_for(desk.reviews[at], at))
  live columns = [
    data_table.column("reference", "Product", cell_class: "product-cell"),
    data_table.column("category", "Category", filter: true, hidden: true),
    data_table.column("description", "Description", sortable: false, also_shows: [
      "original", "category",
    ]),
    data_table.column(
      "status",
      "Status",
      filter: true,
      cell_class: "status-cell",
      searchable: false,
    ),
  ]
  live table = data_table.table(@rows, row => "{row.id}", @columns)

  <div class="row toolbar">
    <data_table.Search table={@table} label="Search descriptions"/>
    <data_table.Filter table={@table} field="category"/>
    <data_table.Filter table={@table} field="status"/>
    <button class="ghost end" on.click={desk.remove(desk.products.map(product => product.id))}>
      "Remove all"
    </button>
  </div>
  <data_table.Table table={@table} label="Descriptions" class="listings">
    view cell(row, field) {
      review = desk.review_of(row.id) else return
      match field {
        "reference" => <div>
          <strong>{row.reference}</strong><small class="muted">{row.category}</small>
        </div>
        "description" => <PickableProse review={review}/>
        else => <Status row={row} on.open={desk.open_editor(review.product)}/>
      }
    }
  </data_table.Table>
  <data_table.Footer table={@table}/>
}

view Status(row: Row, on.open) {
  <div class="status-and-edit">
    <span
      class="status"
      class.warning={row.status == "Waiting"}
      class.success={row.status == "Ready"}
    >
      {row.status}
    </span>
    <button
      class="ghost icon small"
      aria-label="Edit {row.reference}"
      data-tip="Edit"
      on.click={on.open()}
    >
      <Icon name={icons.pencil}/>
    </button>
  </div>
}
