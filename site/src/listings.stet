// The table of descriptions.
import fields
import extra/data_table
import ./desk
import ./prose { PickableProse }
import ./rules/reviews { Review }

// `original` and `description` are here to be searched. The cell draws them both from the review.
data Row {
  id: Int,
  reference: Text,
  category: Text,
  original: Text,
  description: Text,
  status: Text,
}

Row is fields.Fields

fn row_for(review: Review) -> Row {
  listing = review.product.listing
  Row {
    id: review.product.id,
    reference: listing.reference,
    category: listing.category,
    original: listing.description,
    description: review.text,
    status: status_of(review),
  }
}

fn status_of(review: Review) -> Str {
  if review.count(:held) > 0 { return "Waiting" }
  if review.text == review.product.listing.description { "Unchanged" } else { "Ready" }
}

pub view Listings() {
  live rows = desk.reviews.map(review => row_for(review))
  live columns = [
    data_table.column("reference", "Product", cell_class: "product-cell"),
    data_table.column("category", "Category", filter: true, hidden: true),
    data_table.column("description", "Description", sortable: false, also_shows: [
      "original", "category",
    ]),
    data_table.column(
      "status",
      "Status",
      filter: true,
      cell_class: "status-cell",
      searchable: false,
    ),
  ]
  live table = data_table.table(@rows, row => "{row.id}", @columns)

  <div class="row toolbar">
    <data_table.Search table={@table} label="Search descriptions"/>
    <data_table.Filter table={@table} field="category"/>
    <data_table.Filter table={@table} field="status"/>
  </div>
  <data_table.Table table={@table} label="Descriptions" class="listings">
    view cell(row, field) {
      match field {
        "reference" => <div>
          <strong>{row.reference}</strong><small class="muted">{row.category}</small>
        </div>
        "description" => if desk.review_of(row.id) is some(review) {
          <PickableProse review={review}/>
        }
        else => <span
          class="status"
          class.warning={row.status == "Waiting"}
          class.success={row.status == "Ready"}
        >
          {row.status}
        </span>
      }
    }
  </data_table.Table>
  <data_table.Footer table={@table}/>
}
