import icons { Icon }
import widgets/tabs
import widgets/toasts
import widgets/tooltips
import ./adding { AddDialog }
import ./desk
import ./editing { EditDialog }
import ./exporting { ExportDialog }
import ./inspector { Inspector }
import ./listings { Listings }
import ./names { Names }
import ./overview { FormatChoices, Progress, Totals }
import ./questions { Questions }
import ./ticks { SheetTicks }
import ./trial { Trial }

table Section  | label: Str {
  descriptions | "Descriptions"
  questions    | "Questions"
  names        | "Protected"
  columns      | "Columns"
}

var section = Section.descriptions
var is_adding = false
var is_exporting = false

view Page() {
  <header class="masthead">
    <span class="name"><Icon name={icons.ruler}/>"Rewritten in Place"</span>
    <button class="on-tape" on.click={@is_adding = true}>
      <Icon name={icons.clipboard_paste}/>"Paste yours"
    </button>
    <button
      class="on-tape quiet"
      aria-label="Export"
      disabled={desk.products.is_empty() or desk.progress is not none}
      on.click={@is_exporting = true}
    >
      <Icon name={icons.download}/><span class="wide-only">"Export"</span>
    </button>
  </header>
  <main class="desk">
    <section class="welcome">
      <hgroup>
        <h1>"Feet and ounces in, metric out."</h1>
        <p>
          "Loads only round down, clearances only round up, and sizes that are really names stay as "
          "they are. Anything unclear waits for you."
        </p>
      </hgroup>
      <Trial/>
    </section>
    <div class="row summary"><Totals/><FormatChoices/></div>
    <Progress/>
    <div class="proofs">
      <div class="sheet"><Sections/></div>
      if @section == :descriptions { <Inspector/> }
    </div>
  </main>
  if @is_adding {
    <AddDialog
      on.close={@is_adding = false}
      on.add={(@is_adding, @section) = (false, :descriptions)}
    />
  }
  if desk.edited is some(product) {
    <EditDialog key={product.id} product={product} on.close={desk.close_editor()}/>
  }
  if @is_exporting {
    <ExportDialog
      on.close={@is_exporting = false}
      on.review={(@is_exporting, @section) = (false, :questions)}
    />
  }
  <toasts.ToastList/>
  <tooltips.Tooltips/>
}

view Sections() {
  live asked = desk.reviews.sum(review => review.count_questions())

  <tabs.Tabs
    id="sections"
    aria-label="Sections"
    items={Section.all}
    selected={@section}
    on.select={@section = value}
  >
    view label(item) {
      {item.label}
      if item == :questions and @asked > 0 {
        <span class="badge warning">{@asked.with_commas()}</span>
      }
    }
  </tabs.Tabs>
  <tabs.Panel id="sections" class="panel">
    match @section {
      :descriptions => if desk.products.is_empty() { <NoListings/> } else { <Listings/> }
      :questions => <Questions/>
      :names => <Names/>
      :columns => <SheetTicks/>
    }
  </tabs.Panel>
}

view NoListings() {
  <div class="empty">
    <Icon name={icons.ruler}/>
    <h2>"No descriptions yet"</h2>
    <p>"Paste one, or thousands. They stay in this browser."</p>
    <div class="row">
      <button class="primary" on.click={@is_adding = true}>"Paste descriptions"</button>
      <button on.click={desk.add_samples()}>"Show the samples"</button>
    </div>
  </div>
}
