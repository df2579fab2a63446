import icons { Icon }
import widgets/tabs
import widgets/toasts
import widgets/tooltips
import ./adding { AddDialog }
import ./desk
import ./inspector { Inspector }
import ./listings { Listings }
import ./overview { FormatChoices, Progress, Totals }
import ./questions { Questions }
import ./rules/reviews { total }

table Section  | label: Str {
  descriptions | "Descriptions"
  questions    | "Questions"
}

var section = Section.descriptions
var is_adding = false

view Page() {
  <header class="masthead">
    <span class="name"><Icon name={icons.ruler}/>"Rewritten in Place"</span>
    <button class="on-tape" on.click={@is_adding = true}>
      <Icon name={icons.clipboard_paste}/>"Paste yours"
    </button>
  </header>
  <main class="desk">
    <section class="welcome">
      <hgroup>
        <h1>"Feet and ounces in, metric out."</h1>
        <p>
          "Loads only round down, clearances only round up, and sizes that are really names stay as "
          "they are. Anything unclear waits for you."
        </p>
      </hgroup>
    </section>
    <div class="row summary"><Totals/><FormatChoices/></div>
    <Progress/>
    <div class="proofs">
      <div class="sheet"><Sections/></div>
      if @section == :descriptions { <Inspector/> }
    </div>
  </main>
  if @is_adding {
    <AddDialog
      on.close={@is_adding = false}
      on.add={(@is_adding, @section) = (false, :descriptions)}
    />
  }
  <toasts.ToastList/>
  <tooltips.Tooltips/>
}

view Sections() {
  live held = total(desk.reviews, :held)

  <tabs.Tabs
    id="sections"
    aria-label="Sections"
    items={Section.all}
    selected={@section}
    on.select={@section = value}
  >
    view label(item) {
      {item.label}
      if item == :questions and @held > 0 {
        <span class="badge warning">{@held.with_commas()}</span>
      }
    }
  </tabs.Tabs>
  <tabs.Panel id="sections" class="panel">
    match @section {
      :descriptions => <Listings/>
      :questions => <Questions/>
    }
  </tabs.Panel>
}
