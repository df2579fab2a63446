import icons { Icon }
import widgets/tooltips
import ./inspector { Inspector }
import ./listings { Listings }
import ./overview { FormatChoices, Progress, Totals }

view Page() {
  <header class="masthead">
    <span class="name"><Icon name={icons.ruler}/>"Rewritten in Place"</span>
  </header>
  <main class="desk">
    <section class="welcome">
      <hgroup>
        <h1>"Feet and ounces in, metric out."</h1>
        <p>
          "Loads only round down, clearances only round up, and sizes that are really names stay as "
          "they are. Anything unclear waits for you."
        </p>
      </hgroup>
    </section>
    <div class="row summary"><Totals/><FormatChoices/></div>
    <Progress/>
    <div class="proofs"><div class="sheet"><Listings/></div><Inspector/></div>
  </main>
  <tooltips.Tooltips/>
}
