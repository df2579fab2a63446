// What's kept as it's written: the editor's own names, and each kind of trade size.
import icons { Icon }
import ./desk
import ./rules/codes { Phrase }
import ./rules/departments { Department }
import ./rules/reviews { count_trade_sizes }
import ./rules/trades { Trade, is_at_home }

pub view Names() {
  <div class="names">
    <OwnNames/>
    <TradeSizes/>
  </div>
}

view OwnNames() {
  var typed = ""
  live is_known = desk.rules.protections.phrases.has(Phrase(@typed))
  live is_new = not Phrase(@typed).tokens.is_empty() and not @is_known

  fn protect() {
    if not @is_new { return }
    desk.protect(@typed.trim())
    @typed = ""
  }

  <section class="stack own-names" tabindex="-1">
    <h2>"Your names"</h2>
    <p class="muted">
      "Model numbers such as XR-12in are found for you. Add any other name that has a measurement in it, "
      "and it stays as it's written in every description."
    </p>
    <form class="row" on.submit={protect()}>
      <input aria-label="Name to protect" placeholder="9 Inch Nails" value={edit @typed}/>
      <button disabled={not @is_new}>"Protect"</button>
    </form>
    if @is_known {
      <p role="status" class="muted">"That name is already protected."</p>
    }
    <ul class="list">
      for phrase in desk.settings.phrases {
        <li>
          <span class="excerpt">{phrase}</span>
          <button
            class="ghost icon small"
            aria-label="Stop protecting {phrase}"
            on.click={desk.unprotect(phrase)}
          >
            <Icon name={icons.x}/>
          </button>
        </li>
      }
    </ul>
  </section>
}

view TradeSizes() {
  <section class="stack">
    <h2>"Trade sizes"</h2>
    <p class="muted">
      "Each is kept in its own departments. Anywhere else, or if you switch it off, you're asked."
    </p>
    <ul class="list trades">
      for trade in Trade.all {
        homes = Department.all.filter(it => is_at_home(trade, it)).map(it => it.label).join(", ")
        kept = count_trade_sizes(desk.reviews, trade)
        <li>
          <input
            type="checkbox"
            role="switch"
            aria-label="Keep: {trade.label}"
            checked={not desk.settings.asked_trades.has(trade)}
            on.change={desk.set_trade_kept(trade, checked)}
          />
          <div>{trade.label}<small>{homes}</small></div>
          if kept > 0 { <span class="badge">"{kept.with_commas()} kept"</span> }
          <span class="excerpt example">{trade.example}</span>
        </li>
      }
    </ul>
  </section>
}
