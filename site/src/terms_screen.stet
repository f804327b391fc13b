// An importer's terms. Its own people read them, and an agent can change them too.
import ../../src/account
import ../../src/contracts { KindTerms }
import ../../src/harbor
import ../../src/port_settings { Currency }
import ./layout { Shell }
import ./rate_steps { RateSteps }
import ./terms_form { TermsForm }

view OwnTermsScreen() at "/terms" in Shell {
  live me = await Server.account.me()
  live settings = await Server.harbor.settings()

  <title>"Terms"</title>
  <h1>"Your terms"</h1>
  if @me.employer is some(importer) {
    <TermsCards importer_id={importer.id} may_edit={false} currency={@settings.currency}/>
  } else {
    <p class="empty">"Only importers have terms."</p>
  }
}

pub view TermsCards(importer_id: Str, may_edit: Bool, currency: Currency) {
  live contract = Server.contracts.terms_of(importer_id)

  <div class="terms-cards">
    for entry in @contract else [] {
      <TermsCard importer_id={importer_id} entry={entry} may_edit={may_edit} currency={currency}/>
    }
  </div>
  <p class="muted">
    "The landing day is day 1, and the day of the return counts too. An excused day isn't counted at all."
  </p>
  <p class="muted">
    "A container gets the terms that were in force on the day it landed, even if it's recorded later, or the earliest if it landed before any were set. Terms take effect on the day they're set, and replace any set earlier that day. They can't be dated ahead or back, and don't change a container that's already recorded."
  </p>
}

view TermsCard(importer_id: Str, entry: KindTerms, may_edit: Bool, currency: Currency) {
  var is_editing = false

  <article class="card stack" aria-label={entry.kind.label}>
    <div class="row">
      <h3>{entry.kind.label}</h3>
      if may_edit {
        verb = if entry.terms is none { "Set" } else { "Edit" }
        <button
          class="small end"
          aria-label="{verb} terms for {entry.kind.label}"
          on.click={@is_editing = true}
        >
          {verb}
        </button>
      }
    </div>
    if entry.terms is some(agreed) {
      <RateSteps agreed={agreed} currency={currency}/>
    } else {
      <p class="muted">"No terms yet."</p>
    }
    if @is_editing {
      <TermsForm
        importer_id={importer_id}
        entry={entry}
        currency={currency}
        on.close={@is_editing = false}
      />
    }
  </article>
}
