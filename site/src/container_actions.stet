// What an agent can do on a container's page.
import calls
import router
import widgets/dialog
import widgets/toasts
import ../../share/terms { Terms }
import ../../src/containers { Details }
import ../../src/landings
import ../../src/port_settings { Currency }
import ../../src/records { Record }
import ../../src/returns
import ../../src/summaries { Summary }
import ./forms { FormButtons, FormDialog, ImporterField }
import ./landing_forms { CorrectionForm }
import ./rate_steps { RateSteps }
import ./return_form { ReturnCorrection, ReturnForm }

pub view ReturnButton(details: Details) {
  live decision = calls.deciding_on(details.record)
  var returning: List<Summary> = []

  fn take_back() {
    detail = "It will be charged for again, as if it had never come back."
    if await dialog.confirm("Take back this return?", detail: detail, accept: "Take it back") {
      await Server.returns.take_back(@decision.seen)
    }
  }

  if details.record.returned is some(date) {
    <ReturnCorrection id={details.record.id} returned={date}/>
    <button on.click={await take_back()}>"Take back return"</button>
  } else {
    <button class="primary" on.click={@returning = [details.summary]}>"Record return"</button>
  }
  if not @returning.is_empty() {
    <ReturnForm returning={@returning} today={details.today} on.close={@returning = []}/>
  }
}

pub view CorrectionButtons(record: Record) {
  live decision = calls.deciding_on(record)
  var is_correcting = false

  fn remove() {
    question = "Remove {record.landing.number}?"
    detail = "Do this only if it was recorded by mistake. Its charges go with it, and agents will see that you removed it."
    if await dialog.confirm(question, detail: detail, accept: "Remove it", is_destructive: true) {
      await Server.landings.remove(@decision.seen)
      router.replace("/containers")
    }
  }

  <button class="ghost" on.click={await remove()}>"Remove"</button>
  <button class="ghost" on.click={@is_correcting = true}>"Correct"</button>
  if @is_correcting {
    <CorrectionForm record={record} on.close={@is_correcting = false}/>
  }
}

pub view MoveButton(details: Details) {
  live decision = calls.deciding_on(details.record)
  var is_open = false

  <button class="ghost" on.click={@is_open = true}>"Move"</button>
  if @is_open {
    <FormDialog title="Move to another importer" on.close={@is_open = false}>
      <form
        on.submit={
          await Server.landings.move(@decision.seen, form)
          toasts.show("The container is moved.", kind: :success)
          @is_open = false
        }
      >
        <p>"{details.summary.number} is recorded for {details.summary.importer}."</p>
        <ImporterField label="Move to" name="importer_id"/>
        <p class="muted">
          "Its whole stay will be charged to the new importer, by their terms for its kind and landing date. {details.summary.importer}'s next invoice will credit anything they were billed for it."
        </p>
        <FormButtons submit="Move it" on.cancel={@is_open = false}/>
      </form>
    </FormDialog>
  }
}

pub view NewerTerms(record: Record, newer: Terms, currency: Currency) {
  live decision = calls.deciding_on(record)
  live offer = calls.deciding_on(newer)

  fn apply() {
    detail = "Every day since it landed will be billed by them."
    if await dialog.confirm("Use the current terms?", detail: detail, accept: "Use them") {
      await Server.landings.apply_current_terms(@decision.seen, @offer.seen)
    }
  }

  <h2>"The importer's current terms"</h2>
  <RateSteps agreed={newer} currency={currency}/>
  <div><button on.click={await apply()}>"Apply to this container"</button></div>
}
