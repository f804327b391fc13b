// What an agent can do on a container's page.
import calls
import router
import widgets/dialog
import ../../share/terms { Terms }
import ../../src/containers { Details }
import ../../src/landings { Record }
import ../../src/returns
import ../../src/summaries { Summary }
import ./landing_forms { CorrectionForm }
import ./return_form { ReturnCorrection, ReturnForm }
import ./terms_screen { RateSteps }

pub view ReturnButton(details: Details) {
  live decision = calls.deciding_on(details.record)
  var returning: List<Summary> = []

  fn take_back() {
    detail = "It will be charged for again, as if it had never come back."
    if await dialog.confirm("Take back this return?", detail: detail, accept: "Take it back") {
      await Server.returns.take_back(@decision.seen)
    }
  }

  if details.record.returned is some(date) {
    <ReturnCorrection id={details.record.id} returned={date}/>
    <button on.click={await take_back()}>"Take back return"</button>
  } else {
    <button class="primary" on.click={@returning = [details.summary]}>"Record return"</button>
  }
  if not @returning.is_empty() {
    <ReturnForm returning={@returning} today={details.today} on.close={@returning = []}/>
  }
}

pub view CorrectionButtons(record: Record) {
  live decision = calls.deciding_on(record)
  var is_correcting = false

  fn remove() {
    question = "Remove {record.landing.number}?"
    detail = "Do this only if it was recorded by mistake. Its charges go with it, and agents will see that you removed it."
    if await dialog.confirm(question, detail: detail, accept: "Remove it", is_destructive: true) {
      await Server.landings.remove(@decision.seen)
      router.replace("/containers")
    }
  }

  <button class="ghost" on.click={await remove()}>"Remove"</button>
  <button class="ghost" on.click={@is_correcting = true}>"Correct"</button>
  if @is_correcting {
    <CorrectionForm record={record} on.close={@is_correcting = false}/>
  }
}

pub view NewerTerms(record: Record, newer: Terms) {
  live decision = calls.deciding_on(record)
  live offer = calls.deciding_on(newer)

  fn apply() {
    detail = "Every day since it landed will be billed by them."
    if await dialog.confirm("Use the current terms?", detail: detail, accept: "Use them") {
      await Server.landings.apply_current_terms(@decision.seen, @offer.seen)
    }
  }

  <h2>"The importer's current terms"</h2>
  <RateSteps agreed={newer}/>
  <div><button on.click={await apply()}>"Apply to this container"</button></div>
}
