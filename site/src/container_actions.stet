// What an agent can do on a container's page.
import calls
import widgets/dialog
import ../../src/containers { Details }
import ../../src/returns
import ../../src/summaries { Summary }
import ./return_form { ReturnForm }

pub view ReturnButton(details: Details) {
  live decision = calls.deciding_on(details.record)
  var returning: List<Summary> = []

  fn take_back() {
    detail = "It will be charged for again, as if it had never come back."
    if await dialog.confirm("Take back this return?", detail: detail, accept: "Take it back") {
      await Server.returns.take_back(@decision.seen)
    }
  }

  if details.record.returned is none {
    <button class="primary" on.click={@returning = [details.summary]}>"Record return"</button>
  } else {
    <button on.click={await take_back()}>"Take back return"</button>
  }
  if not @returning.is_empty() {
    <ReturnForm returning={@returning} today={details.today} on.close={@returning = []}/>
  }
}
