// The form in which an agent records that one or more containers have come back.
import time { Date }
import widgets/toasts
import ../../src/returns { Chosen }
import ../../src/summaries { Summary }
import ./forms { Field, FormButtons, FormDialog }
import ./wording { container_count }

// `on.close` says whether the return was recorded.
pub view ReturnForm(returning: [Summary], today: Date, on.close: Bool) {
  live chosen = returning.map(it => Chosen { id: it.id, number: it.number })

  <FormDialog title="Return of {container_count(returning.size)}" on.close={on.close(false)}>
    // allow(unchecked-edit): it only suggests today's date.
    <form
      on.submit={
        await Server.returns.record(@chosen, form)
        toasts.show("The return is recorded.", kind: :success)
        on.close(true)
      }
    >
      <ul class="list">
        for summary in returning {
          <li><div>{summary.number}</div><span class="muted">{summary.importer}</span></li>
        }
      </ul>
      <Field label="Returned on" name="date" type="date" value="{today}" required/>
      <p class="muted">"That's the last day that's counted."</p>
      <FormButtons submit="Record" on.cancel={on.close(false)}/>
    </form>
  </FormDialog>
}
