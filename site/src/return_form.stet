// The forms in which an agent records that containers have come back, or corrects the day.
import editing { Draft }
import time { Date }
import widgets/toasts
import ../../src/returns { Chosen }
import ../../src/summaries { Summary }
import ./forms { Field, FormButtons, FormDialog }
import ./wording { container_count }

// `on.close` says whether the return was recorded.
pub view ReturnForm(returning: [Summary], today: Date, on.close: Bool) {
  live chosen = returning.map(it => Chosen { id: it.id, number: it.number })

  <FormDialog title="Return of {container_count(returning.size)}" on.close={on.close(false)}>
    // allow(unchecked-edit): it only suggests today's date.
    <form
      on.submit={
        await Server.returns.record(@chosen, form)
        toasts.show("The return is recorded.", kind: :success)
        on.close(true)
      }
    >
      <ul class="list">
        for summary in returning {
          <li><div>{summary.number}</div><span class="muted">{summary.importer}</span></li>
        }
      </ul>
      <Field label="Returned on" name="date" type="date" value="{today}" required/>
      <p class="muted">"That's the last day that's counted."</p>
      <FormButtons submit="Record" on.cancel={on.close(false)}/>
    </form>
  </FormDialog>
}

pub view ReturnCorrection(id: Str, returned: Date) {
  var is_open = false

  <button class="ghost" on.click={@is_open = true}>"Correct return"</button>
  if @is_open {
    <ReturnDateForm id={id} returned={returned} on.close={@is_open = false}/>
  }
}

view ReturnDateForm(id: Str, returned: Date, on.close) {
  var draft = Draft.of(returned)

  <FormDialog title="Correct the return" on.close={on.close()}>
    <form
      edits={edit @draft}
      key={id}
      on.submit={
        await Server.returns.correct(id, form)
        on.close()
      }
    >
      <Field label="Returned on" type="date" value={edit @draft} required/>
      <p class="muted">"That's the last day that's counted."</p>
      <FormButtons submit="Save" on.cancel={on.close()}/>
    </form>
  </FormDialog>
}
