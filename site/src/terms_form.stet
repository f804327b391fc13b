// The form in which an agent sets an importer's terms for one kind of container.
import editing { Draft }
import ../../share/terms { Step, Terms, max_steps }
import ../../src/contracts { KindTerms }
import ../../src/port_settings { Currency }
import ./forms { Field, FormButtons, FormDialog }
import ./rate_steps { RateSteps }

const suggestion = Terms { free_days: 5, steps: [Step { days: 5, rate: 75 }], last_rate: 150 }

pub view TermsForm(importer_id: Str, entry: KindTerms, currency: Currency, on.close) {
  var draft =
    Draft.of(entry.terms).preset((edit new) => if entry.terms is none { new.set(suggestion) })

  <FormDialog title="Terms for {entry.kind.label}" on.close={on.close()}>
    <form
      edits={edit @draft}
      key={entry.kind}
      on.submit={
        await Server.contracts.set_terms(importer_id, entry.kind, form)
        on.close()
      }
    >
      <Field label="Free days" inputmode="numeric" value={edit @draft.free_days} required/>
      for i, _ in @draft.steps key i {
        <div class="pair">
          <Field
            label="Step {i + 1} charge a day"
            inputmode="decimal"
            value={edit @draft.steps[i].rate}
            required
          />
          <Field
            label="Days at step {i + 1}"
            inputmode="numeric"
            value={edit @draft.steps[i].days}
            required
          />
        </div>
      }
      <div class="row">
        <button
          type="button"
          class="small"
          disabled={@draft.steps.size + 1 >= max_steps}
          on.click={_ = @draft.steps.add()}
        >
          "Add a step"
        </button>
        if not @draft.steps.is_empty() {
          <button type="button" class="small ghost" on.click={_ = @draft.steps.pop()}>
            "Remove step {@draft.steps.size}"
          </button>
        }
      </div>
      <Field
        label="Charge a day after that"
        inputmode="decimal"
        value={edit @draft.last_rate}
        required
      />
      if @draft.value() is some(typed) {
        <div class="card"><RateSteps agreed={typed} currency={currency}/></div>
      }
      <FormButtons submit="Save terms" on.cancel={on.close()}/>
    </form>
  </FormDialog>
}
