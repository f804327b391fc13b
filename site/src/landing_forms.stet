// The forms in which an agent records a landing, or corrects one.
import editing { Draft }
import time { Date }
import widgets/toasts
import ../../share/terms { Kind }
import ../../src/landings
import ../../src/records { Record }
import ./forms { Field, FormButtons, FormDialog, ImporterField }
import ./wording { container_count }

pub view LandingForm(today: Date, on.close) {
  <FormDialog title="New landing" on.close={on.close()}>
    // allow(unchecked-edit): it only suggests today's date.
    <form
      on.submit={
        ids = await Server.landings.record(form)
        toasts.show("Recorded {container_count(ids.size)}.", kind: :success)
        on.close()
      }
    >
      <div class="pair">
        <ImporterField label="For importer" name="importer_id"/>
        <KindField name="kind" value="dry_40"/>
      </div>
      <div class="pair">
        <Field label="Landed on" name="date" type="date" value="{today}" required/>
        <Field label="Vessel (optional)" name="vessel"/>
      </div>
      <div>
        <label>
          "Container numbers"
          <textarea
            name="numbers"
            aria-label="Container numbers"
            rows="3"
            placeholder="CSQU 305438 3"
            spellcheck="false"
            required
          ></textarea>
          <small>"Type one, or paste a list. Each one's check digit is tested."</small>
        </label>
      </div>
      <Field label="Returned on, if already back" name="returned" type="date"/>
      <FormButtons submit="Record" on.cancel={on.close()}/>
    </form>
  </FormDialog>
}

pub view CorrectionForm(record: Record, on.close) {
  var draft = Draft.of(record.landing)

  <FormDialog title="Correct the landing" on.close={on.close()}>
    <form
      edits={edit @draft}
      key={record.id}
      on.submit={
        await Server.landings.correct(record.id, form)
        on.close()
      }
    >
      <div class="pair">
        <Field label="Container number" value={edit @draft.number} required/>
        <KindField value={edit @draft.kind}/>
      </div>
      <div class="pair">
        <Field label="Landed on" type="date" value={edit @draft.date} required/>
        <Field label="Vessel (optional)" value={edit @draft.vessel}/>
      </div>
      <p class="muted">
        "If you change its kind, or move it to a date that had other terms, it gets the terms for that kind and date."
      </p>
      <FormButtons submit="Save" on.cancel={on.close()}/>
    </form>
  </FormDialog>
}

view KindField(...select) {
  <div>
    <label>
      "Kind"
      <select ...>
        for kind in Kind.all { <option value={kind}>{kind.label}</option> }
      </select>
    </label>
  </div>
}
