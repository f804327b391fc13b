// The pieces that forms are made of.
import widgets/dialog
import ../../src/importers

// An input and its label. If what's typed is refused, Stet puts the reason after the label, inside
// the div.
pub view Field(label: Str, ...input) {<div><label>{label} <input .../></label></div>}

pub view FormDialog(title: Str, on.close, children: view()) {
  <dialog.Dialog aria-label={title} class="form-dialog" on.close={on.close()}>
    <div class="stack">
      <h2>{title}</h2>
      children()
    </div>
  </dialog.Dialog>
}

pub view FormButtons(submit: Str, on.cancel) {
  <footer>
    <button type="button" on.click={on.cancel()}>"Cancel"</button>
    <button class="primary">{submit}</button>
  </footer>
}

// An agent's choice of one importer.
pub view ImporterField(label: Str, ...select) {
  live importers = Server.importers.names()

  <div>
    <label>
      {label}
      <select required ...>
        <option value="">"Choose an importer"</option>
        for importer in @importers else [] { <option value={importer.id}>{importer.name}</option> }
      </select>
    </label>
  </div>
}
