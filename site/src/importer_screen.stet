// One importer, as an agent sees it.
import editing { Draft }
import widgets/tabs
import ../../src/harbor
import ../../src/importers
import ../../src/state { Name }
import ./forms { Field, FormButtons, FormDialog }
import ./layout { Shell }
import ./plan { ImporterPlan }
import ./terms_screen { TermsCards }

table Tab | label: Str {
  terms   | "Terms"
  plan    | "Unloading plan"
}

view ImporterScreen(id: Text, edit tab: Tab = :terms) at "/importers/{id}" in Shell {
  live name = await Server.importers.name_of(id)
  live settings = await Server.harbor.settings()
  var is_renaming = false

  <title>{@name}</title>
  <header>
    <h1>{@name}</h1>
    <button class="ghost" on.click={@is_renaming = true}>"Rename"</button>
  </header>
  <tabs.Tabs
    id="importer"
    aria-label="About this importer"
    items={Tab.all}
    selected={@tab}
    on.select={@tab = value}
  >
    view label(choice) { {choice.label} }
  </tabs.Tabs>
  <tabs.Panel id="importer" class="stack roomy">
    match @tab {
      :terms => <TermsCards importer_id={id} may_edit={true} currency={@settings.currency}/>
      :plan => <ImporterPlan importer_id={id} is_own={false} currency={@settings.currency}/>
    }
  </tabs.Panel>
  if @is_renaming {
    <RenameForm id={id} name={@name} on.close={@is_renaming = false}/>
  }
}

view RenameForm(id: Str, name: Name, on.close) {
  var draft = Draft.of(name)

  <FormDialog title="Rename the importer" on.close={on.close()}>
    <form
      edits={edit @draft}
      key={id}
      on.submit={
        await Server.importers.rename(id, form)
        on.close()
      }
    >
      <Field label="Company name" value={edit @draft} required/>
      <FormButtons submit="Save" on.cancel={on.close()}/>
    </form>
  </FormDialog>
}
