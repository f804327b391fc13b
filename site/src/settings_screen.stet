// Where an admin names the port, and chooses its time zone and currency.
import editing { Draft }
import text_search
import widgets/combobox
import widgets/toasts
import ../../src/harbor
import ../../src/port_settings { Currency }
import ./forms { Field }
import ./layout { Shell }
import ./wording { currency_code }

view SettingsScreen() at "/settings" in Shell {
  live settings = await Server.harbor.settings()
  live zones = await Server.harbor.zones()
  var draft = Draft.of(@settings)
  var zone_search = ""
  live matches = @zones.map(zone_option).filter(it => text_search.contains(it.label, @zone_search))

  <title>"Settings"</title>
  <h1>"Settings"</h1>
  <form
    class="card short-form"
    edits={edit @draft}
    key={1}
    on.submit={
      await Server.harbor.change_settings(form)
      toasts.show("The settings are saved.", kind: :success)
    }
  >
    <Field label="Port's name" value={edit @draft.name}/>
    <label>
      "Time zone"
      <combobox.SelectField
        aria-label="Time zone"
        placeholder="UTC"
        value={edit @draft.zone}
        options={@matches}
        saved={@settings.zone.map(zone_option)}
        on.search={@zone_search = value}
      />
      <small>"A new day is counted at midnight there."</small>
    </label>
    <label>
      "Currency"
      <select aria-label="Currency" value={edit @draft.currency}>
        for currency in Currency.all {
          <option value={currency}>{currency_code(currency)}</option>
        }
      </select>
      <small>"Choose this before you set any terms. It can't change afterward."</small>
    </label>
    <footer><button class="primary">"Save"</button></footer>
  </form>
}

fn zone_option(zone: Text) -> combobox.Option {
  combobox.Option { value: zone, label: zone.replace("_", " ") }
}
