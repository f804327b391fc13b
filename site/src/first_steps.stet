// What an agent has to do on a new server before anything can land.
import ../../src/importers

pub view FirstSteps(is_admin: Bool) {
  live importers = Server.importers.names()

  if @importers is some([]) {
    <div class="card stack">
      <h2>"Before the first landing"</h2>
      <ol>
        if is_admin {
          <li><a href="/settings">"Choose the port's time zone and currency"</a></li>
        }
        <li><a href="/importers">"Add an importer, and set its terms"</a></li>
        <li><a href="/people">"Invite its people"</a></li>
      </ol>
    </div>
  }
}
