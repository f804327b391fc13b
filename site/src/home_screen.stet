// The first screen is an importer's plan. An agent is sent on to the containers.
import router
import ../../src/account
import ../../src/harbor
import ./layout { Shell }
import ./plan { ImporterPlan }

view HomeScreen() at "/" in Shell {
  live me = await Server.account.me()
  live settings = await Server.harbor.settings()

  task send_agents_on {
    run while @me.is_agent

    router.replace("/containers")
  }

  <title>"Unloading plan"</title>
  if @me.employer is some(importer) {
    <header><hgroup><h1>"Unloading plan"</h1><p>{importer.name}</p></hgroup></header>
    <ImporterPlan importer_id={importer.id} is_own={true} currency={@settings.currency}/>
  }
}
