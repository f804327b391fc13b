// The containers that are out. An agent sees every importer's, and records landings and returns
// here.
import icons { Icon }
import locale
import extra/data_table { Column, DataTable, FilterOption }
import ../../src/account
import ../../src/containers
import ../../src/harbor
import ../../src/port_settings { Currency }
import ../../src/summaries { Stage, Summary }
import ./container_parts { ClockBadge, ContainerName, Stat, kind_column }
import ./first_steps { FirstSteps }
import ./landing_forms { LandingForm }
import ./layout { Shell }
import ./return_form { ReturnForm }
import ./table_parts { Amount, columns_for, importer_column }
import ./wording { money, short_date }

view ContainersScreen() at "/containers" in Shell {
  live me = await Server.account.me()
  live settings = await Server.harbor.settings()
  live today = await Server.harbor.today()
  live all_out = await Server.containers.out()
  live table = data_table.table(
    @all_out,
    it => it.id,
    columns(@me.is_agent),
    default_sort: "-tomorrow,last_free_day",
    selectable: @me.is_agent,
  )
  var is_landing = false
  var returning: List<Summary> = []

  <title>"Containers"</title>
  <header>
    <hgroup>
      <h1>"Containers out"</h1>
      <p>
        if not @settings.name.is_blank() { "{@settings.name} · " }
        {locale.date(@today, :full)}
      </p>
    </hgroup>
    if @me.is_agent {
      <button class="primary" on.click={@is_landing = true}>
        <Icon name={icons.ship}/>"Record a landing"
      </button>
    }
  </header>
  if @me.is_agent { <FirstSteps is_admin={@me.is_admin}/> }
  <Totals all_out={@all_out} currency={@settings.currency}/>
  <DataTable table={@table} label="Containers out" empty="No containers are out.">
    view cell(summary, field) {
      <Cell summary={summary} field={field} currency={@settings.currency}/>
    }
    view buttons() {
      if @me.is_agent and @table.selected.is_empty() {
        <span class="muted wide-only">"Tick containers to record their return."</span>
      } else if @me.is_agent {
        <button on.click={@returning = @table.selected_rows()}>
          <Icon name={icons.undo_2}/>"Record return"
        </button>
      }
    }
  </DataTable>
  if not @returning.is_empty() {
    <ReturnForm
      returning={@returning}
      today={@today}
      on.close={
        @returning = []
        if value { @table.clear_selection() }
      }
    />
  }
  if @is_landing {
    <LandingForm today={@today} on.close={@is_landing = false}/>
  }
}

fn columns(is_agent: Bool) -> List<Column> {
  stages = [Stage.full, Stage.emptied].map(it => FilterOption { value: it.name, label: it.label })
  all = [
    data_table.column("number", "Container", also_shows: ["vessel", "kind"]),
    kind_column(),
    importer_column("importer", cell_class: "wrap"),
    data_table.column("stage", "Cargo", options: stages),
    data_table.column("landed", "Landed"),
    data_table.column("last_free_day", "Free time"),
    data_table.column("tomorrow", "Tomorrow"),
    data_table.column("charges", "So far"),
  ]
  columns_for(is_agent, all)
}

view Cell(summary: Summary, field: Str, currency: Currency) {
  match field {
    "number" => <ContainerName summary={summary} class="row-link"/>
    "kind" => "{summary.kind.label}"
    "importer" => "{summary.importer}"
    "stage" => <span class="status" class.primary={summary.stage is :emptied}>
      {summary.stage.label}
    </span>
    "landed" => "{short_date(summary.landed)}"
    "last_free_day" => <ClockBadge summary={summary}/>
    "tomorrow" => <Amount value={summary.tomorrow} currency={currency}/>
    else => <Amount value={summary.charges} currency={currency}/>
  }
}

view Totals(all_out: [Summary], currency: Currency) {
  <dl class="stats">
    <Stat
      label="Out"
      value="{all_out.size}"
      note="{all_out.count(it => it.stage is :emptied)} emptied"
    />
    <Stat label="Past their free days" value="{all_out.count(it => it.free_days_left == 0)}"/>
    <Stat
      label="Charges so far"
      value={money(all_out.sum(it => it.charges), currency)}
      note="Including today"
    />
    <Stat
      label="Tomorrow adds"
      value={money(all_out.sum(it => it.tomorrow), currency)}
      note="If none is returned today"
    />
  </dl>
}
