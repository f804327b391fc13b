// The days that are excused because the port was closed. Everyone sees them, and agents change
// them.
import calls { Seen }
import icons { Icon }
import locale
import extra/data_table { DataTable }
import widgets/dialog
import ../../src/account
import ../../src/closures { RecountedDay }
import ./forms { Field, FormButtons, FormDialog }
import ./layout { Shell }
import ./wording { day_count }

view ClosuresScreen() at "/closures" in Shell {
  live days = await Server.closures.list()
  live recounted = await Server.closures.counted_again()
  live me = await Server.account.me()
  live columns = [
    data_table.column("date", "Day"),
    data_table.column("reason", "Reason", cell_class: "wrap"),
    data_table.column("agent", "Excused by"),
  ]
  live table = data_table.table(
    @days,
    day => "{day.date}",
    @columns,
    default_sort: "-date",
    selectable: @me.is_agent,
  )
  var is_excusing = false

  fn count_again() {
    chosen = @table.rows_when_selected()
    question = "Count {day_count(chosen.size)} again?"
    detail = "Charges may go up for every container that was out then, even one that's been returned. Everyone will see that you did this."
    if await dialog.confirm(question, detail: detail, accept: "Count them", is_destructive: true) {
      @table.clear_selection()

      // allow(unchecked-edit): these are the rows as they were when they were ticked.
      await Server.closures.count_again(Seen.of(chosen))
    }
  }

  <title>"Closures"</title>
  <header>
    <hgroup>
      <h1>"Port closures"</h1>
      <p>"An excused day costs nothing, uses no free day, and doesn't advance the steps."</p>
    </hgroup>
    if @me.is_agent {
      <button class="primary" on.click={@is_excusing = true}>
        <Icon name={icons.plus}/>"Excuse days"
      </button>
    }
  </header>
  <DataTable table={@table} label="Excused days" empty="No days have been excused.">
    view cell(day, field) {
      if field == "date" { {locale.date(day.date, :full)} } else { {@table.cell_text(day, field)} }
    }
    view buttons() {
      if not @table.selected.is_empty() {
        <button on.click={await count_again()}>"Count again"</button>
      } else if @me.is_agent {
        <span class="muted wide-only">"Tick days to make them count again."</span>
      }
    }
  </DataTable>
  if not @recounted.is_empty() { <CountedAgain days={@recounted}/> }
  if @is_excusing { <ExcuseForm on.close={@is_excusing = false}/> }
}

view CountedAgain(days: List<RecountedDay>) {
  live columns = [
    data_table.column("date", "Day"),
    data_table.column("reason", "Had been excused for", cell_class: "wrap"),
    data_table.column("agent", "Counted again by"),
    data_table.column("at", "When"),
  ]
  live table = data_table.table(days, day => day.id, @columns, default_sort: "-at,-date")

  <section class="counted-again">
    <h2>"Days that were counted again"</h2>
    <DataTable table={@table} label="Days that were counted again">
      view cell(day, field) {
        match field {
          "date" => "{locale.date(day.date, :full)}"
          "at" => "{locale.date_time(day.at)}"
          else => "{@table.cell_text(day, field)}"
        }
      }
    </DataTable>
  </section>
}

view ExcuseForm(on.close) {
  <FormDialog title="When was the port closed?" on.close={on.close()}>
    <form
      on.submit={
        await Server.closures.excuse(form)
        on.close()
      }
    >
      <div class="pair">
        <Field label="First day" name="first" type="date" required/>
        <Field label="Last day, if several" name="last" type="date"/>
      </div>
      <Field label="Why it was closed" name="reason" required/>
      <p class="muted">
        "This applies to every importer, and they all see the reason. You can excuse a closure that's still to come."
      </p>
      <FormButtons submit="Excuse" on.cancel={on.close()}/>
    </form>
  </FormDialog>
}
