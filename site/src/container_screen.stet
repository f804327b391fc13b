// One container, with what each of its days costs and everything that has happened to it.
import locale
import ../../src/account
import ../../src/container { Landing }
import ../../src/containers { Details, HistoryLine }
import ../../src/harbor
import ../../src/invoices
import ../../src/port_settings { Currency }
import ../../src/summaries { Summary }
import ./container_actions { CorrectionButtons, MoveButton, NewerTerms, ReturnButton }
import ./container_invoices { ContainerInvoices }
import ./container_parts { ClockBadge, Stat }
import ./day_grid { DayGrid }
import ./layout { Shell }
import ./rate_steps { RateSteps }
import ./wording { day_count, money, short_date }

view ContainerScreen(id: Text) at "/containers/{id}" in Shell {
  live details = await Server.containers.details(id)
  live billing = await Server.invoices.of_container(id)
  live me = await Server.account.me()
  live settings = await Server.harbor.settings()
  live summary = @details.summary

  <title>{@summary.number}</title>
  <header>
    <hgroup>
      <h1>{@summary.number}</h1>
      <p>
        "{@summary.importer} · {@summary.kind.label}"
        if not @summary.vessel.is_blank() { " · {@summary.vessel}" }
      </p>
    </hgroup>
    if @me.is_agent {
      <div class="row">
        <CorrectionButtons record={@details.record}/>
        <MoveButton details={@details}/>
        <ReturnButton details={@details}/>
      </div>
    }
  </header>
  <Figures summary={@summary} currency={@settings.currency}/>
  <div class="columns with-aside">
    <section>
      <header>
        <h2>"Day by day"</h2>
        if @summary.returned is none { <ClockBadge summary={@summary}/> }
      </header>
      <DayGrid days={@details.days} today={@details.today} currency={@settings.currency}/>
      if @summary.returned is none {
        <p class="muted">"The days with a dashed edge are what it will cost if it stays out."</p>
      }
    </section>
    <section>
      <h2>"Charges"</h2>
      <BillLines details={@details} currency={@settings.currency}/>
      <h2>"Invoices"</h2>
      <ContainerInvoices billing={@billing} currency={@settings.currency}/>
      <h2>"Its terms"</h2>
      <RateSteps agreed={@details.record.terms} currency={@settings.currency}/>
      if @me.is_agent and @details.newer_terms is some(newer) {
        <NewerTerms record={@details.record} newer={newer} currency={@settings.currency}/>
      }
    </section>
  </div>
  <History lines={@details.history}/>
}

view Figures(summary: Summary, currency: Currency) {
  <dl class="stats">
    <Stat label="Landed" value={short_date(summary.landed)}/>
    <Stat label="Last free day" value={summary.last_free_day.map(short_date) else "None"}/>
    if summary.returned is some(date) {
      <Stat label="Returned" value={short_date(date)}/>
      <Stat label="Total charges" value={money(summary.charges, currency)}/>
    } else {
      <Stat label="Charges so far" value={money(summary.charges, currency)} note="Including today"/>
      <Stat
        label="Tomorrow adds"
        value={money(summary.tomorrow, currency)}
        note={if summary.stage is :emptied { "Emptied, but not yet returned" } else { "" }}
      />
    }
  </dl>
}

view BillLines(details: Details, currency: Currency) {
  <ul class="list bill">
    for line in details.lines {
      <li>
        <div>
          "Step {line.step + 1} "
          <small>"{day_count(line.days)} at {money(line.rate, currency)} "</small>
        </div>
        <span class="number">{money(line.amount, currency)}</span>
      </li>
    }
    <li>
      <div><b>"Total "</b></div><b class="number">{money(details.summary.charges, currency)}</b>
    </li>
  </ul>
}

view History(lines: [HistoryLine]) {
  <section>
    <h2>"History"</h2>
    <ul class="list history">
      for i, line in lines key i {
        <li>
          <div>
            <span>{describe(line)}</span>
            <small>"{line.person} · {locale.date_time(line.at)}"</small>
          </div>
        </li>
      }
    </ul>
  </section>
}

fn describe(line: HistoryLine) -> Text {
  match line.change {
    :recorded(landing) => "Recorded as {describe_landing(landing)}"
    :corrected(landing) => "Corrected to {describe_landing(landing)}"
    :terms_replaced => "Put on the importer's current terms"
    :emptied => "Marked as emptied"
    :full_again => "Marked as not yet emptied"
    :returned(date) => "Returned on {locale.date(date)}"
    :return_withdrawn => "Return taken back"
    :moved(_, _) => line.parties.map(it => "Moved from {it.former} to {it.next}")
      else "Moved from another importer"
    :removed => "Removed"
  }
}

fn describe_landing(landing: Landing) -> Text {
  vessel = if landing.vessel.is_blank() { "" } else { " from {landing.vessel}" }
  "{landing.number}, {landing.kind.label}, landed{vessel} on {locale.date(landing.date)}"
}
