// The pieces that the screens about containers share.
import extra/data_table { Column, FilterOption }
import ../../share/terms { Kind }
import ../../src/summaries { Summary }

pub view ContainerName(summary: Summary, ...a) {
  <div class="container-name">
    <a href="/containers/{summary.id}" ...>{summary.number}</a>
    <small class="muted">
      {summary.kind.label}
      if not summary.vessel.is_blank() { " · {summary.vessel}" }
    </small>
  </div>
}

// This gives a table a filter by kind, and has its search read the kinds' labels. It's hidden,
// since ContainerName shows the kind.
pub fn kind_column() -> Column {
  kinds = Kind.all.map(it => FilterOption { value: it.name, label: it.label })
  data_table.column("kind", "Kind", options: kinds, hidden: true)
}

// Says how far a container that's out has got through its free days or its steps.
pub view ClockBadge(summary: Summary) {
  if summary.step is some(step) {
    <span class="badge clock tier-{step + 1}">
      "Step {step + 1} · {summary.charged_days.with_noun("day", "days")} late"
    </span>
  } else if summary.is_last_free_day {
    <span class="badge clock tier-1">"Free until tonight"</span>
  } else if summary.free_days_left == 0 {
    <span class="badge clock tier-1">"No free days left"</span>
  } else {
    <span class="badge clock tier-free">
      "{summary.free_days_left.with_noun("free day", "free days")} left"
    </span>
  }
}

// One of the figures in a `<dl class="stats">`.
pub view Stat(label: Str, value: Str, note: Str = "") {
  <div>
    <dt>{label}</dt>
    <dd>{value}</dd>
    if not note.is_empty() { <dd>{note}</dd> }
  </div>
}
