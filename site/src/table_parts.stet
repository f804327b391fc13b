// The pieces that the tables of containers, invoices and importers share.
import extra/data_table { Column }
import ../../share/terms { Money }
import ../../src/port_settings { Currency }
import ./wording { money }

// A zero is dimmed, so that the charges stand out in a list.
pub view Amount(value: Money, currency: Currency) {
  <span class.muted={value == 0}>{money(value, currency)}</span>
}

const importer_heading = "Importer"

pub fn importer_column(field: Str, cell_class: HtmlName? = none) -> Column {
  data_table.column(field, importer_heading, filter: true, cell_class: cell_class)
}

// An importer's people only have their own rows, so only an agent gets the importer's column.
pub fn columns_for(is_agent: Bool, all: [Column]) -> List<Column> {
  all.filter(column => is_agent or column.label != importer_heading)
}
