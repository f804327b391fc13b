// The spreadsheets that Returned and Invoices download.
import calls { Edit }
import test_tabs
import server/scenarios
import ./firms { mixup_with_c }
import ./importers
import ./main { play }

with scenarios, test_tabs

fn as_saved(rows: [Text]) -> Text { "\u{feff}{rows.join("\r\n")}\r\n" }

test "both files have a byte order mark, CR LF and headings, and no name can run as a formula" {
  play(() => {
    acme = copy mixup_with_c().0.acme
    _ = acme.agent.send(Server.importers.rename(acme.id, Edit.of("Acme", "=Café, Ltd")))
    _ = acme.issue()
    tab = acme.clerk.open_tab("/returned")
    tab.click("Download CSV")
    tab.click("Invoices")
    tab.click("Download CSV")

    files = tab.downloads()
    expect files.map(it => it.name) == ["returned-2027-01-31-to-2027-03-01.csv", "invoices.csv"]
    expect files[0].body
      == as_saved([
        "Container,Importer,Kind,Vessel,Landed,Returned,Days late,Charges (USD)",
        `"TEST0000016","'=Café, Ltd","40 ft dry","Petrel","2027-02-15","2027-02-22","5","400.00"`,
      ]).bytes
    expect files[1].body
      == as_saved([
        "Number,Type,Importer,Date,Charges through,Total (USD)",
        `"1","Invoice","'=Café, Ltd","2027-03-01","2027-02-28","1000.00"`,
      ]).bytes
  })
}
