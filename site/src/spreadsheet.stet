// Downloading a table's rows as a spreadsheet.
import browser
import csv
import icons { Icon }

pub view DownloadButton(...button) {
  <button ...><Icon name={icons.download}/>"Download CSV"</button>
}

// `formats` has the first columns' formats, and the rest are :general.
pub fn download(name: Str, formats: [csv.ColumnFormat], headings: [Text], rows: [List<Text>]) {
  var sheet = csv.Writer.for_people(',', formats)
  sheet.write_row(headings)
  for row in rows { sheet.write_row(row) }

  // Excel needs the byte order mark to read accents.
  Files.download(File(["\u{feff}{sheet.take_text()}"], name))
}
