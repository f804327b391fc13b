// A valid number that begins with TEST and has this serial number.
pub fn numbered(serial: Int) -> Text {
  start = "TEST{serial.zero_pad(6)}"
  "{start}{check_digit(start)}"
}

test "numbers are read however they're spaced" {
  expect read_all("csqu 305438-3,\nMSKU9070323  TCNU 123456 5", "f")
    == ["CSQU3054383", "MSKU9070323", "TCNU1234565"]
}

test "letters have the standard's values" {
  expect "ABKLUVZ".bytes.map(value_of) == [10, 12, 21, 23, 32, 34, 38]
}

test "each kind of mistake is explained" {
  expect read_all("CSQU3054384", "f") fails e and e.message.ends_with("last digit should be 3.")
  expect read_all("CSQU3054383 csqu3054383", "f") fails e and e.message.contains("listed twice")
  expect read_all(" ,\n", "f") fails e and e.message == "Enter a container number."
  expect read_all(each("CSQU305438", "CSQU30543833", "CSÜ3054383", "3054383"), "f") fails e
    and e.message.contains("isn't a container number")
}
