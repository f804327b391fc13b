// Container numbers, as ISO 6346 defines them: four letters, six digits and a check digit.
import calls

// Reads the numbers in what an agent typed or pasted. Case, spaces and punctuation don't matter. A
// refusal is shown at the form's `field`.
pub fn read_all(typed: Str, field: Str) -> List<Text> {
  var numbers = List<Text>()
  for number in split(typed.upper_ascii()) {
    if problem_with(number) is some(problem) { fail calls.invalid(problem, field: field) }
    if numbers.has(number) {
      fail calls.invalid("{number} is listed twice.", field: field)
    }

    numbers.push(number)
  }

  if numbers.is_empty() {
    fail calls.invalid("Enter a container number.", field: field)
  }

  numbers
}

pub fn read_one(typed: Str, field: Str) -> Text {
  if typed.size <= 40 and read_all(typed, field) is [number] { return number }
  fail calls.invalid("Enter just one container number.", field: field)
}

// A number may have spaces inside it, so the next one begins wherever a letter follows a digit.
fn split(text: Str) -> List<Text> {
  var numbers = List<Text>(), number = "", follows_digit = false
  for character in text.chars {
    if character.is_space() or character is ',' | ';' | '-' | '/' | '.' | '\u{a0}' { continue }
    if follows_digit and not character.is_digit() { numbers.push(replace(edit number, "")) }
    number.push_char(character)
    follows_digit = character.is_digit()
  }

  if not number.is_empty() { numbers.push(number) }
  numbers
}

fn problem_with(number: Str) -> Text? {
  bytes = number.bytes
  if bytes.size != 11
      or not bytes[..4].all(it => it is 'A'..='Z')
      or not bytes[4..].all(it => it.is_digit()) {
    return "{number.first_bytes(20)} isn't a container number, which has 4 letters and 7 digits."
  }

  expected = check_digit(bytes[..10])
  if value_of(bytes[10]) == expected { return none }
  "{number} looks mistyped. If the rest is right, its last digit should be {expected}."
}

pub fn check_digit(first_ten: [u8]) -> Int {
  var sum = 0
  for byte in reverse first_ten { sum = (sum * 2 + value_of(byte)) % 11 }
  sum % 10
}

// Letters count up from A, which is 10, and skip the multiples of 11.
fn value_of(byte: u8) -> Int {
  if byte.is_digit() { return Int(byte - '0') }
  place = Int(byte - 'A')
  10 + place + (place + 9) / 10
}
