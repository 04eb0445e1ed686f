// Reads what an instructor types to add rooms, such as "101-108, 110, Garden Suite".
import calls
import unicode
import ./state { RoomNumber }

// This catches a slip such as 101-1008, which would otherwise have to be undone room by room.
const most_at_once = 100

pub fn parse(text: Str) -> List<RoomNumber> {
  var numbers = List<RoomNumber>()
  for part in text.split(',') {
    entry = unicode.trim(part)
    if entry.is_empty() { continue }
    numbers.append(expand(entry))
    if numbers.size > most_at_once { fail too_many() }
  }

  if numbers.is_empty() {
    fail refusal("Enter a room number, or a range such as 101-108.")
  }

  numbers
}

// A range keeps the width of its first number, so 01-03 begins with 01.
fn expand(entry: Str) -> List<RoomNumber> {
  plain = entry.replace("–", "-")
  (from, some(to)) = plain.cut('-') else return [named(entry)]
  first = from.trim().parse_digits(10) else return [named(entry)]
  last = to.trim().parse_digits(10) else return [named(entry)]
  if last < first { fail refusal("Put the lower number first, as in 101-108.") }
  if last - first >= most_at_once { fail too_many() }
  List.filled_by(last - first + 1, offset => named((first + offset).zero_pad(from.trim().size)))
}

fn named(name: Str) -> RoomNumber {
  RoomNumber.of(name) else fail refusal("Keep each room's name to 20 characters.")
}

fn too_many() -> calls.CallError { refusal("Add up to {most_at_once} rooms at a time.") }

fn refusal(message: Str) -> calls.CallError { calls.invalid(message, field: "numbers") }

expect parse("101-103, 110,, Garden Suite ").join("|") == "101|102|103|110|Garden Suite"
expect parse("08 – 10, A-1").join("|") == "08|09|10|A-1"
expect parse("1-100").size == 100

expect parse(
  each(" , ", "108-101", "1-101", "1-60, 101-160", "The Very Grand Garden Suite")
) fails _
