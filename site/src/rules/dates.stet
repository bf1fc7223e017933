// Dates as statements print them, with the day first.
import text_search
import time { Date }

const portuguese_months = [
  "janeiro", "fevereiro", "marco", "abril", "maio", "junho", "julho", "agosto", "setembro",
  "outubro", "novembro", "dezembro",
]

// A line may be dated a little after today, as when it posts on the next working day.
const days_ahead = 7

pub fn short(date: Date) -> Text {
  "{date.day} {time.month_names[date.month - 1].first_bytes(3)} {date.year}"
}

pub fn numeric(date: Date) -> Text {
  "{date.day.zero_pad(2)}/{date.month.zero_pad(2)}/{date.year.zero_pad(4)}"
}

// Reads the date that a line begins with, and says how many of its words that took.
pub fn read_leading(words: [Text], today: Date) -> (Date, Size)? {
  first = try words.first()
  if read_word(first, today) is some(date) { return (date, 1) }

  day = try first.parse_digits(10)
  month_at = skip_de(words, 1)
  month = try month_named(try words.get(month_at))
  year_at = skip_de(words, month_at + 1)
  if words.get(year_at) is some(word)
      and word.parse_digits(10) is some(year)
      and 2000 <= year < 2100 {
    return (try Date.of(year, month, day), year_at + 1)
  }

  (try latest(day, month, today), month_at + 1)
}

// Such as "14:32", "9:05:59" or "14h32", or a word that goes with one.
pub fn is_part_of_time(word: Str) -> Bool {
  folded = text_search.fold(word)
  (hour, some(rest)) = folded.replace("h", ":").cut(':') else return folded is "as" | "am" | "pm"
  hour.parse_digits(10) is not none and rest.bytes.all(byte => byte.is_digit() or byte == ':')
}

// Portuguese writes "12 de dezembro de 2026".
fn skip_de(words: [Text], at: Size) -> Size {
  if words.get(at) is some(word) and word.lower_ascii() == "de" { at + 1 } else { at }
}

// Reads "12/03", "12/mar", "12/03/26", "12.03.2026" or "2026-03-12".
fn read_word(word: Str, today: Date) -> Date? {
  if Date.parse(word) is some(date) { return date }

  slashed = word.replace("-", "/").replace(".", "/")
  parts = slashed.split('/').list()
  if not (2 <= parts.size <= 3) { return none }
  day = try parts[0].parse_digits(10)
  month = parts[1].parse_digits(10) else (try month_named(parts[1]))
  if parts.size == 2 { return latest(day, month, today) }

  year = try parts[2].parse_digits(10)
  match parts[2].size {
    2 => Date.of(2000 + year, month, day)
    4 => Date.of(year, month, day)
    else => none
  }
}

// A month's name may be cut short, to three letters or more.
fn month_named(word: Str) -> Int? {
  start = text_search.fold(word.strip_suffix(".") else (word.strip_suffix(",") else word))
  if start.size < 3 { return none }
  for at, name in portuguese_months {
    if name.starts_with(start) or time.month_names[at].lower_ascii().starts_with(start) {
      return at + 1
    }
  }

  none
}

// Most statements leave out the year, so this is the last time that the day came round.
fn latest(day: Int, month: Int, today: Date) -> Date? {
  for years_back in -1..=4 {
    date = Date.of(today.year - years_back, month, day) else continue
    if time.days_between(today, date) <= days_ahead { return date }
  }

  none
}
