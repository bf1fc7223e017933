// Cuts a pasted line into words, whatever its bank put between the columns.

// Of a CSV row's commas, only the two that part the name from the date and the amount are dropped.
// Any other may be a decimal comma or belong to the name, so it stays until `cut_at_commas`.
pub fn words_of_line(line: Str) -> List<Text> {
  (date, some(rest)) = line.cut(',') else return words_of(line)
  is_csv = date.bytes.all(byte => byte.is_digit() or byte is '/' | '-' | '"')
  if not is_csv { return words_of(line) }

  // An amount in quotes may have a comma of its own.
  (name, amount) = if rest.ends_with("\"") {
    rest[..rest.size - 1].cut_last('"')
  } else {
    rest.cut_last(',')
  }

  words_of("{date} {name.strip_suffix(",") else name} {amount else ""}")
}

// The other way to read the commas that are left: each parts two more columns of a CSV row.
pub fn cut_at_commas(words: [Text]) -> List<Text> { words_of(words.join(" ").replace(",", " ")) }

// A currency such as "R$" is a word by itself, even if it's joined to its figure.
pub fn words_of(text: Str) -> List<Text> {
  var spaced = text.replace("$", "$ ")
  for separator in ["\u{a0}", "\u{feff}", ";", "|", "\""] {
    spaced = spaced.replace(separator, " ")
  }

  spaced.words().list().map(word => Text(word))
}

// Some banks put a dash on each side of the name.
pub fn without_outer_dashes(words: [Text]) -> [Text] {
  rest = if words.last() == "-" { words[..words.size - 1] } else { words }
  if rest.first() == "-" { rest[1..] } else { rest }
}
