// Whether a statement line names a purchase that she remembers.
import text_search

// These turn up in too many names to tell one shop from another.
const common_words = [
  "loja", "lojas", "shop", "store", "order", "pedido", "compra", "parc", "parcela", "ltda",
  "brasil", "paulo", "online", "from", "with", "para",
]

// Whether the statement's name has a telling word of what someone remembers, or the whole of it.
//
// Keep the loop in this function. Without one the prover looks inside, and then loses the claim
// in `search.leads_from` that each named purchase is offered.
pub fn mentions(statement_name: Str, what: Str) -> Bool {
  (printed, remembered) = (text_search.fold(statement_name), text_search.fold(what))
  line = printed.bytes.filter(byte => byte is 'a'..='z' | ' ')

  // A long word counts anywhere, since statements run words together. Punctuation may join a name,
  // as in "Wal-Mart", or end it, as in "Booking.com", so both are tried.
  for word in remembered.words() {
    whole = letters_of(word)
    if is_telling(whole, line) { return true }
    if whole.size == word.size or common_words.has(whole) { continue }
    if parts_of(word).any(part => is_telling(letters_of(part), line)) { return true }
  }

  has_whole_name(printed, remembered)
}

fn is_telling(letters: Str, line: [u8]) -> Bool {
  letters.size >= 4 and line.contains(letters) and not common_words.has(letters)
}

// The whole name may be short, so it has to begin and end where the line's words do.
fn has_whole_name(printed: Str, remembered: Str) -> Bool {
  name = parts_of(remembered).join("")
  is_all_common = remembered.words().list().all(word => common_words.has(letters_of(word)))
  if is_all_common or common_words.has(name) { return false }

  parts = parts_of(printed)
  for start in 0..parts.size {
    var rest = name[..]
    for part in parts[start..] {
      rest = rest.strip_prefix(part) else break
      if rest.is_empty() { return true }
    }
  }

  false
}

fn letters_of(word: Str) -> Text { word.bytes.filter(byte => byte is 'a'..='z').utf8_lossy() }

// What lies between spaces and punctuation. "C&A" is one part, and so is a figure such as "19,99".
fn parts_of(text: Str) -> List<Text> {
  var spaced = ""
  for at, byte in text.bytes {
    is_in_figure = byte is ',' | '.' | '/'
      and 0 < at < text.size - 1
      and text[at - 1].is_digit()
      and text[at + 1].is_digit()
    spaced.push(if byte is 'a'..='z' | '0'..='9' | '&' or is_in_figure { byte } else { ' ' })
  }

  spaced.words().list().map(part => Text(part))
}
