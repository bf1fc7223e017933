// Tells a refund, or a payment of the bill, from a charge.
import time { Date }
import ./columns
import ./dates
import ./figures { is_currency, is_figure, is_price }
import ./money

const credit_names = [
  "ESTORNO",
  "PAGAMENTO RECEBIDO",
  "PAGAMENTO EFETUADO",
  "PAGAMENTO EM ",
  "PAGAMENTO DE FATURA",
]

// `words` has all that follows the line's date, as `with_plain_minus` leaves it.
pub fn is_refund(words: [Text], today: Date) -> Bool {
  if has_minus(words) { return true }

  // A plus or a name only counts on a line that would otherwise have its amount.
  (_, middle) = figures.cut_amount(words) else return false
  middle.last() == "+" or has_credit_name(columns.without_outer_dashes(middle), today)
}

// Spells each dash and minus as "-", and joins a minus to its figure. A true minus, or a dash that
// follows the R$, belongs to the figure however far away it is. The line's name is spelled so too.
pub fn with_plain_minus(take words: List<Text>) -> List<Text> {
  printed = words.join(" ")
  plain = printed.replace("–", "-").replace("R$ - ", "R$ -").replace("− ", "-").replace("−", "-")
  if plain == printed { words } else { plain.words().list().map(word => Text(word)) }
}

fn by_csv_column(words: [Text]) -> List<Text> { with_plain_minus(columns.cut_at_commas(words)) }

// A comma may be a decimal one, as in "-286,00", or part two columns, as in "STEAM,-286.00". Each
// reading hides the other's minus, so both are tried.
fn has_minus(words: [Text]) -> Bool {
  if not words.any(word => word.has('-')) { return false }
  has_signed_amount(words) or has_signed_amount(by_csv_column(words)) or ends_signed(words)
}

// Whether a minus is joined to any amount, or to its currency. A hyphen in a name or a code, as in
// "BR-101" or "13.083-970", isn't one.
fn has_signed_amount(words: [Text]) -> Bool {
  var text = words.join(" ").replace("(", " ").replace(")", " ")
  for symbol in ["€", "£", "¥"] { text = text.replace(symbol, "{symbol} ") }
  pieces = text.words().list()
  for at, piece in pieces {
    (front, some(back)) = piece.cut('-') else continue
    is_signed = if front.is_empty() {
      is_figure(back)
        or (at > 0 and is_price(pieces[at - 1], back))
        or is_price(back, pieces.get(at + 1) else "")
    } else if is_currency(front) {
      is_figure(back)
    } else {
      has_centavos = front.size >= 3 and front[front.size - 3] is ',' | '.'
      is_figure(front) and (back.is_empty() or has_centavos)
    }

    if is_signed { return true }
  }

  false
}

// The last word is where the amount stands, so there any hyphen counts, even on a whole number.
fn ends_signed(words: [Text]) -> Bool {
  last = figures.last_in_reais(words) else return false
  last.has('-') and money.read_amount(last.replace("-", "")) is not none
}

// Whether the name is a refund's or a payment's, once any more dates and times are passed over.
fn has_credit_name(name_words: [Text], today: Date) -> Bool {
  words = by_csv_column(name_words)
  var at = 0
  while at < words.size {
    if dates.read_leading(words[at..], today) is some((_, size)) {
      at += size
    } else if words[at] == "-" or dates.is_part_of_time(words[at]) {
      at += 1
    } else {
      name = words[at..].join(" ").upper_ascii()
      return credit_names.any(start => name.starts_with(start))
    }
  }

  false
}
