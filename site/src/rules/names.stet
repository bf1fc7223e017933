// What can be told from the name on a statement line, which is often a middleman's.
import text_search
import ./charge { Charge }
import ./lead
import ./money

data Middleman { starts: List<Text>, clue: Text }

const middlemen: List<Middleman> = [
  Middleman {
    starts: ["PAG*", "PAGSEGURO"],
    clue: "PAG* is PagBank, whose card machines many small shops use. What follows is often the owner's own name, and not the one over the door.",
  },
  Middleman {
    starts: ["MP*", "MERCADOPAGO", "MERCADOLIVRE"],
    clue: "This went through Mercado Pago, which takes payments for Mercado Livre and for many small shops. A cart from several sellers can arrive as one charge.",
  },
  Middleman {
    starts: ["IFD*", "IFOOD"],
    clue: "This went through iFood. The name may be the restaurant's legal one, and the amount may include delivery or a tip.",
  },
  Middleman {
    starts: ["EBN*", "EBANX", "DL*", "DLOCAL"],
    clue: "This went through a company that collects in reais for foreign sites and apps, such as games, streaming and online shops.",
  },
  Middleman {
    starts: ["PAYPAL", "PP*"],
    clue: "This went through PayPal, whose activity page names the seller.",
  },
  Middleman {
    starts: ["APPLE.COM", "APPLECOMBILL"],
    clue: "Apple bills apps, storage and subscriptions under this name, sometimes several at once, and for a whole family.",
  },
  Middleman {
    starts: ["GOOGLE"],
    clue: "Google bills apps, storage and subscriptions under this name. Your Google account lists them under Payments.",
  },
  Middleman {
    starts: ["AMZN", "AMAZON"],
    clue: "This is Amazon, which also bills for other sellers, Prime and Kindle books.",
  },
  Middleman {
    starts: ["HTM*", "HOTMART"],
    clue: "This went through Hotmart, which sells online courses and memberships for their authors.",
  },
  Middleman {
    starts: ["PADDLE", "FS*", "FASTSPRING"],
    clue: "This went through a reseller of software subscriptions, which often begin as free trials.",
  },
  Middleman {
    starts: ["SUMUP", "ZP*", "PG*"],
    clue: "The start of this name is a payment company's. What follows may be the seller's legal name, and not the one over the door.",
  },
]

// These turn up in too many names to tell one shop from another.
const common_words = [
  "loja", "lojas", "shop", "store", "order", "pedido", "compra", "parc", "parcela", "ltda",
  "brasil", "paulo", "online", "from", "with", "para",
]

// Sentences that may help someone recognize `charge`. `statement` has all the lines.
pub fn clues(charge: Charge, statement: [Charge]) -> List<Text> {
  [
    middleman_clue(charge),
    installment_clue(charge),
    foreign_clue(charge),
    tax_clue(charge, statement),
  ].filter_map(clue => clue)
}

fn middleman_clue(charge: Charge) -> Text? {
  name = charge.name.upper_ascii().replace(" ", "")
  middlemen.first_where(middleman => middleman.starts.any(start => name.starts_with(start)))?.clue
}

fn installment_clue(charge: Charge) -> Text? {
  slot = try charge.slot
  total = money.reais(charge.amount * slot.count)
  age = if slot.number == 1 {
    ""
  } else {
    ", made about {(slot.number - 1).with_noun("month", "months")} before this bill"
  }

  "The line is marked as installment {slot.number} of {slot.count}. So think of a purchase of about {total}{age}."
}

fn foreign_clue(charge: Charge) -> Text? {
  price = try charge.foreign_price
  "The line shows a foreign price, so the amount that you saw was probably {price.currency.show(price.amount)}."
}

fn tax_clue(charge: Charge, statement: [Charge]) -> Text? {
  if not charge.name.upper_ascii().words().list().has("IOF") { return none }
  about = "IOF is a federal tax on foreign purchases and on credit, which some banks put on a line of its own."
  taxed = statement.first_where(
    other => other != charge and (lead.iof_on(other.amount) - charge.amount).abs() <= 1
  ) else return about
  "{about} This one is about 3,5% of the {money.reais(taxed.amount)} for {taxed.name}."
}

// Whether the statement's name has a telling word of what someone remembers, or the whole of it.
pub fn mentions(statement_name: Str, what: Str) -> Bool {
  (printed, remembered) = (text_search.fold(statement_name), text_search.fold(what))
  line = printed.bytes.filter(byte => byte is 'a'..='z' | ' ')

  // A long word counts anywhere, since statements run words together. Punctuation may join a name,
  // as in "Wal-Mart", or end it, as in "Booking.com", so both are tried.
  for word in remembered.words() {
    whole = letters_of(word)
    if is_telling(whole, line) { return true }
    if whole.size == word.size or common_words.has(whole) { continue }
    if parts_of(word).any(part => is_telling(letters_of(part), line)) { return true }
  }

  has_whole_name(printed, remembered)
}

fn is_telling(letters: Str, line: [u8]) -> Bool {
  letters.size >= 4 and line.contains(letters) and not common_words.has(letters)
}

// The whole name may be short, so it has to begin and end where the line's words do.
fn has_whole_name(printed: Str, remembered: Str) -> Bool {
  name = parts_of(remembered).join("")
  is_all_common = remembered.words().list().all(word => common_words.has(letters_of(word)))
  if is_all_common or common_words.has(name) { return false }

  parts = parts_of(printed)
  for start in 0..parts.size {
    var rest = name[..]
    for part in parts[start..] {
      rest = rest.strip_prefix(part) else break
      if rest.is_empty() { return true }
    }
  }

  false
}

fn letters_of(word: Str) -> Text { word.bytes.filter(byte => byte is 'a'..='z').utf8_lossy() }

// What lies between spaces and punctuation. "C&A" is one part, and so is a figure such as "19,99".
fn parts_of(text: Str) -> List<Text> {
  var spaced = ""
  for at, byte in text.bytes {
    is_in_figure = byte is ',' | '.' | '/'
      and 0 < at < text.size - 1
      and text[at - 1].is_digit()
      and text[at + 1].is_digit()
    spaced.push(if byte is 'a'..='z' | '0'..='9' | '&' or is_in_figure { byte } else { ' ' })
  }

  spaced.words().list().map(part => Text(part))
}
