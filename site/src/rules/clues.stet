// What can be told from the name on a statement line, which is often a middleman's.
import ./charge { Charge }
import ./lead
import ./money

data Middleman { starts: List<Text>, clue: Text }

const middlemen: List<Middleman> = [
  Middleman {
    starts: ["PAG*", "PAGSEGURO"],
    clue: "PAG* is PagBank, whose card machines many small shops use. What follows is often the owner's own name, and not the one over the door.",
  },
  Middleman {
    starts: ["MP*", "MERCADOPAGO", "MERCADOLIVRE"],
    clue: "This went through Mercado Pago, which takes payments for Mercado Livre and for many small shops. A cart from several sellers can arrive as one charge.",
  },
  Middleman {
    starts: ["IFD*", "IFOOD"],
    clue: "This went through iFood. The name may be the restaurant's legal one, and the amount may include delivery or a tip.",
  },
  Middleman {
    starts: ["EBN*", "EBANX", "DL*", "DLOCAL"],
    clue: "This went through a company that collects in reais for foreign sites and apps, such as games, streaming and online shops.",
  },
  Middleman {
    starts: ["PAYPAL", "PP*"],
    clue: "This went through PayPal, whose activity page names the seller.",
  },
  Middleman {
    starts: ["APPLE.COM", "APPLECOMBILL"],
    clue: "Apple bills apps, storage and subscriptions under this name, sometimes several at once, and for a whole family.",
  },
  Middleman {
    starts: ["GOOGLE"],
    clue: "Google bills apps, storage and subscriptions under this name. Your Google account lists them under Payments.",
  },
  Middleman {
    starts: ["AMZN", "AMAZON"],
    clue: "This is Amazon, which also bills for other sellers, Prime and Kindle books.",
  },
  Middleman {
    starts: ["HTM*", "HOTMART"],
    clue: "This went through Hotmart, which sells online courses and memberships for their authors.",
  },
  Middleman {
    starts: ["PADDLE", "FS*", "FASTSPRING"],
    clue: "This went through a reseller of software subscriptions, which often begin as free trials.",
  },
  Middleman {
    starts: ["SUMUP", "ZP*", "PG*"],
    clue: "The start of this name is a payment company's. What follows may be the seller's legal name, and not the one over the door.",
  },
]

// Sentences that may help someone recognize `charge`. `statement` has all the lines.
pub fn about(charge: Charge, statement: [Charge]) -> List<Text> {
  [
    middleman_clue(charge),
    installment_clue(charge),
    foreign_clue(charge),
    tax_clue(charge, statement),
  ].filter_map(clue => clue)
}

fn middleman_clue(charge: Charge) -> Text? {
  name = charge.name.upper_ascii().replace(" ", "")
  middlemen.first_where(middleman => middleman.starts.any(start => name.starts_with(start)))?.clue
}

fn installment_clue(charge: Charge) -> Text? {
  slot = try charge.slot
  total = money.reais(charge.amount * slot.count)
  age = if slot.number == 1 {
    ""
  } else {
    ", made about {(slot.number - 1).with_noun("month", "months")} before this bill"
  }

  "The line is marked as installment {slot.number} of {slot.count}. So think of a purchase of about {total}{age}."
}

fn foreign_clue(charge: Charge) -> Text? {
  price = try charge.foreign_price
  "The line shows a foreign price, so the amount that you saw was probably {price.currency.show(price.amount)}."
}

fn tax_clue(charge: Charge, statement: [Charge]) -> Text? {
  if not charge.name.upper_ascii().words().list().has("IOF") { return none }
  general = "IOF is a federal tax on foreign purchases and on credit, which some banks put on a line of its own."
  taxed = statement.first_where(
    other => other != charge and (lead.iof_on(other.amount) - charge.amount).abs() <= 1
  ) else return general
  "{general} This one is about 3,5% of the {money.reais(taxed.amount)} for {taxed.name}."
}
