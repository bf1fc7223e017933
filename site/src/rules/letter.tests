import ./charge { Charge, Slot }
import ./helpers { charge_of, day }

fn dispute_on(ground: Ground) -> Dispute {
  Dispute { charge: charge_of(9460), ground, facts: [], asks_for_block: false }
}

test "a whole letter" {
  dispute = Dispute { ..dispute_on(:unrecognized), facts: [:card_at_hand, :sole_cardholder] }
  signer = Signer { name: " Ana Lima ", bank: "Banco Azul", card_digits: "5162 0000 1111 4321" }
  expect write(dispute, signer, :portuguese) == """
    Para: Banco Azul
    Assunto: contestação de cobrança no cartão final 4321

    Contesto este lançamento da minha fatura:
    Descrição: LOJA
    Data: 12/12/2026
    Valor cobrado: R$ 94,60
    Valor contestado: R$ 94,60

    Conferi as compras de que me lembro e não reconheço esta cobrança. O cartão está comigo. Ninguém mais usa o cartão.

    Solicito:
    - o estorno de R$ 94,60 e dos encargos sobre esse valor;
    - a suspensão da cobrança durante a análise;
    - o número de protocolo e uma resposta por escrito.

    Atenciosamente,
    Ana Lima
    """
}

test "what hasn't been filled in is left in brackets" {
  expect write(dispute_on(:unrecognized), Signer {}, :english).starts_with(
    "To: [your bank]\nSubject: dispute of a charge on the card ending in [last 4 digits]"
  )
}

test "an overcharge asks for the difference, in both languages" (language: Language) {
  letter = write(dispute_on(:overcharged(8600)), Signer {}, language)
  expect letter.contains(language.pick("o estorno de R$ 8,60 ", "a refund of R$ 8,60,"))
  expect letter.contains(language.pick("combinado foi de R$ 86,00", "agreed amount was R$ 86,00"))
}

test "an unknown plan's other installments are disputed too, but not a duplicate's" {
  charge = Charge { ..charge_of(9460), slot: Slot { number: 2, count: 4 } }
  expect write(Dispute { ..dispute_on(:unrecognized), charge }, Signer {}, :portuguese)
    .contains("demais parcelas")
  expect not write(Dispute { ..dispute_on(:duplicate(charge)), charge }, Signer {}, :portuguese)
    .contains("demais parcelas")
}

test "an overcharged plan's other installments are to be corrected, and not canceled" (
  language: Language,
) {
  slot = Slot { number: 2, count: 4 }
  dispute = Dispute {
    ..dispute_on(:overcharged_installment(30_000, slot)),
    charge: Charge { ..charge_of(9460), slot },
  }

  letter = write(dispute, Signer {}, language)
  expect letter.contains(
    language.pick("a correção das demais parcelas", "other installments to be corrected")
  )
  expect not letter.contains("cancel")
}

test "every letter prints the charge, and asks back just the disputed amount" (
  dispute: Dispute,
  language: Language,
) {
  letter = write(dispute, Signer {}, language)
  kept = match dispute.ground {
    :overcharged(agreed) => agreed
    :overcharged_installment(price, slot) => price / slot.count
      + if slot.number == 1 { price % slot.count } else { 0 }
    else => 0
  }

  (charged, asked) = (reais(dispute.charge.amount), reais(dispute.charge.amount - kept))
  for lines in [
    language.pick(
      "\nValor cobrado: {charged}\nValor contestado: {asked}\n",
      "\nAmount charged: {charged}\nAmount disputed: {asked}\n",
    ),
    language.pick("\n- o estorno de {asked} e ", "\n- a refund of {asked}, and "),
  ] {
    expect letter.contains(lines)
  }
}

// Each sentence is here in full, so that it can be read against what `dispute_for` proves of its
// ground. For a duplicate, that's nothing about how many purchases she made.
test "each ground says just what it rests on" (language: Language) {
  grounds: List<(Ground, Text, Text)> = [
    (
      :unrecognized,
      "Conferi as compras de que me lembro e não reconheço esta cobrança.",
      "I have checked the purchases that I remember, and I don't recognize this charge.",
    ),
    (
      :duplicate(Charge { ..charge_of(9460), date: day("2026-12-10") }),
      "Há outro lançamento com a mesma descrição e o mesmo valor em 10/12/2026. Esta cobrança está em duplicidade, e não corresponde a uma compra separada.",
      "There is another line with the same description and amount on 10 Dec 2026. This charge is a duplicate, and isn't for a separate purchase.",
    ),
    (
      :overcharged(8600),
      "Reconheço a compra, mas o valor combinado foi de R$ 86,00. Não autorizei a diferença.",
      "I recognize the purchase, but the agreed amount was R$ 86,00. I didn't authorize the difference.",
    ),
    (
      :overcharged_installment(25_001, Slot { number: 2, count: 3 }),
      "Reconheço a compra, mas o preço combinado foi de R$ 250,01, o que dá R$ 83,33 nesta parcela (2 de 3). Não autorizei a diferença.",
      "I recognize the purchase, but the agreed price was R$ 250,01, which makes R$ 83,33 for this installment (2 of 3). I didn't authorize the difference.",
    ),
    (
      :canceled("Filmes"),
      "A cobrança se refere à assinatura “Filmes”, que cancelei antes de ser cobrada.",
      "The charge is for the subscription “Filmes”, which I canceled before it was billed.",
    ),
  ]
  for (ground, portuguese, english) in grounds {
    paragraphs = write(dispute_on(ground), Signer {}, language).split_text("\n\n").list()
    expect paragraphs[2] == language.pick(portuguese, english)
  }
}

// The words that give each fact away, in Portuguese and in English.
table telltale(fact: Fact) -> (Str, Str) {
  :card_at_hand     => ("cartão está comigo", "have the card with me")
  :card_missing     => ("foi perdido ou furtado", "has been lost or stolen")
  :card_blocked     => ("Já fiz o bloqueio", "have already blocked")
  :sole_cardholder  => ("Ninguém mais usa", "Nobody else uses")
  :cardholders_deny => ("Consultei as outras pessoas", "have asked the other people")
  :no_trial         => ("não corresponde a nenhum teste", "doesn't match any free trial")
}

test "a letter states just its facts, and asks for a block just when that's due" (
  facts: List<Fact>,
  asks_for_block: Bool,
  language: Language,
) {
  letter =
    write(Dispute { ..dispute_on(:unrecognized), facts, asks_for_block }, Signer {}, language)
  for fact in Fact.all {
    (portuguese, english) = telltale(fact)
    expect letter.contains(language.pick(portuguese, english)) == facts.has(fact)
  }

  expect letter.contains(language.pick("bloqueio imediato", "blocked at once")) == asks_for_block
}

// One line for each ground, and two more that are unrecognized.
fn mixed_disputes() -> List<Dispute> {
  slot = Slot { number: 2, count: 4 }
  marked = Charge { ..charge_of(9460, name: "LOJA 02/04"), slot }
  [
    Dispute {
      ..dispute_on(:unrecognized),
      charge: marked,
      facts: [:card_missing, :cardholders_deny, :no_trial],
    },
    Dispute { ..dispute_on(:duplicate(marked)), charge: marked },
    dispute_on(:overcharged(8600)),
    Dispute { ..dispute_on(:overcharged_installment(30_000, slot)), charge: marked },
    Dispute { ..dispute_on(:canceled("Filmes")), charge: marked },
    Dispute { ..dispute_on(:unrecognized), facts: [:card_missing, :no_trial] },
    Dispute { ..dispute_on(:unrecognized), facts: [:card_missing, :no_trial] },
  ].map(dispute => Dispute { ..dispute, asks_for_block: true })
}

test "a whole joint letter" {
  disputes = [
    Dispute { ..dispute_on(:overcharged(8600)), charge: charge_of(9460, name: "BAR") },
    Dispute { ..dispute_on(:unrecognized), facts: [:card_at_hand, :sole_cardholder] },
  ]
  signer = Signer { name: "Ana Lima", bank: "Banco Azul", card_digits: "4321" }
  expect write_joint(disputes, signer, :portuguese) == """
    Para: Banco Azul
    Assunto: contestação de cobranças no cartão final 4321

    Contesto estes 2 lançamentos da minha fatura:

    Lançamento 1
    Descrição: BAR
    Data: 12/12/2026
    Valor cobrado: R$ 94,60
    Valor contestado: R$ 8,60
    Reconheço a compra, mas o valor combinado foi de R$ 86,00. Não autorizei a diferença.

    Lançamento 2
    Descrição: LOJA
    Data: 12/12/2026
    Valor cobrado: R$ 94,60
    Valor contestado: R$ 94,60
    Conferi as compras de que me lembro e não reconheço esta cobrança.

    O cartão está comigo.

    Quanto ao lançamento 2: Ninguém mais usa o cartão.

    Solicito:
    - o estorno de R$ 103,20 e dos encargos sobre esse valor;
    - a suspensão da cobrança durante a análise;
    - o número de protocolo e uma resposta por escrito.

    Atenciosamente,
    Ana Lima
    """
}

test "a joint letter speaks of the cards once, and names the lines of each answer and remedy" {
  paragraphs = write_joint(mixed_disputes(), Signer {}, :portuguese).split_text("\n\n").list()
  expect paragraphs[9..12].join("\n") == """
    Um cartão desta conta foi perdido ou furtado.
    Quanto ao lançamento 1: Consultei as outras pessoas que usam o cartão, e elas também não a reconhecem.
    Quanto aos lançamentos 1, 6 e 7: As cobranças não correspondem a nenhum teste grátis ou assinatura que eu tenha contratado.
    Solicito:
    - o bloqueio imediato do cartão perdido ou furtado;
    - o estorno de R$ 501,20 e dos encargos sobre esse valor;
    - o cancelamento ou estorno das demais parcelas dos lançamentos 1 e 5;
    - a correção das demais parcelas do lançamento 4, conforme o preço combinado;
    - o fim das cobranças de assinatura do lançamento 5;
    - a suspensão da cobrança durante a análise;
    - o número de protocolo e uma resposta por escrito.
    """

  english = write_joint(mixed_disputes(), Signer {}, :english).split_text("\n\n").list()
  expect english[9..12].join("\n") == """
    A card on this account has been lost or stolen.
    As for line 1: I have asked the other people who use the card, and they don't recognize it either.
    As for lines 1, 6 and 7: The charges don't match any free trial or subscription that I signed up for.
    I ask for:
    - the lost or stolen card to be blocked at once;
    - a refund of R$ 501,20, and of any fees on that amount;
    - the other installments of lines 1 and 5 to be canceled or refunded;
    - the other installments of line 4 to be corrected, in line with the agreed price;
    - the subscription charges of line 5 to be stopped;
    - the amount to be suspended during the review;
    - a case number and a written reply.
    """
}

test "each line of a joint letter reads as in its own, and with none unrecognized, no card is named" (
  language: Language,
) {
  disputes = mixed_disputes()[1..5].list()
  paragraphs = write_joint(disputes, Signer {}, language).split_text("\n\n").list()
  for at, dispute in disputes {
    own = write(dispute, Signer {}, language).split_text("\n\n").list()
    title = language.pick("Lançamento {at + 1}", "Line {at + 1}")
    expect paragraphs[at + 2].lines() == [title[..]] + own[1].lines()[1..] + [own[2]]
  }

  expect paragraphs[6].starts_with(language.pick("Solicito:", "I ask for:"))
}

test "a joint letter says each answer of just the lines that have it" (
  answers: [(Bool, Bool, Bool); 4],
  language: Language,
) {
  facts: List<Fact> = [:sole_cardholder, :cardholders_deny, :no_trial]
  disputes = answers.map(((a, b, c)) => Dispute {
    ..dispute_on(:unrecognized),
    facts: [0, 1, 2].filter(at => [a, b, c][at]).map(at => facts[at]),
  })

  letter = write_joint(disputes, Signer {}, language)
  for at, (portuguese, english) in [
    ("Ninguém mais", "Nobody else"),
    ("Consultei", "have asked"),
    ("teste grátis", "free trial"),
  ] {
    said = letter.lines().filter(line => line.contains(language.pick(portuguese, english)))
    expect said.size <= 1
    for index, dispute in disputes {
      expect said.any(line => line.contains("{index + 1}")) == dispute.facts.has(facts[at])
    }
  }
}

test "a boletim number is given once, and only beside a missing card" (language: Language) {
  signer = Signer { boletim: " 12345/2026 " }
  stolen = Dispute { ..dispute_on(:unrecognized), facts: [:card_missing] }
  copied = Dispute { ..dispute_on(:unrecognized), facts: [:card_at_hand] }
  overcharged = Dispute { ..dispute_on(:overcharged(8600)), asks_for_block: true }
  for (letter, times) in [
    (write(stolen, signer, language), 1),
    (write(stolen, Signer { boletim: " " }, language), 0),
    (write(copied, signer, language), 0),
    (write(overcharged, signer, language), 0),
    (write_joint([overcharged, stolen, stolen], signer, language), 1),
    (write_joint([overcharged, overcharged], signer, language), 0),
  ] {
    expect letter.split_text("boletim").list().size == times + 1
    expect letter.split_text(" 12345/2026.").list().size == times + 1
  }
}
