import ./charge { Charge, Slot }
import ./helpers { charge_of, day }

fn dispute_on(ground: Ground) -> Dispute {
  Dispute { charge: charge_of(9460), ground, facts: [], asks_for_block: false }
}

test "a whole letter" {
  dispute = Dispute { ..dispute_on(:unrecognized), facts: [:card_at_hand, :sole_cardholder] }
  signer = Signer { name: " Ana Lima ", bank: "Banco Azul", card_digits: "5162 0000 1111 4321" }
  expect write(dispute, signer, :portuguese) == """
    Para: Banco Azul
    Assunto: contestação de cobrança no cartão final 4321

    Contesto este lançamento da minha fatura:
    Descrição: LOJA
    Data: 12/12/2026
    Valor cobrado: R$ 94,60
    Valor contestado: R$ 94,60

    Conferi as compras de que me lembro e não reconheço esta cobrança. O cartão está comigo. Ninguém mais usa o cartão.

    Solicito:
    - o estorno de R$ 94,60 e dos encargos sobre esse valor;
    - a suspensão da cobrança durante a análise;
    - o número de protocolo e uma resposta por escrito.

    Atenciosamente,
    Ana Lima
    """
}

test "what hasn't been filled in is left in brackets" {
  expect write(dispute_on(:unrecognized), Signer {}, :english).starts_with(
    "To: [your bank]\nSubject: dispute of a charge on the card ending in [last 4 digits]"
  )
}

test "an overcharge asks for the difference, in both languages" (language: Language) {
  letter = write(dispute_on(:overcharged(8600)), Signer {}, language)
  expect letter.contains(language.pick("o estorno de R$ 8,60 ", "a refund of R$ 8,60,"))
  expect letter.contains(language.pick("combinado foi de R$ 86,00", "agreed amount was R$ 86,00"))
}

test "an unknown plan's other installments are disputed too, but not a duplicate's" {
  charge = Charge { ..charge_of(9460), slot: Slot { number: 2, count: 4 } }
  expect write(Dispute { ..dispute_on(:unrecognized), charge }, Signer {}, :portuguese)
    .contains("demais parcelas")
  expect not write(Dispute { ..dispute_on(:duplicate(charge)), charge }, Signer {}, :portuguese)
    .contains("demais parcelas")
}

test "an overcharged plan's other installments are to be corrected, and not canceled" (
  language: Language,
) {
  slot = Slot { number: 2, count: 4 }
  dispute = Dispute {
    ..dispute_on(:overcharged_installment(30_000, slot)),
    charge: Charge { ..charge_of(9460), slot },
  }

  letter = write(dispute, Signer {}, language)
  expect letter.contains(
    language.pick("a correção das demais parcelas", "other installments to be corrected")
  )
  expect not letter.contains("cancel")
}

test "every letter prints the charge, and asks back just the disputed amount" (
  dispute: Dispute,
  language: Language,
) {
  letter = write(dispute, Signer {}, language)
  kept = match dispute.ground {
    :overcharged(agreed) => agreed
    :overcharged_installment(price, slot) => price / slot.count
      + if slot.number == 1 { price % slot.count } else { 0 }
    else => 0
  }

  (charged, asked) = (reais(dispute.charge.amount), reais(dispute.charge.amount - kept))
  for lines in [
    language.pick(
      "\nValor cobrado: {charged}\nValor contestado: {asked}\n",
      "\nAmount charged: {charged}\nAmount disputed: {asked}\n",
    ),
    language.pick("\n- o estorno de {asked} e ", "\n- a refund of {asked}, and "),
  ] {
    expect letter.contains(lines)
  }
}

// Each sentence is here in full, so that it can be read against what `dispute_for` proves of its
// ground. For a duplicate, that's nothing about how many purchases she made.
test "each ground says just what it rests on" (language: Language) {
  grounds: List<(Ground, Text, Text)> = [
    (
      :unrecognized,
      "Conferi as compras de que me lembro e não reconheço esta cobrança.",
      "I have checked the purchases that I remember, and I don't recognize this charge.",
    ),
    (
      :duplicate(Charge { ..charge_of(9460), date: day("2026-12-10") }),
      "Há outro lançamento com a mesma descrição e o mesmo valor em 10/12/2026. Esta cobrança está em duplicidade, e não corresponde a uma compra separada.",
      "There is another line with the same description and amount on 10 Dec 2026. This charge is a duplicate, and isn't for a separate purchase.",
    ),
    (
      :overcharged(8600),
      "Reconheço a compra, mas o valor combinado foi de R$ 86,00. Não autorizei a diferença.",
      "I recognize the purchase, but the agreed amount was R$ 86,00. I didn't authorize the difference.",
    ),
    (
      :overcharged_installment(25_001, Slot { number: 2, count: 3 }),
      "Reconheço a compra, mas o preço combinado foi de R$ 250,01, o que dá R$ 83,33 nesta parcela (2 de 3). Não autorizei a diferença.",
      "I recognize the purchase, but the agreed price was R$ 250,01, which makes R$ 83,33 for this installment (2 of 3). I didn't authorize the difference.",
    ),
    (
      :canceled("Filmes"),
      "A cobrança se refere à assinatura “Filmes”, que cancelei antes de ser cobrada.",
      "The charge is for the subscription “Filmes”, which I canceled before it was billed.",
    ),
  ]
  for (ground, portuguese, english) in grounds {
    paragraphs = write(dispute_on(ground), Signer {}, language).split_text("\n\n").list()
    expect paragraphs[2] == language.pick(portuguese, english)
  }
}

// The words that give each fact away, in Portuguese and in English.
table telltale(fact: Fact) -> (Str, Str) {
  :card_at_hand     => ("cartão está comigo", "have the card with me")
  :card_missing     => ("foi perdido ou furtado", "has been lost or stolen")
  :card_blocked     => ("Já fiz o bloqueio", "have already blocked")
  :sole_cardholder  => ("Ninguém mais usa", "Nobody else uses")
  :cardholders_deny => ("Consultei as outras pessoas", "have asked the other people")
  :no_trial         => ("não corresponde a nenhum teste", "doesn't match any free trial")
}

test "a letter states just its facts, and asks for a block just when that's due" (
  facts: List<Fact>,
  asks_for_block: Bool,
  language: Language,
) {
  letter =
    write(Dispute { ..dispute_on(:unrecognized), facts, asks_for_block }, Signer {}, language)
  for fact in Fact.all {
    (portuguese, english) = telltale(fact)
    expect letter.contains(language.pick(portuguese, english)) == facts.has(fact)
  }

  expect letter.contains(language.pick("bloqueio imediato", "blocked at once")) == asks_for_block
}
