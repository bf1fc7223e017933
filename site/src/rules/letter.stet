// Puts disputes into words: in Portuguese for the bank, and in English to check what it says.
import time { Date }
import ./dates
import ./dispute { Dispute, Fact, Ground, Remedy }
import ./joint
import ./money { reais }

pub table Language | label: Str {
  portuguese       | "Português"
  english          | "English"
}

pub data Signer { name: Text = "", bank: Text = "", card_digits: Text = "", boletim: Text = "" }

fn Language.pick(self, portuguese: Str, english: Str) -> Text {
  if self == :portuguese { portuguese } else { english }
}

// A whole card number mustn't get into a letter, so anything longer is cut to its end.
pub fn last_four(typed: Str) -> Text {
  digits = typed.bytes.filter(byte => byte.is_digit())
  digits[max(0, digits.size - 4)..].utf8_lossy()
}

// The letter for one line.
pub fn write(dispute: Dispute, signer: Signer, language: Language) -> Text {
  var reasons: List<Text> = [ground_sentence(dispute.ground, language)]
  if dispute.last_had_card is some(day) { reasons.push(day_sentence(day, language)) }
  for fact in dispute.facts { reasons.push(fact_sentence(fact, language)) }
  if boletim_sentence([dispute], signer, language) is some(sentence) { reasons.push(sentence) }
  [
    opening(language.pick("cobrança", "a charge"), signer, language),
    language.pick(
      "Contesto este lançamento da minha fatura:\n",
      "I dispute this line of my statement:\n",
    ) + charge_details(dispute, language),
    reasons.join(" "),
    closing([dispute], signer, language),
  ].join("\n\n")
}

// One letter for several lines, which it numbers from 1.
pub fn write_joint(disputes: [Dispute], signer: Signer, language: Language) -> Text {
  var paragraphs: List<Text> = [
    opening(language.pick("cobranças", "charges"), signer, language),
    language.pick(
      "Contesto estes {disputes.size} lançamentos da minha fatura:",
      "I dispute these {disputes.size} lines of my statement:",
    ),
  ]
  for at, dispute in disputes {
    paragraphs.push(
      [
        language.pick("Lançamento {at + 1}", "Line {at + 1}"),
        charge_details(dispute, language),
        ground_sentence(dispute.ground, language),
      ].join("\n")
    )
  }

  var of_cards = List<Text>(), of_lines = List<Text>()
  for day in Set.of(disputes.filter_map(dispute => dispute.last_had_card)) {
    numbers = joint.numbers(disputes, dispute => dispute.last_had_card == day)
    sentence = day_sentence(day, language, is_of_several: numbers.size > 1)
    of_lines.push(said_of(numbers, sentence, language))
  }

  for fact in Fact.all {
    numbers = joint.numbers(disputes, dispute => dispute.facts.has(fact))
    if numbers.is_empty() { continue }
    sentence = fact_sentence(fact, language, is_of_several: numbers.size > 1)
    if fact.is_about_cards() {
      of_cards.push(sentence)
    } else {
      of_lines.push(said_of(numbers, sentence, language))
    }
  }

  if boletim_sentence(disputes, signer, language) is some(sentence) { of_cards.push(sentence) }
  paragraphs.extend([of_cards.join(" "), of_lines.join("\n"), closing(disputes, signer, language)])
  paragraphs.filter(paragraph => not paragraph.is_empty()).join("\n\n")
}

// Such as "lines 1, 2 and 5". In Portuguese it has its article, to follow "a" or "de".
fn lines_named(numbers: [Int], language: Language) -> Text {
  require not numbers.is_empty()

  last = numbers[numbers.size - 1]
  if numbers.size == 1 { return language.pick("o lançamento {last}", "line {last}") }
  others = numbers[..numbers.size - 1].map(number => "{number}").join(", ")
  language.pick("os lançamentos {others} e {last}", "lines {others} and {last}")
}

fn said_of(numbers: [Int], sentence: Str, language: Language) -> Text {
  lines = lines_named(numbers, language)
  language.pick("Quanto a{lines}: {sentence}", "As for {lines}: {sentence}")
}

fn filled(typed: Str, blank: Str) -> Text {
  if typed.is_blank() { "[{blank}]" } else { typed.trim() }
}

fn opening(subject: Str, signer: Signer, language: Language) -> Text {
  bank = filled(signer.bank, language.pick("nome do banco", "your bank"))
  digits =
    filled(last_four(signer.card_digits), language.pick("4 últimos dígitos", "last 4 digits"))
  language.pick(
    "Para: {bank}\nAssunto: contestação de {subject} no cartão final {digits}",
    "To: {bank}\nSubject: dispute of {subject} on the card ending in {digits}",
  )
}

fn closing(disputes: [Dispute], signer: Signer, language: Language) -> Text {
  asked = requests(disputes, language).map(request => "- {request}").join(";\n")
  name = filled(signer.name, language.pick("seu nome", "your name"))
  language.pick(
    "Solicito:\n{asked}.\n\nAtenciosamente,\n{name}",
    "I ask for:\n{asked}.\n\nSincerely,\n{name}",
  )
}

fn charge_details(dispute: Dispute, language: Language) -> Text {
  (name, date) = (dispute.charge.name, dispute.charge.date)
  (charged, disputed) = (reais(dispute.charge.amount), reais(dispute.amount()))
  language.pick(
    "Descrição: {name}\nData: {dates.numeric(date)}\nValor cobrado: {charged}\nValor contestado: {disputed}",
    "Description: {name}\nDate: {dates.short(date)}\nAmount charged: {charged}\nAmount disputed: {disputed}",
  )
}

fn ground_sentence(ground: Ground, language: Language) -> Text {
  match ground {
    :unrecognized => language.pick(
      "Conferi as compras de que me lembro e não reconheço esta cobrança.",
      "I have checked the purchases that I remember, and I don't recognize this charge.",
    )
    :duplicate(twin) => language.pick(
      "Há outro lançamento com a mesma descrição e o mesmo valor em {dates.numeric(twin.date)}. Esta cobrança está em duplicidade, e não corresponde a uma compra separada.",
      "There is another line with the same description and amount on {dates.short(twin.date)}. This charge is a duplicate, and isn't for a separate purchase.",
    )
    :overcharged(agreed) => language.pick(
      "Reconheço a compra, mas o valor combinado foi de {reais(agreed)}. Não autorizei a diferença.",
      "I recognize the purchase, but the agreed amount was {reais(agreed)}. I didn't authorize the difference.",
    )
    // The count is the line's, which may not be the one that she agreed to.
    :overcharged_installment(price, slot) => language.pick(
      "Reconheço a compra, mas o preço combinado foi de {reais(price)}, o que dá {reais(ground.agreed())} nesta parcela ({slot.number} de {slot.count}). Não autorizei a diferença.",
      "I recognize the purchase, but the agreed price was {reais(price)}, which makes {reais(ground.agreed())} for this installment ({slot.number} of {slot.count}). I didn't authorize the difference.",
    )
    :canceled(subscription) => language.pick(
      "A cobrança se refere à assinatura “{subscription}”, que cancelei antes de ser cobrada.",
      "The charge is for the subscription “{subscription}”, which I canceled before it was billed.",
    )
  }
}

fn fact_sentence(fact: Fact, language: Language, is_of_several: Bool = false) -> Text {
  match fact {
    :card_at_hand => language.pick("O cartão está comigo.", "I have the card with me.")
    :card_missing => language.pick(
      "Um cartão desta conta foi perdido ou furtado.",
      "A card on this account has been lost or stolen.",
    )
    :card_blocked =>
      language.pick("Já fiz o bloqueio desse cartão.", "I have already blocked that card.")
    :sole_cardholder => language.pick("Ninguém mais usa o cartão.", "Nobody else uses the card.")
    :cardholders_deny if is_of_several => language.pick(
      "Consultei as outras pessoas que usam o cartão, e elas também não reconhecem essas cobranças.",
      "I have asked the other people who use the card, and they don't recognize them either.",
    )
    :cardholders_deny => language.pick(
      "Consultei as outras pessoas que usam o cartão, e elas também não a reconhecem.",
      "I have asked the other people who use the card, and they don't recognize it either.",
    )
    :no_trial if is_of_several => language.pick(
      "As cobranças não correspondem a nenhum teste grátis ou assinatura que eu tenha contratado.",
      "The charges don't match any free trial or subscription that I signed up for.",
    )
    :no_trial => language.pick(
      "A cobrança não corresponde a nenhum teste grátis ou assinatura que eu tenha contratado.",
      "The charge doesn't match any free trial or subscription that I signed up for.",
    )
  }
}

fn day_sentence(day: Date, language: Language, is_of_several: Bool = false) -> Text {
  dated = if is_of_several {
    language.pick(
      "as cobranças são desse dia ou posteriores",
      "the charges are from that day or later",
    )
  } else {
    language.pick("a cobrança é desse dia ou posterior", "the charge is from that day or later")
  }

  language.pick(
    "Estive com o meu cartão pela última vez em {dates.numeric(day)}, e {dated}.",
    "I last had my card on {dates.short(day)}, and {dated}.",
  )
}

// A letter says that a card is missing just if one is, and it has an unrecognized line.
pub fn takes_boletim(disputes: [Dispute]) -> Bool {
  disputes.any(dispute => dispute.facts.has(:card_missing))
}

fn boletim_sentence(disputes: [Dispute], signer: Signer, language: Language) -> Text? {
  if signer.boletim.is_blank() or not takes_boletim(disputes) { return none }
  number = signer.boletim.trim()
  language.pick(
    "Foi registrado o boletim de ocorrência nº {number}.",
    "A police report (boletim de ocorrência) has been filed, number {number}.",
  )
}

fn requests(disputes: [Dispute], language: Language) -> List<Text> {
  // The refund that it asks for is the total of the disputed amounts.
  spec figure = reais(disputes.sum(dispute => dispute.amount()))
  claim result.has(
    if language == :portuguese {
      "o estorno de {figure} e dos encargos sobre esse valor"
    } else {
      "a refund of {figure}, and of any fees on that amount"
    }
  )

  var list = List<Text>()
  if disputes.any(dispute => dispute.asks_for_block) {
    list.push(
      language.pick(
        "o bloqueio imediato do cartão perdido ou furtado",
        "the lost or stolen card to be blocked at once",
      )
    )
  }

  amount = reais(disputes.sum(dispute => dispute.amount()))
  list.push(
    language.pick(
      "o estorno de {amount} e dos encargos sobre esse valor",
      "a refund of {amount}, and of any fees on that amount",
    )
  )

  for remedy in Remedy.all {
    numbers = joint.numbers(disputes, dispute => dispute.calls_for(remedy))
    if numbers.is_empty() { continue }
    list.push(
      if disputes.size == 1 {
        own_request(remedy, language)
      } else {
        joint_request(remedy, numbers, language)
      }
    )
  }

  list.push(
    language.pick(
      "a suspensão da cobrança durante a análise",
      "the amount to be suspended during the review",
    )
  )
  list.push(
    language.pick(
      "o número de protocolo e uma resposta por escrito",
      "a case number and a written reply",
    )
  )
  list
}

fn own_request(remedy: Remedy, language: Language) -> Text {
  match remedy {
    :cancel_installments => language.pick(
      "o cancelamento ou estorno das demais parcelas desta cobrança",
      "this charge's other installments to be canceled or refunded",
    )
    :correct_installments => language.pick(
      "a correção das demais parcelas, conforme o preço combinado",
      "the other installments to be corrected, in line with the agreed price",
    )
    :stop_subscription => language.pick(
      "o fim das cobranças desta assinatura",
      "this subscription's charges to be stopped",
    )
  }
}

fn joint_request(remedy: Remedy, numbers: [Int], language: Language) -> Text {
  lines = lines_named(numbers, language)
  match remedy {
    :cancel_installments => language.pick(
      "o cancelamento ou estorno das demais parcelas d{lines}",
      "the other installments of {lines} to be canceled or refunded",
    )
    :correct_installments => language.pick(
      "a correção das demais parcelas d{lines}, conforme o preço combinado",
      "the other installments of {lines} to be corrected, in line with the agreed price",
    )
    :stop_subscription => language.pick(
      "o fim das cobranças de assinatura d{lines}",
      "the subscription charges of {lines} to be stopped",
    )
  }
}
