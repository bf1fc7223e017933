# Reviews

Still open are the first review's bugs 3, 4 and 5, and the second's 5, 6 and 7. The other bugs have been
mended. The owner has decided that short names count, and has settled the other questions as the page
stands.

## 9 January 2027, of bca960a

I drove the page in Chromium, at desktop and phone widths. I tried corrections of open, confirmed and
contested lines, the same line corrected twice, odd years, pasting again, CSV rows, two months of one
plan, duplicates, two tabs, double clicks, reloads, a missing card, erasing and the example. The proved
rules held wherever I tried them. With 100 lines and 30 payments, a whole run took under 4 seconds.

Below, the card is at hand, and a purchase has an exact price, no date and "Not sure" for installments,
unless it says otherwise. To "deny" a line is to list nothing more, and to say that nobody else uses the
card and that it isn't a trial.

### Bugs, worst first

1. **A contested installment that's corrected to more than the whole price asks back too little.**
   - Input: paste `12/12/2026 MAGALU 03/10 120,00`. List "Geladeira" at 1.000,00 in 10 installments, and
     press "It's mine, but I was overcharged". Correct the amount to 1.200,00.
   - Right: R$ 1.100,00 back, and the other installments corrected. README.md says that an overcharged
     installment asks back just what it's above the marked installment, which is R$ 100,00. The mark
     isn't a date here, since she gave 10 installments herself.
   - Seen: the letter asks back R$ 200,00, and drops the request to correct the other installments, with
     no warning. At 999,99 it asks back R$ 899,99, and keeps that request.
   - Also: contest `12/12/2026 LOJA 110,00` against "Fone" at 100,00, and correct its description to
     `LOJA Parcela 1 de 10`. She's now billed R$ 1.100,00 in all. The letter still asks for R$ 10,00, and
     asks nothing about the other nine.

2. **She's told that there's nothing to dispute in an installment that's four times too high.**
   - Input: paste `12/11/2026 MAGALU 03/10 100,00` and `12/12/2026 MAGALU 04/10 400,00`. For the first,
     list "Geladeira Magalu" at 1.000,00, and confirm the exact match. Look into the second.
   - Right: she isn't advised to accept it. It's R$ 300,00 above what her price gives, and by itself the
     page would let her contest it.
   - Seen: "“Geladeira Magalu” would fit […] If this line is another month's payment for it, there's
     nothing to dispute, and you can mark it as recognized." It is another month's payment, so she would
     accept it. The note shows no difference and isn't labeled an estimate, as SPEC.md asks.

3. **A second correction hands her a letter that denies a purchase which she called hers.**
   - Input: paste `10/12/2026 BAR DO ZE 110,00`. List "Jantar" at 100,00, say no to the tip and deny the
     line. Press "Look again", and then "It's mine, but I was overcharged". Correct the amount to 100,00,
     which reopens the line at an exact lead. Without answering that, correct it to 90,00.
   - Right: she's taken back to her purchases. README.md says that a reopened line goes to its next lead
     or to her purchases, and isn't handed a letter that denies it. Her last word was that it's hers.
   - Seen: "Nothing you remember explains it.", with a letter that says "não reconheço esta cobrança"
     and asks back all R$ 90,00.

4. **An unquoted CSV row with more than three columns is misread with no warning.**
   - Input: paste `2026-12-12,STEAMGAMES,286.00,50.00`.
   - Right: the warning that README.md promises for a line with two amounts. The same row gets it with
     semicolons, and so does one with its fields in quotes.
   - Seen: only "Found 1 charge, R$ 50,00 in all." Denied, its letter asks back R$ 50,00 for
     "STEAMGAMES,286.00".
   - Also: `2026-12-12,STEAMGAMES,USD,50.00` is read as R$ 50,00, though with semicolons it's left out as
     not being in reais. `2026-12-12,LOJA,03/10,Casa,189.99` loses its mark, so its letter doesn't ask
     to cancel the other installments.

5. **Pasting the same text again can add a corrected line a second time.**
   - Input: paste `10/12/2026 PADARIA 12,00`, `11/12/2026 UBER 25,00` and `12/12/2026 UBER 25,00`.
     Correct the third line's date to 11/12/2026. Under "Add lines", paste the same three again.
   - Right: nothing is added, and R$ 62,00 is open. README.md says that a corrected line counts both as
     it is and as it was pasted.
   - Seen: a third UBER line, dated 12 Dec, and R$ 87,00 open. She could dispute a charge that was never
     made.

### For the owner to decide

I saw each of these. Most are as README.md says, but each could hurt her.

- **Should a contested line be divided by a mark that she adds later?** She contests `BAR DO ZE 110,00`
  against a dinner of 100,00, "Paid at once", and corrects it to `BAR DO ZE 10/12`, its date, at 95,00.
  That's below her price, yet the letter asks back R$ 86,67 as installment 10 of 12.
- **Is an installment for the whole price no overcharge?** In bug 1, correct the amount to 1.000,00. She's
  told that there's "no overcharge to ask back". Its next lead warns of it, but can't be contested.
- **Should a later month of a contested plan go into the joint letter as unrecognized?** Look into
  `MAGALU 03/10 120,00` and `MAGALU 04/10 120,00` together, contest the first against 1.000,00 and deny
  the rest. The letter both recognizes and denies the purchase, and asks both to correct and to cancel
  its installments. A note above it suggests marking the second as recognized.
- **Should she be told when a correction spoils a confirmed line?** A book of R$ 100,00 still explains a
  line that's corrected to R$ 1.000,00. Its screen shows the difference, but all of it counts as
  "Explained". A line that's corrected to a year before its purchase stays "Mystery solved."
- **Should a foreign price on the line hide a near one?** For `PADDLE USD 21,40 126,70`, a purchase of
  US$ 20,00 isn't offered, and she ends with a letter that denies it. It's within the 15% that README.md
  allows, which doesn't mention this exception.
- **Should she be told when a correction changes a letter's ground?** Correct the description of one of
  two duplicates, and its letter turns from "charged twice" to "I don't recognize this charge".
- **Should a line's old text keep a real line out?** Correct `13/12/2026 UBER 25,00` to 52,00. A real
  ride of 25,00 on that day is then refused, as "already here".
- **Should an equal price under another name be questioned?** "Livro" and "O livro", both at 50,00,
  explain two charges exactly.
- **Should more names count as refunds?** `13/12/2026 Crédito de LOJA 70,00` is read as a charge.

### What's called proved

README.md now says where these stop. I tried the first three as slips in a copy, and the page as it's
committed has none of them.

- With a no to one group of orders ruling out every other group, all the claims and tests still pass.
- So they do if payments with no line aren't counted as her work, which lets the example replace them.
- With every line taken to have reached every question, all the claims pass, and a test fails.
- The claims allow bugs 1 and 3.

## 9 January 2027, second review, of b684fcf

The code is as it was for the review above, whose bugs I don't repeat. I drove the released page in
Chromium, and looked where that review didn't: how names are matched, long plans with dates, the notes
about a purchase that's in use, refunds, foreign prices, Undo, sorting, full storage, São Paulo's time
zone and a dark screen 320 pixels wide. I saw no exact match that didn't add up, no unlabeled estimated
lead and no payment used twice. The slowest click took about a second, with 40 marked lines and 30
payments, and 1,000 lines went into one letter without trouble. The terms are as above.

### Bugs, worst first

1. **She's told that there's nothing to dispute in an installment that she has already paid.** Unlike
   bug 2 above, each amount here fits the plan to the centavo.
   - Input: paste `12/11/2026 MAGALU 1.000,00` and `12/12/2026 MAGALU 02/10 100,00`. For the first, list
     "Geladeira" at 1.000,00, and confirm the exact match. Deny the second.
   - Right: she isn't advised to accept it. She has confirmed that the whole price was billed in November,
     so any installment of it is money paid twice.
   - Seen: "If this line is another month's payment for it, there's nothing to dispute, and you can mark
     it as recognized."
   - Also: the same advice comes when `12/11/2026 MAGALU 03/10 100,00` is confirmed and 03/10 is billed
     again on 12/12/2026, and for `MAGALU 100,00` a month after 10/10 was confirmed. With 03/10 billed on
     two days running, it's printed under "It looks as if you were charged twice."

2. **A shop's name isn't recognized if she spells it just as the line does, with a dot, hyphen or
   apostrophe.**
   - Input: paste `12/12/2026 BOOKING.COM 02/06 135,00`. List "Booking.com" at 600,00 in 6 installments,
     and deny the line.
   - Right: the purchase is offered first. README.md says that a marked line offers a purchase that it
     names, and that no dispute is drafted until she has said no to it. Listed as "Booking", it's offered,
     and she can contest the R$ 35,00.
   - Seen: no lead and no note. The letter says "não reconheço esta cobrança", asks back R$ 135,00, and
     asks to cancel the other installments of her own purchase.
   - Also: "Netflix.com" for `NETFLIX.COM`, "McDonald's" for `MCDONALD'S` and "Wal-Mart" for `WAL-MART`,
     each listed at 600,00 for a line of 850,00.

3. **A long plan that's billed on the same day each month stops being offered in its second year.**
   - Input: paste `01/11/2026 MAGALU 13/24 100,00`. List "Geladeira Magalu" at 2.400,00 in 24 installments,
     bought on 01/10/2025, and deny the line.
   - Right: an exact match. README.md asks that a later installment be due, and this one is. The page
     offers the same purchase for 01/24 on 01/11/2025, and for 12/24 on 01/10/2026.
   - Seen: no lead. She's told that "the dates don't fit", though they're right, and is handed a letter
     that denies the purchase and asks to cancel its installments. 14/24 on 01/12/2026 goes the same way.
   - Also: with interest, at 112,00, 12/24 is offered, and 13/24 gets that letter with no note at all.

4. **A refund is read as a charge, with no warning, if the line has one more column.**
   - Input: paste `13/12/2026 STEAM -286,00 50,00`, a refund in reais and then in dollars.
   - Right: it's left out, since it has a sign, or at least gets the warning for two amounts. README.md
     promises both, and the same line without its minus gets the warning.
   - Seen: only "Found 1 charge, R$ 50,00 in all." Denied, its letter asks back R$ 50,00 for
     "STEAM -286,00". `13/12/2026;LOJA;-50,00;1.950,00` is likewise a charge of R$ 1.950,00.
   - Also: `10/12 12/12 ESTORNO LOJA 50,00` and `12/12/2026 14:32 Estorno LOJA 50,00` are read as charges.
     With one date and no time, it's left out for its name, as README.md says.

5. **Forgetting a purchase and pressing Undo takes a drafted dispute away.**
   - Input: paste `10/12/2026 BAR DO ZE 110,00` and `11/12/2026 BBB 23,17`. For the first, list "Jantar"
     at 100,00, say no to the tip and deny the line. In the second's list of purchases, forget "Jantar",
     press Undo, and deny that line too.
   - Right: Undo puts things back, so there are two disputes for R$ 133,17, and a joint letter.
   - Seen: her no to the tip is lost, and she isn't told. BAR DO ZE is "In progress" again, and "To
     dispute" is R$ 23,17. Mending a typo in the purchase's name reopens the line too.

6. **A power company is said to be Amazon.**
   - Input: paste `12/12/2026 AMAZONAS ENERGIA 230,00`, and open it.
   - Right: no clue, or one that's put as a guess. She's being asked whether she knows the name.
   - Seen: "This is Amazon, which also bills for other sellers, Prime and Kindle books." `PADDLE CLUB SP`
     likewise "went through a reseller of software subscriptions".

7. **Erasing everything leaves her name and card digits in another open tab.**
   - Input: deny a line, and sign its letter "Maria Silva", card 1234. Erase everything in a second tab.
     The first goes back to the start. Paste a new line there, and deny it.
   - Right: an unsigned letter. README.md says that erasing leaves nothing of hers behind.
   - Seen: the new letter is signed "Maria Silva", for "cartão final 1234".

### For the owner to decide

I saw each of these. Each may be meant, but could hurt her.

- **Should a plan that's billed all at once be offered?** For `PAG*JRSILVA 1.000,00`, she lists "Geladeira"
  at 1.000,00 in 10 installments. There's no lead, a note suggests that the price was R$ 10.000,00, and
  the letter denies the purchase.
- **Should every overcharge have a true letter?** For `STEAM USD 200,00 1.184,00` against "Steam" at
  US$ 20,00, she can only accept the line or deny the purchase. So too for an unmarked `MAGALU 120,00`
  against "Geladeira Magalu" at 1.000,00 in 10 installments.
- **Should foreign orders be combined?** For `EBN*XSOLLA USD 30,00 177,60`, purchases of US$ 10,00 and
  US$ 20,00 give "Combined orders: no match", and a letter that denies them. README.md doesn't say that
  only prices in reais are combined.
- **Should a thief's charge be called a duplicate?** Her card is blocked, and she last had it on
  10/12/2026. She recognizes `09/12/2026 UBER 25,00`, and denies `11/12/2026 UBER 25,00`. The letter says
  that she was billed twice, and has nothing on the lost card, the day or a boletim.
- **Should the joint letter contradict itself?** With "Nobody else uses it" for one line and "I asked, and
  it isn't theirs" for another, it says both "Ninguém mais usa o cartão" and "Consultei as outras pessoas
  que usam o cartão", with no warning.
- **Should short names count?** "C&A" doesn't name the line `C&A`, nor "KFC" the line `KFC`, so at another
  price she ends as in bug 2.
- **Should a date outrank a spelled-out mark?** `MAGALU Parcela 3 de 10 11/12 100,00` is read as
  installment 11 of 12. Against "Geladeira Magalu" at 1.000,00 in 10, she can contest R$ 16,67 of a
  correct bill.
- **Should these amounts get a warning?** `HOTEL BANGKOK THB 3.500,00` and `LOJA (USD) 50,00` are read as
  reais, and `HOTEL 1 234,56` as R$ 234,56.
