// Adding, correcting and removing the statement's lines.
part of interview

// Adds the lines that aren't there yet, and says how many that was. Two equal lines in one paste
// are both kept, but pasting a line again mustn't make it look as if it was charged twice, even if
// she has corrected it since.
pub fn Interview.add_charges(edit self, charges: [Charge]) -> Int {
  var known = @book.charges.keys(), added = 0
  for charge in charges {
    if known.find_where(id => @book.charges.get(id) == charge) is some(at) {
      _ = known.swap_remove(at)
    } else if known.find_where(id => @as_pasted.get(id) == charge) is some(at) {
      _ = known.swap_remove(at)
    } else {
      @book.add_charge(charge)
      added += 1
    }
  }

  added
}

pub type Corrected =
  | saved
  | reopened     // It's saved, and leaves nothing of the overcharge that she had contested.
  | out_of_date  // Another tab has changed or removed the line.

// `was` is the line as it stood when she began to correct it.
pub fn Interview.correct_charge(edit self, id: Int, was: Charge, now: Charge) -> Corrected {
  claim (result == :out_of_date) == (old @book.charges.get(id) != was)
  claim if result == :out_of_date or now == was { identical(self, old self) }
  claim if result != :out_of_date { @book.charges.get(id) == now }

  // It keeps its place in the pasted order, and no other line or payment changes.
  claim @book.charges.keys() == old @book.charges.keys()
  claim identical(@book.payments, old @book.payments)
  claim differ_only_at(id, old @answers, @answers)
  claim every other: Int {
    other == id or @book.charges.get(other) == old @book.charges.get(other)
  }

  claim every other: Int {
    other == id or @book.findings.get(other) == old @book.findings.get(other)
  }

  // She loses no work, and keeps her place.
  claim identical(self, Interview {
    ..old self,
    book: @book,
    answers: @answers,
    as_pasted: @as_pasted,
  })

  claim if result != :out_of_date and now != was {
    carries_over(old @book.findings.get(id), @book.findings.get(id), now)
  }

  claim (result == :reopened) == (old @book.findings.has(id) and not @book.findings.has(id))
  claim if result != :reopened { identical(@answers, old @answers) }
  claim @answers_for(id).rejected == old @answers_for(id).rejected

  // A correction never hands her a letter that denies a purchase which she has called hers.
  claim if old @book.findings.has(id) { @step(id) is not :unexplained }

  if @book.charges.get(id) != was { return :out_of_date }
  if now == was { return :saved }

  if not @as_pasted.has(id) { @as_pasted[id] = was }
  was_settled = @book.findings.has(id)
  @book.correct_charge(id, now)
  if not was_settled or @book.findings.has(id) { return :saved }

  if @has_reached(id, :purchases) and @open_leads(id).is_empty() { @revisit(id, :purchases) }
  :reopened
}

pub fn Interview.remove_charge(edit self, id: Int) {
  claim not @answers.has(id) and differ_only_at(id, old @answers, @answers)

  @book.remove_charge(id)
  _ = @answers.swap_remove(id)
  _ = @as_pasted.swap_remove(id)
}
