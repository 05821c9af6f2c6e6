// The conversations in which the family takes an approval back.
part of visit

const stays_as_it_was = "Then it stays as it was."

const cannot_do_without = "That is my only case for a saying that I cannot do without. "
  + "Approve another case for that saying first."

fn Visit.show_case(self, at: Size) {
  proved require at < @book.cases.size

  case = @book.cases[at]
  print("Here is case {case.number}, and my advice for it:")
  print(case.dilemma.story, inset)
  print_proverb(@book.rules[case.rule].proverb)
  if @book.parting_for(at) is :saying_goes {
    print("It is my only case for that saying. If it leaves, the saying goes too.")
  }
}

fn Visit.forget(edit self, at: Size) {
  proved require at < @book.cases.size
  claim never (fails Oops(_))

  // Only a yes changes the book. Then it loses that one case, and is saved.
  claim before Book.forget(_, _) { last Listener.yes_or_no returned true }
  claim if Listener.yes_or_no returned true {
    loses_only(old @book, @book, at)
  } else {
    identical(@book, old @book)
  }

  claim fails or identical(@book, old @book) or is_saved(@book)

  @show_case(at)
  if @book.parting_for(at) is :refused { return print(cannot_do_without) }
  if not @listener.yes_or_no(@book, "Shall I forget it?", can_turn: false) {
    return print(stays_as_it_was)
  }

  @book.forget(at)
  @shelf.save(@book)
  cases = @book.cases.size.with_noun("case", "cases")
  print("It is forgotten. The book now has {@saying_count()} and {cases}.")
}
