// What Anansi says in more than one kind of conversation.
part of visit

const inset = "    "

const kept_with_advice =
  "Good. I have kept your case, and nothing that I learn will change its advice."

const stays_as_it_was = "Then it stays as it was."

const cannot_do_without = "That is my only case for a saying that I cannot do without. "
  + "Approve another case for that saying first."

fn Visit.saying_count(self) -> Text { @book.rules.size.with_noun("saying", "sayings") }

fn print_proverb(proverb: Proverb) {
  print("")
  print("\"{proverb.saying}\"", inset)
  print(proverb.explanation, inset)
  print("")
}

fn print_turned(answer: Bool) {
  print("Then the answer is {answer_word(answer).lower_ascii()}.")
}

fn Visit.give_thanks(self) {
  print("Medaase, I thank you. Into the pot it goes.")
  print("I have kept your case, and the book now has {@saying_count()}.")
}

fn Visit.show_case(self, at: Size) {
  proved require at < @book.cases.size

  case = @book.cases[at]
  print("Here is case {case.number}, and my advice for it:")
  print(case.dilemma.story, inset)
  print_proverb(@book.rules[case.rule].proverb)
  if @book.parting_for(at) is :saying_goes {
    print("It is my only case for that saying. If it leaves, the saying goes too.")
  }
}

fn print_answers(questions: [Text], dilemma: Dilemma) {
  print("These are its answers:")
  for place, question in questions { print_listed(place, question, dilemma) }
}

fn print_listed(place: Size, question: Str, dilemma: Dilemma) {
  answer = dilemma.answers.get(question) else panic("only answered questions are listed")
  print("{place + 1}. {question} {answer_word(answer)}.", inset)
}
