fn proverb(saying: Str) -> Proverb { Proverb { saying, explanation: "It means {saying}." } }

fn exception_to(parent: Size, question: Str, answer: Bool) -> Rule {
  Rule { exception: Exception { parent, question, answer }, proverb: proverb(question), in_mind: 0 }
}

fn step_after(answers: [(Text, Bool)]) -> Step {
  rules = [
    Rule { exception: none, proverb: proverb("first"), in_mind: 0 },
    exception_to(0, "quarrel?", true),
    exception_to(0, "work?", true),
    exception_to(1, "sorry?", false),
    exception_to(2, "quarrel?", false),
  ]
  next_step(rules, Map.of(answers, pair => pair))
}

test "exceptions are tried from the oldest, and then inside the one that fits" {
  expect step_after([]) == :ask("quarrel?")
  expect step_after([("quarrel?", false)]) == :ask("work?")
  expect step_after([("quarrel?", false), ("work?", false)]) == :advise(0)
  expect step_after([("quarrel?", true), ("work?", true)]) == :ask("sorry?")
  expect step_after([("quarrel?", true), ("sorry?", true)]) == :advise(1)
  expect step_after([("quarrel?", true), ("sorry?", false)]) == :advise(3)
}

test "a question that comes up again on the path isn't asked again" {
  expect step_after([("quarrel?", false), ("work?", true)]) == :advise(4)
}

test "an approved case is kept" {
  var book = Book(proverb("first"), "a choice")
  book.approve(Case { number: 2, dilemma: Dilemma { story: "another" }, rule: 0 })
  expect book.cases.map(case => case.dilemma.story) == ["a choice", "another"]
}

fn Book.lesson(self, parent: Size, question: Str, answers: [(Text, Bool)]) -> Lesson {
  dilemma = Dilemma { story: "about {question}", answers: Map.of(answers, pair => pair) }
  Lesson { number: @next_number, dilemma, parent, question, proverb: proverb(question) }
}

fn Book.learn(edit self, taught: Lesson) {
  expect @obstacle_to(taught) is none
  @teach(taught)
}

test "either answer can be the difference" {
  answer = each(true, false)
  var book = Book(proverb("first"), "a choice")
  quarrel = book.lesson(0, "quarrel?", [("quarrel?", answer)])
  expect book.obstacle_to(quarrel) == :unanswered_for(0)

  book.add_answer(0, "quarrel?", not answer)
  book.learn(quarrel)
  expect next_step(book.rules, quarrel.dilemma.answers) == :advise(1)
  expect next_step(book.rules, book.cases[0].dilemma.answers) == :advise(0)
}

test "a difference that the case in mind shares is refused" {
  var book = Book(proverb("first"), "a choice")
  book.add_answer(0, "hard?", true)
  expect book.obstacle_to(book.lesson(0, "hard?", [("hard?", true)])) == :shared_with(0)
  expect book.rules.size == 1 and book.cases.size == 1
}

test "a difference that a later approved case shares is refused, with no more questions" {
  var book = Book(proverb("first"), "a choice")
  book.approve(Case { number: 2, dilemma: Dilemma { story: "another" }, rule: 0 })
  book.add_answer(1, "hard?", true)
  expect book.obstacle_to(book.lesson(0, "hard?", [("hard?", true)])) == :shared_with(1)
}

test "cases that were approved for other rules needn't be asked about" {
  var book = Book(proverb("first"), "a choice")
  book.add_answer(0, "quarrel?", false)
  book.learn(book.lesson(0, "quarrel?", [("quarrel?", true)]))

  sorry = book.lesson(1, "sorry?", [("quarrel?", true), ("sorry?", true)])
  expect book.obstacle_to(sorry) == :unanswered_for(1)
  book.add_answer(1, "sorry?", false)
  book.learn(sorry)
  expect book.cases.map(case => next_step(book.rules, case.dilemma.answers))
    == [:advise(0), :advise(1), :advise(2)]
}
