fn proverb(saying: Str) -> Proverb { Proverb { saying, explanation: "It means {saying}." } }

fn exception_to(parent: Size, question: Str, answer: Bool) -> Rule {
  Rule { exception: Exception { parent, question, answer }, proverb: proverb(question), in_mind: 0 }
}

fn step_after(answers: [(Text, Bool)]) -> Step {
  rules = [
    Rule { exception: none, proverb: proverb("first"), in_mind: 0 },
    exception_to(0, "quarrel?", true),
    exception_to(0, "work?", true),
    exception_to(1, "sorry?", false),
    exception_to(2, "quarrel?", false),
  ]
  next_step(rules, Map.of(answers, pair => pair))
}

test "exceptions are tried from the oldest, and then inside the one that fits" {
  expect step_after([]) == :ask("quarrel?")
  expect step_after([("quarrel?", false)]) == :ask("work?")
  expect step_after([("quarrel?", false), ("work?", false)]) == :advise(0)
  expect step_after([("quarrel?", true), ("work?", true)]) == :ask("sorry?")
  expect step_after([("quarrel?", true), ("sorry?", true)]) == :advise(1)
  expect step_after([("quarrel?", true), ("sorry?", false)]) == :advise(3)
}

test "a question that comes up again on the path isn't asked again" {
  expect step_after([("quarrel?", false), ("work?", true)]) == :advise(4)
}

test "an approved case is kept" {
  var book = Book(proverb("first"), "a choice")
  book.approve(Case { number: 2, dilemma: Dilemma { story: "another" }, rule: 0 })
  expect book.cases.map(case => case.dilemma.story) == ["a choice", "another"]
}

fn Book.lesson(self, parent: Size, question: Str, answers: [(Text, Bool)]) -> Lesson {
  told = dilemma("about {question}", answers)
  Lesson { number: @next_number, dilemma: told, parent, question, proverb: proverb(question) }
}

fn Book.learn(edit self, taught: Lesson) {
  expect @obstacle_to(taught) is none
  @teach(taught)
}

test "either answer can be the difference" {
  answer = each(true, false)
  var book = Book(proverb("first"), "a choice")
  quarrel = book.lesson(0, "quarrel?", [("quarrel?", answer)])
  expect book.obstacle_to(quarrel) == :unanswered_for(0)

  book.add_answer(0, "quarrel?", not answer)
  book.learn(quarrel)
  expect next_step(book.rules, quarrel.dilemma.answers) == :advise(1)
  expect next_step(book.rules, book.cases[0].dilemma.answers) == :advise(0)
}

test "a difference that the case in mind shares is refused" {
  var book = Book(proverb("first"), "a choice")
  book.add_answer(0, "hard?", true)
  expect book.obstacle_to(book.lesson(0, "hard?", [("hard?", true)])) == :shared_with(0)
  expect book.rules.size == 1 and book.cases.size == 1
}

test "a difference that a later approved case shares is refused, with no more questions" {
  var book = Book(proverb("first"), "a choice")
  book.approve(Case { number: 2, dilemma: Dilemma { story: "another" }, rule: 0 })
  book.add_answer(1, "hard?", true)
  expect book.obstacle_to(book.lesson(0, "hard?", [("hard?", true)])) == :shared_with(1)
}

test "cases that were approved for other rules needn't be asked about" {
  var book = Book(proverb("first"), "a choice")
  book.add_answer(0, "quarrel?", false)
  book.learn(book.lesson(0, "quarrel?", [("quarrel?", true)]))

  sorry = book.lesson(1, "sorry?", [("quarrel?", true), ("sorry?", true)])
  expect book.obstacle_to(sorry) == :unanswered_for(1)
  book.add_answer(1, "sorry?", false)
  book.learn(sorry)
  expect book.cases.map(case => next_step(book.rules, case.dilemma.answers))
    == [:advise(0), :advise(1), :advise(2)]
}

// The first saying has cases 1, 3 and 5. Its exceptions are "quarrel?", with case 2, and "work?",
// with case 4. That has its own exception, "alone?", with case 6.
fn small_book() -> Book {
  var book = Book(proverb("first"), "a choice")
  book.add_answer(0, "quarrel?", false)
  book.learn(book.lesson(0, "quarrel?", [("quarrel?", true)]))
  book.approve(Case { number: 3, dilemma: dilemma("third", [("quarrel?", false)]), rule: 0 })
  for at in [0, 2] { book.add_answer(at, "work?", false) }
  book.learn(book.lesson(0, "work?", [("quarrel?", false), ("work?", true)]))
  book.approve(Case { number: 5, dilemma: dilemma("fifth", neither), rule: 0 })
  book.add_answer(3, "alone?", false)
  book.learn(book.lesson(2, "alone?", [("quarrel?", false), ("work?", true), ("alone?", true)]))
  book
}

const neither: List<(Text, Bool)> = [("quarrel?", false), ("work?", false)]

fn dilemma(story: Str, answers: [(Text, Bool)]) -> Dilemma {
  Dilemma { story, answers: Map.of(answers, pair => pair) }
}

// Each case's number and saying, with a star if it's the one in mind.
fn Book.summary(self) -> Text {
  _ = Book.restore(@rules, @cases, @next_number)
  var entries = List<Text>()
  for at, case in @cases {
    rule = @rules[case.rule]
    entries.push("{case.number}{if rule.in_mind == at { "*" } else { "" }} {rule.proverb.saying}")
  }

  entries.join(", ")
}

test "a forgotten case in mind makes way for the lowest-numbered one left" {
  var book = small_book()
  book.forget(0)
  expect book.summary() == "2* quarrel?, 3* first, 4* work?, 5 first, 6* alone?"
  book.forget(3)
  expect book.summary() == "2* quarrel?, 3* first, 4* work?, 6* alone?"
}

test "a saying goes with its only case, and those after it keep their places in the tree" {
  var book = small_book()
  expect book.parting_for(1) == :saying_goes
  book.forget(1)
  expect book.summary() == "1* first, 3 first, 4* work?, 5 first, 6* alone?"
  expect book.rules.size == 3 and next_step(book.rules, Map()) == :ask("work?")
}

test "the first saying, or one with exceptions, can't lose its only case" {
  var book = small_book()
  expect book.parting_for(3) == :refused and book.parting_for(0) == :saying_stays
  for at in [5, 4, 3, 2, 1] {
    expect book.parting_for(at) != :refused
    book.forget(at)
  }

  expect book.summary() == "1* first" and book.parting_for(0) == :refused
  expect book.next_number == 7
}

test "a case that joins a saying doesn't take the place of the one in mind" {
  var book = small_book()
  book.reapprove(0, dilemma("a choice", [("quarrel?", true)]), 1)
  expect book.summary() == "1 quarrel?, 2* quarrel?, 3* first, 4* work?, 5 first, 6* alone?"

  // Nor does the one in mind give way while it stays.
  book.reapprove(1, dilemma("about quarrel?", [("quarrel?", true), ("work?", true)]), 1)
  expect book.summary() == "1 quarrel?, 2* quarrel?, 3* first, 4* work?, 5 first, 6* alone?"
}

test "an only case can move to a later saying, while its own goes" {
  var book = small_book()
  answers: List<(Text, Bool)> = [("quarrel?", false), ("work?", true), ("alone?", true)]
  book.reapprove(1, dilemma("about quarrel?", answers), 3)
  expect book.summary() == "1* first, 2 alone?, 3 first, 4* work?, 5 first, 6* alone?"
  expect book.questions_for(1) == ["work?", "alone?", "quarrel?"]
}

test "a reworded question keeps each answer, and its place" {
  var book = small_book()
  for question in ["far?", "wet?"] { book.add_answer(0, question, question == "wet?") }
  before = copy book
  was = each("quarrel?", "work?", "alone?", "far?", "wet?")
  now = each("mended?", was.upper_ascii(), was)
  expect book.clash_with(was, now) is none

  book.reword(was, now)
  expect book.summary() == before.summary()
  for at, case in book.cases {
    expect book.questions_for(at) == before.questions_for(at).map(asked => asked.replace(was, now))
    expect case.dilemma.answers.values() == before.cases[at].dilemma.answers.values()
  }
}

test "a new wording clashes with any other question, even one that no exception uses" {
  var book = small_book()
  book.add_answer(4, "far?", true)
  other = each("work?", "alone?", "far?")
  now = each(other, other.upper_ascii(), "« {other} »", "{other} (yes/no)")
  expect book.clash_with("quarrel?", now) == other
}

test "an old wording is free for another question to take" {
  var book = small_book()
  book.reword("quarrel?", "feud?")
  expect book.wording_of("Quarrel") == "Quarrel" and book.wording_of("Feud") == "feud?"
  expect book.clash_with("work?", "quarrel?") is none
}
