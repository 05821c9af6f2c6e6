fn proverb(saying: Str) -> Proverb { Proverb { saying, explanation: "It means {saying}." } }

fn exception_to(parent: Size, question: Str, answer: Bool) -> Rule {
  Rule { exception: Exception { parent, question, answer }, proverb: proverb(question), in_mind: 0 }
}

fn step_after(answers: [(Text, Bool)]) -> Step {
  rules = [
    Rule { exception: none, proverb: proverb("first"), in_mind: 0 },
    exception_to(0, "quarrel?", true),
    exception_to(0, "work?", true),
    exception_to(1, "sorry?", false),
    exception_to(2, "quarrel?", false),
  ]
  next_step(rules, Map.of(answers, pair => pair))
}

test "exceptions are tried from the oldest, and then inside the one that fits" {
  expect step_after([]) == :ask("quarrel?")
  expect step_after([("quarrel?", false)]) == :ask("work?")
  expect step_after([("quarrel?", false), ("work?", false)]) == :advise(0)
  expect step_after([("quarrel?", true), ("work?", true)]) == :ask("sorry?")
  expect step_after([("quarrel?", true), ("sorry?", true)]) == :advise(1)
  expect step_after([("quarrel?", true), ("sorry?", false)]) == :advise(3)
}

test "a question that comes up again on the path isn't asked again" {
  expect step_after([("quarrel?", false), ("work?", true)]) == :advise(4)
}

test "an approved case is kept" {
  var book = Book(proverb("first"), "a choice")
  book.approve(Case { dilemma: Dilemma { story: "another" }, rule: 0 })
  expect book.cases.map(case => case.dilemma.story) == ["a choice", "another"]
}
