// The conversation with Anansi.
import ./book { Book, Case, Dilemma, Proverb, keeps_answers, leads_to, next_step }
import ./listener { Leaving, Listener }
import ./pages { print }
import ./wording

const inset = "    "

type Visit { book: Book, listener: Listener }

// Hears one dilemma after another, until the user goes.
pub fn run(take book: Book) {
  var visit = Visit { book, listener: Listener() }
  print(
    "Akwaaba! I am Anansi. Once I had all the world's wisdom in one pot, and I dropped it. "
      + "Now I am gathering it again, and so far I have {visit.saying_count()}."
  )
  print("")
  listener.print_help()
  loop {
    visit.hear_dilemma() catch Leaving(how) {
      match how {
        :skip => print("We'll let that one go.")
        :quit => return print("Nante yie. Walk well.")
      }
    }
  }
}

fn Visit.saying_count(self) -> Text { @book.rules.size.with_noun("saying", "sayings") }

fn Visit.hear_dilemma(edit self) {
  print("")
  story = @listener.words(@book, "What is troubling you? Tell me in one line.")
  key = wording.key(story)
  if @book.cases.first_where(case => wording.key(case.dilemma.story) == key) is some(known) {
    print("I remember that one, and my advice stands:")
    print_proverb(@book.rules[known.rule].proverb)
    return print("If this time is different, tell it to me in other words.")
  }

  case = @consult(Dilemma { story })
  print("Then hear what the elders say:")
  print_proverb(@book.rules[case.rule].proverb)
  if @listener.yes_or_no(@book, "Does that fit?") {
    @book.approve(case)
    print("Good. I have kept your case, and nothing that I learn will change its advice.")
  } else {
    print("Then I still have much to gather.")
  }
}

// Asks about the dilemma until its answers lead to a rule.
fn Visit.consult(edit self, take dilemma: Dilemma) -> Case {
  claim if succeeds { leads_to(@book.rules, result.dilemma.answers, result.rule) }

  loop {
    match next_step(@book.rules, dilemma.answers) {
      :ask(question) => dilemma.answers[question] = @ask_about(dilemma, question)
      :advise(rule) => return Case { dilemma, rule }
    }
  }
}

// Every question about a dilemma, new or approved, is asked here.
fn Visit.ask_about(edit self, dilemma: Dilemma, question: Str) -> Bool {
  proved require not dilemma.answers.has(question)

  @listener.yes_or_no(@book, question)
}

fn print_proverb(proverb: Proverb) {
  print("")
  print("\"{proverb.saying}\"", inset)
  print(proverb.explanation, inset)
  print("")
}
