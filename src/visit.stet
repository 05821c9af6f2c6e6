// A visit to Anansi: its loop, and the rules that hold throughout. Each kind of conversation has a
// file in visit/.
part visit/advice
part visit/asking
part visit/forget
part visit/lesson
part visit/printing
part visit/rethink
part visit/reword

import ./book {
  Book, Case, Dilemma, Lesson, Proverb, becomes, changes_one_answer, every_rule_has_a_case,
  fits_wording, follows_wording, has_other_case, is_hidden, is_known_question, is_new_story,
  is_real_difference, is_rethought, is_spare, keeps_answers, keeps_cases, keeps_cases_but_one,
  leads_to, loses_only, may_leave, may_reword, more_answers_change_nothing, next_step, rewords_only,
  same_question, strictly_same,
}
import ./listener { Leaving, Listener, Oops }
import ./pages { answer_word, print }
import ./shelf { Shelf, load }
import ./wording

type Visit { book: Book, shelf: Shelf, listener: Listener }
  // However the conversation goes, and wherever it's left, approved cases keep their advice,
  // unless the user asks to take one back. A rewording changes what their answers are kept under.
  claim every method except [hear_request, rethink, forget, reword] {
    keeps_cases(old @book, @book)
  }

// Whether the book has the same rules and cases, and only answers about cases other than the one
// with this number have been added.
spec fn only_adds_answers(was: Book, now: Book, number: Size) -> Bool {
  identical(now.rules, was.rules)
    and now.next_number == was.next_number
    and now.cases.size == was.cases.size
    and every at, case in was.cases {
      kept = now.cases[at]
      kept.number == case.number
        and kept.rule == case.rule
        and (case.number != number or identical(kept, case))
    }
}

spec fn is_saved(book: Book) -> Bool {
  last Shelf.save(_, saved) returned _ and identical(saved, book)
}

// Hears one request after another, until the user goes. Its claims are the rules of the whole
// conversation, and cover every file in visit/.
pub fn run(take book: Book, take shelf: Shelf) {
  // The visit works from the book that it was given.
  claim never uses load

  // A yes or a no is only asked for in the functions that claim what becomes of it.
  claim never uses Listener.ask except [Visit.ask_about, Listener.confirm]
  claim never uses Listener.confirm except [
    Visit.offer,
    Visit.read_back,
    Visit.hear_replacement,
    Visit.forget,
    Visit.hear_wording,
  ]
  claim never uses Visit.ask_about except [Visit.ask_about_own, Visit.ask_about_approved]

  // The book only changes in functions that save it before they return.
  claim never uses Book.approve except [Visit.approve]
  claim never uses Book.teach except [Visit.learn_from]
  claim never uses Book.reapprove except [Visit.rethink]
  claim never uses Book.reteach except [Visit.rethink]
  claim never uses Book.replace_proverb except [Visit.rethink]
  claim never uses Book.forget except [Visit.forget]
  claim never uses Book.reword except [Visit.reword]
  claim never uses Book.add_answer except [Visit.ask_about_approved]
  claim never uses Book.turn_answer except [turn_and_save]

  // The first two claim that they turn only the last answer, and the third only the one that's
  // named.
  claim never uses Dilemma.turn except [Visit.consult, Visit.try_lesson, Visit.hear_corrections]

  // An approval is only taken back, or a question reworded, in the way that the user asked, and for
  // the case that they named.
  claim before Visit.rethink(_, at) {
    last Listener.request returned request and request == :about_case(:rethink, at)
  }

  claim before Visit.forget(_, at) {
    last Listener.request returned request and request == :about_case(:forget, at)
  }

  claim before Visit.reword(_, at) {
    last Listener.request returned request and request == :about_case(:reword, at)
  }

  var visit = Visit { book, shelf, listener: Listener() }
  print(
    "Akwaaba! I am Anansi. Once I had all the world's wisdom in one pot, and I dropped it. "
      + "Now I am gathering it again, and so far I have {visit.saying_count()}."
  )
  print("")
  listener.print_help()
  loop {
    visit.hear_request() catch e {
      match e {
        Leaving(:skip) => print("We'll let that one go.")
        Leaving(:quit) => return print("Nante yie. Walk well.")
        Oops(_) => panic("whoever has an answer to turn catches this")
        else => fail e
      }
    }
  }
}

fn Visit.hear_request(edit self) {
  // `oops` is only passed up to a function that has an answer to turn.
  claim never (fails Oops(_))

  print("")
  match @listener.request(@book, "What is troubling you? Tell me in one line.") {
    :dilemma(story) => @hear_dilemma(story)
    :about_case(:rethink, at) => @rethink(at) catch Leaving(:skip) { print(stays_as_it_was) }
    :about_case(:forget, at) => @forget(at) catch Leaving(:skip) { print(stays_as_it_was) }
    :about_case(:reword, at) => @reword(at) catch Leaving(:skip) { print(stays_as_it_was) }
  }
}
