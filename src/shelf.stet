// Keeps the book in a folder between visits.
import io
import json { Json }
import ./book { Book, Case, Flaw, Rule }
import ./tales

data SavedBook { rules: List<Rule>, cases: List<Case> }
SavedBook is Json { is_saved = true }

pub type Problem = in_use | damaged(why: Text)

// The right to save the book. A visit holds it throughout, because a lesson is only safe against
// the cases that it was checked with, and a second visit could approve another meanwhile.
pub type Shelf { folder: Path, lock: io.Lock }

pub fn Shelf.open(folder: Path) -> Shelf {
  io.make_folders(folder)
  lock = io.lock("{folder}/", 0s) catch io.Error { reason: :busy, .. } { fail Problem.in_use }

  // An earlier visit may have stopped between replacing the book and making that last.
  io.sync(folder)
  Shelf { folder, lock }
}

pub fn Shelf.save(self, book: Book) {
  saved = SavedBook { rules: book.rules, cases: book.cases }
  io.save("{@folder}/book.json", json.pretty(json.encode(saved)) + "\n")
}

// Returns the first book if none has been saved. A save replaces the whole file at once, so this
// needs no lock.
pub fn load(folder: Path) -> Book {
  // Only a missing file counts as no book. One that can't be read isn't replaced by the first.
  claim before tales.first_book() { io.read failed io.Error { reason: :missing, .. } }

  bytes = io.read("{folder}/book.json") catch io.Error { reason: :missing, .. } {
    return tales.first_book()
  }

  saved = json.decode_saved<SavedBook>(bytes) catch e { fail Problem.damaged("{e}") }
  Book.restore(saved.rules, saved.cases) catch flaw { fail Problem.damaged(describe(flaw)) }
}

fn describe(flaw: Flaw) -> Text {
  match flaw {
    :disagreement => "its rules and cases disagree"
    :told_twice(story) => "it has this case twice: {story}"
    :worded_twice(one, other) => "it has one question in two wordings: {one} / {other}"
  }
}
