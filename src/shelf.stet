// Keeps the book in a folder between visits.
import file_changes { Snapshot }
import io
import json { Json }
import ./book { Book, Case, Dilemma, Flaw, Rule }
import ./tales

data SavedBook { rules: List<Rule>, cases: List<Case>, next_number: Size }

SavedBook is Json {
  is_saved = true
  version = 2

  fn upgrade(take old: SavedBookV1) -> SavedBook {
    var cases = List<Case>()
    for at, case in old.cases {
      cases.push(Case { number: at + 1, dilemma: case.dilemma, rule: case.rule })
    }

    SavedBook { rules: old.rules, next_number: cases.size + 1, cases }
  }
}

// A book from before cases had numbers. They're in the order that they were kept.
data SavedBookV1 { rules: List<Rule>, cases: List<CaseV1> }
data CaseV1 { dilemma: Dilemma, rule: Size }
SavedBookV1 is Json

pub type Problem = in_use | replaced | damaged(why: Text)

// The right to save the book. A visit holds it throughout, because a lesson is only safe against
// the cases that it was checked with, and a second visit could approve another meanwhile.
//
// `seen` is the file as this visit read it or last saved it.
pub type Shelf { folder: Path, lock: io.Lock, pub readonly seen: Snapshot }

pub fn Shelf.open(folder: Path) -> Shelf {
  // The file is read under the lock, in the folder that it's saved to.
  claim before look_in(from) { io.lock returned _ and identical(from, folder) }
  claim if succeeds { last look_in returned file and identical(result.seen, file) }
  claim if succeeds { identical(result.folder, folder) }

  io.make_folders(folder)
  lock = io.lock("{folder}/", 0s) catch io.Error { reason: :busy, .. } { fail Problem.in_use }

  // An earlier visit may have stopped between replacing the book and making that last.
  io.sync(folder)
  Shelf { folder, lock, seen: look_in(folder) }
}

// Fails if another program has written the file, as when a backup is restored.
pub fn Shelf.save(edit self, book: Book) {
  claim before Snapshot.replace_if_unchanged(expected, _, _, _) {
    expected.bytes == old @seen.bytes or expected.bytes is none
  }

  claim if succeeds {
    last Snapshot.replace_if_unchanged(_, _, written, _) returned _ and @seen.bytes == written
  }

  saved = SavedBook { rules: book.rules, cases: book.cases, next_number: book.next_number }
  bytes = (json.pretty(json.encode(saved)) + "\n").into_bytes()
  path: Path = "{@folder}/book.json"

  // If the file has gone, there's nothing to write over, and this may be the only copy.
  if not io.exists(path) { @seen = Snapshot { bytes: none } }
  @seen.replace_if_unchanged(path, bytes) catch io.Error { reason: :changed, .. } {
    fail Problem.replaced
  }

  @seen = Snapshot { bytes }
}

// A save replaces the whole file at once, so this needs no lock.
pub fn look_in(folder: Path) -> Snapshot {
  // Only a missing file counts as no book. One that can't be read isn't replaced by the first.
  claim if succeeds and result.bytes is none { io.read failed io.Error { reason: :missing, .. } }

  bytes = io.read("{folder}/book.json") catch io.Error { reason: :missing, .. } {
    return Snapshot { bytes: none }
  }

  Snapshot { bytes }
}

// Returns the book that's in the file, or the first book if none has been saved.
pub fn load(file: Snapshot) -> Book {
  claim before tales.first_book() { file.bytes is none }

  bytes = file.bytes else return tales.first_book()
  saved = json.decode_saved<SavedBook>(bytes) catch e { fail Problem.damaged("{e}") }
  Book.restore(saved.rules, saved.cases, saved.next_number) catch flaw {
    fail Problem.damaged(describe(flaw))
  }
}

fn describe(flaw: Flaw) -> Text {
  match flaw {
    :disagreement => "its rules and cases disagree"
    :misnumbered => "its cases' numbers are out of order"
    :told_twice(story) => "it has this case twice: {story}"
    :worded_twice(one, other) => "it has one question in two wordings: {one} / {other}"
  }
}
