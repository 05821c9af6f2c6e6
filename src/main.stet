// Refilling the Wisdom Pot: Anansi offers a proverb, and learns a better one when you disagree.
import cli
import file_changes { Snapshot }
import io
import system
import ./pages
import ./shelf { Problem, Shelf }
import ./visit

// Anansi offers a proverb for your predicament, and learns a better one when you disagree.
data Options {
  folder: cli.File?,  // where the family's book is kept (default: wisdom-pot)
  book: Bool,         // print the book of proverbs, and stop
}

Options is cli.Cli { folder as "FOLDER" }

// Only the shelf writes. It does so under the lock, and never over a book that it couldn't read.
claim never uses files except [files.read, Shelf.open, Shelf.save]
claim never uses Shelf.save except [visit.run]
claim before visit.run(_, _) { shelf.load returned _ and shelf.load never failed }

// Other programs ignore the lock, so no file is written without first checking what it holds.
claim never uses files except [files.read, Shelf.open, Snapshot.replace_if_unchanged]

fn run(options: Options) {
  claim if options.book { Shelf.open never called and visit.run never called }

  // A visit starts from the book as it was read under the lock, in the folder that it's saved to.
  claim before shelf.load(file) {
    options.book or any Shelf.open returned held { identical(file, held.seen) }
  }

  claim before visit.run(book, _) { last shelf.load returned loaded and identical(book, loaded) }

  folder: Path = if options.folder is some(named) { named.path() } else { "wisdom-pot" }
  if options.book { return pages.print_book(shelf.load(shelf.look_in(folder))) }

  opened = Shelf.open(folder)
  book = shelf.load(opened.seen)
  visit.run(book, opened)
}

fn main() -> u8 {
  options = cli.read<Options>("anansi") catch e { return cli.report(e) }
  run(options) catch e {
    message = match e {
      Problem(:in_use) => "someone else is using this book"
      Problem(:replaced) => "book.json has changed since I read it, and I have left it alone. "
        + "Your last answer is not kept. Start again, and I will read the book afresh."
      Problem(:damaged(why)) => "book.json is damaged, and I have left it alone: {why}"
      io.Error(error) => "{error}"
    }

    return io.report(1, "anansi: {system.unquoted_line(message)}")
  }

  0
}
