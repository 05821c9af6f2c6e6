// Refilling the Wisdom Pot: Anansi offers a proverb, and learns a better one when you disagree.
import cli
import io
import system
import ./pages
import ./shelf { Problem, Shelf }
import ./visit

// Anansi offers a proverb for your predicament, and learns a better one when you disagree.
data Options {
  folder: cli.File?,  // where the family's book is kept (default: wisdom-pot)
  book: Bool,         // print the book of proverbs, and stop
}

Options is cli.Cli { folder as "FOLDER" }

fn run(options: Options) {
  folder: Path = if options.folder is some(named) { named.path() } else { "wisdom-pot" }
  if options.book { return pages.print_book(shelf.load(folder)) }

  // The lock comes first, so that the book can't change after it has been read.
  opened = Shelf.open(folder)
  visit.run(shelf.load(folder), opened)
}

fn main() -> u8 {
  options = cli.read<Options>("anansi") catch e { return cli.report(e) }
  run(options) catch e {
    message = match e {
      Problem(:in_use) => "someone else is using this book"
      Problem(:damaged(why)) => "book.json is damaged, and I have left it alone: {why}"
      io.Error(error) => "{error}"
    }

    return io.report(1, "anansi: {system.unquoted_line(message)}")
  }

  0
}
