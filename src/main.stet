// Refilling the Wisdom Pot: Anansi offers a proverb, and learns a better one when you disagree.
import cli
import io
import ./pages
import ./tales
import ./visit

// Anansi offers a proverb for your predicament, and learns a better one when you disagree.
data Options {
  book: Bool,  // print the book of proverbs, and stop
}

Options is cli.Cli

fn main() -> u8 {
  options = cli.read<Options>("anansi") catch e { return cli.report(e) }
  if options.book {
    pages.print_book(tales.first_book())
    return 0
  }

  visit.run(tales.first_book()) catch e { return io.report(1, "anansi: {e}") }
  0
}
