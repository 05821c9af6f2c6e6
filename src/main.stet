// Refilling the Wisdom Pot: Anansi offers a proverb, and learns a better one when you disagree.
import cli
import ./pages
import ./tales

// Prints Anansi's book of proverbs.
data Options {}

Options is cli.Cli

fn main() -> u8 {
  _ = cli.read<Options>("anansi") catch e { return cli.report(e) }
  pages.print_book(tales.first_book())
  0
}
