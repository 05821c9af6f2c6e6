// The command line, and the pages that `--book` prints. The other subjects are in tests/.
import server/scenarios { read_file, run_command }
import ./tests/helpers { book_file, with_tool }

test "the book nests exceptions inside exceptions" with scenarios {
  with_tool(() => {
    book = run_command("--book").stdout
    expect book.starts_with("THE BOOK OF PROVERBS: 10 sayings, 10 cases\n")
    expect book.contains("""
      |   Except: Was it you who did the harm? Yes.
      |   |   "It is not wrong to go back for what you forgot."
      |   |   It isn't too late to return and put things right.
      |   |   Case 3: Yaw said something cruel to his sister last week, and never
      |   |   took it back.
      |   |
      |   |   Except: Were you trying to help when it happened? Yes.
      |   |   |   "The one who fetches the water is the one who breaks the pot."
      """)
  })
}

test "a wrong command line exits with 2, and saves nothing" with scenarios {
  with_tool(() => {
    expect run_command(each("--boook", "one two"), input: "Two jobs\nn\nn\nn\ny\n").exit_code == 2
    expect read_file(book_file) is none
  })
}
