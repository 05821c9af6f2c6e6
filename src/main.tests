// These tests run the real main on a simulated machine.
import server/scenarios { run_command }

fn with_tool(scene: fn()) { scenarios.run(main, autostart: false, scene) }

test "the book nests exceptions inside exceptions" with scenarios {
  with_tool(() => {
    book = run_command("").stdout
    expect book.starts_with("THE BOOK OF PROVERBS: 10 sayings, 10 cases\n")
    expect book.contains("""
      |   Except: Was it you who did the harm? Yes.
      |   |   "It is not wrong to go back for what you forgot."
      |   |   It isn't too late to return and put things right.
      |   |   For: Yaw said something cruel to his sister last week, and never took
      |   |   it back.
      |   |
      |   |   Except: Were you trying to help when it happened? Yes.
      |   |   |   "The one who fetches the water is the one who breaks the pot."
      """)
  })
}
