// These tests run the real main on a simulated machine.
import server/scenarios { read_file, run_command }
import ./tests/helpers { book_file, disagree, saved_book, talk, with_tool }

test "the book nests exceptions inside exceptions" with scenarios {
  with_tool(() => {
    book = run_command("--book").stdout
    expect book.starts_with("THE BOOK OF PROVERBS: 10 sayings, 10 cases\n")
    expect book.contains("""
      |   Except: Was it you who did the harm? Yes.
      |   |   "It is not wrong to go back for what you forgot."
      |   |   It isn't too late to return and put things right.
      |   |   Case 3: Yaw said something cruel to his sister last week, and never
      |   |   took it back.
      |   |
      |   |   Except: Were you trying to help when it happened? Yes.
      |   |   |   "The one who fetches the water is the one who breaks the pot."
      """)
  })
}

test "a few answers bring a saying and its explanation" with scenarios {
  with_tool(() => {
    expect talk("I shouted at Esi;yes;y;no;yes;quit") == """
      What is troubling you? Tell me in one line.
      Is there bad feeling between you and someone else? (yes/no)
      Was it you who did the harm? (yes/no)
      Were you trying to help when it happened? (yes/no)
      Then hear what the elders say:

          "It is not wrong to go back for what you forgot."
          It isn't too late to return and put things right.

      Does that fit? (yes/no)
      Good. I have kept your case, and nothing that I learn will change its advice.

      What is troubling you? Tell me in one line.
      Nante yie. Walk well.

      """
  })
}

test "an approved dilemma gets its advice again with no questions" with scenarios {
  with_tool(() => {
    said = talk("I shouted at Esi;y;y;n;y;i shouted at  esi.")
    expect said.count("Is there bad feeling") == 1
    expect said.contains("my advice stands:\n\n    \"It is not wrong to go back")
  })
}

test "a reply that isn't an answer doesn't bring the question again" with scenarios {
  with_tool(() => {
    reply = each("maybe", "", "help", "book", "y\u{1b}[D")
    said = talk("Two jobs;{reply};n;n;n;y")
    expect said.count("someone else? (yes/no)") == 1
    expect said.contains("I have kept your case")
  })
}

test "a skipped dilemma is forgotten, and a stray yes isn't a dilemma" with scenarios {
  with_tool(() => {
    said = talk("Two jobs;y;skip;yes;Two jobs;n;n;n;y;book")
    expect said.contains("We'll let that one go.") and said.contains("more than a yes or a no")
    expect said.contains("10 sayings, 11 cases") and said.contains("\nCase 11: Two jobs\n")
  })
}

test "a lesson is learned, and then used for the next dilemma" with scenarios {
  with_tool(() => {
    said = talk("{disagree};Is something lost;y;n;y;My hat is gone;n;n;n;y")
    expect said.contains("""
      Does that fit? (yes/no)
      Then teach me. What saying would be better?
      And what does it mean, in a few words?
      When I gave my advice, this is the case that I had in mind:
          Ama can't decide which of two good schools to go to.
      How is yours different?
      Give me a question that is yes for one and no for the other.
      First, your own case:
      Is something lost? (yes/no)
      Now, the case that I had in mind:
          Ama can't decide which of two good schools to go to.
      Is something lost? (yes/no)
      Here is what I have heard:

          "Ask the way."
          Someone has seen it.

          Is something lost?
          Yes for your case, and no for the one that I had in mind.

      Shall I put it in the pot? (yes/no)
      Medaase, I thank you. Into the pot it goes.
      I have kept your case, and the book now has 11 sayings.
      """)
    expect said.contains("lost? (yes/no)\nThen hear what the elders say:\n\n    \"Ask the way.\"")
  })
}

test "a difference that isn't one is refused, and isn't asked about again" with scenarios {
  with_tool(() => {
    said = talk("{disagree};Is it hard?;y;y;is it  HARD;Is it about school?;n;y;y;book")
    expect said.count("So that is no difference at all.") == 2 and not said.contains("rethink")
    expect said.count("Is it hard? (yes/no)") == 2 and not said.contains("HARD")
    expect said.contains("Except: Is it about school? No.\n|   \"Ask the way.\"")
  })
}

test "a line with nothing to see in it isn't a dilemma" with scenarios {
  with_tool(() => {
    expect not talk(each("\u{200d}", "\u{fe0f}")).contains("(yes/no)")
  })
}

test "one of Anansi's own questions on the path is refused without being asked" with scenarios {
  with_tool(() => {
    said = talk("{disagree};is there a long or heavy task ahead of you")
    expect said.count("ahead of you? (yes/no)") == 1
    expect said.contains("the answer is no both for your case and for this one:\n    Ama")
  })
}

test "a (yes/no) doesn't make a question of nothing, an answer or a command" with scenarios {
  with_tool(() => {
    said =
      talk("{disagree};{each("", "?", "yes", "skip", "forget 2", "reword")} (yes/no);Is it far")
    expect said.contains("Tell me in your own words.\nFirst, your own case:\nIs it far? (yes/no)")
  })
}

test "nothing that he asks for himself is taken as a question, in any style" with scenarios {
  with_tool(() => {
    // These are all that he asks in a visit that tries everything, but the book has no answers to.
    said =
      talk("{disagree};Is it far;y;n;y;forget 11;n;rethink 11;none;n;Go.;Now.;y;reword 1;4;So;n")
    saved = saved_book()
    asked = said.lines().filter_map(line => line.strip_suffix("? (yes/no)"))
    prompts = Set.of(asked.filter(words => not saved.contains(words)).map(words => Text(words)))
    expect prompts.size == 4

    words = prompts.keys()[each(0..prompts.size)]
    typed = each(words, words.upper_ascii(), "{words}? (yes/no)", "« {words}\u{200b} ！ »")
    before = each("Two jobs;n;n;n;n;n;Mend it.;Now.", "reword 1;4")
    expect talk("{before};{typed};y").ends_with("""
      I need those words for myself. Put it another way.
      I need more than a yes or a no here. Tell me in your own words.
      Nante yie. Walk well.

      """)
  })
}

test "his own words are no reply as a difference, but will do for anything else" with scenarios {
  with_tool(() => {
    expect talk("{disagree};Is it far;y;y;Does that fit;oops")
      .contains("way.\nThen the answer is no.")
    expect talk("Does that fit?;n;n;n;n;Shall I forget it?;Shall I reword it?;Is it far;y;y")
      .contains("Into the pot")
  })
}

test "a lesson that would take an approved case's advice is refused" with scenarios {
  with_tool(() => {
    said = talk("I lost my way;n;n;n;y;{disagree};Is something lost?;y;n;y;An animal?;y;n;n;y;book")
    expect said.contains("this one:\n    I lost my way\nYou approved my advice for it")
    expect said.contains("If that advice was wrong, say skip, and then rethink 11.\n")
    expect said.contains("to go to.\nCase 11: I lost my way\n")
    expect said.contains("Except: An animal? Yes.") and not said.contains("Except: Is something")
  })
}

test "the saying that was offered can't be the better one" with scenarios {
  with_tool(() => {
    expect talk("Two jobs;n;n;n;n;one head does not hold a council").contains("the very one")
  })
}

test "a lesson that's dropped adds no saying and no case" with scenarios {
  with_tool(() => {
    so_far = each("", ";Is something lost?", ";Is something lost?;y", ";Is something lost?;y;n")
    expect talk("{disagree}{so_far};skip;book").contains("10 sayings, 10 cases")
  })
}

test "after a no to the read-back, the lesson begins again and needs no questions" with scenarios {
  with_tool(() => {
    said = talk("{disagree};Is it near;n;y;n;Ask the road.;It knows.;is it near;y;book")
    expect said.contains("""
      Shall I put it in the pot? (yes/no)
      Then teach me. What saying would be better?
      And what does it mean, in a few words?
      When I gave my advice, this is the case that I had in mind:
          Ama can't decide which of two good schools to go to.
      How is yours different?
      Give me a question that is yes for one and no for the other.
      Here is what I have heard:

          "Ask the road."
          It knows.

          Is it near?
          No for your case, and yes for the one that I had in mind.
      """)
    expect said.contains("11 sayings, 11 cases") and said.count("Ask the way.") == 1
  })
}

test "only a yes keeps a lesson that's read back" with scenarios {
  with_tool(() => {
    _ = talk("{disagree};Is it near;n;y{each("", ";quit", ";skip;y", ";n", ";n;y", ";maybe")}")
    expect run_command("--book").stdout.contains("10 sayings, 10 cases")
  })
}

test "a wrong command line exits with 2, and saves nothing" with scenarios {
  with_tool(() => {
    expect run_command(each("--boook", "one two"), input: "Two jobs\nn\nn\nn\ny\n").exit_code == 2
    expect read_file(book_file) is none
  })
}

test "a number that no case has is turned away" with scenarios {
  with_tool(() => {
    command = each("forget", "rethink", "reword")
    said = talk("{command} {each("", "0", "11", "99999999999999999999999")};y")
    expect said.contains("one line.\nI need the number of a case that is in the book.\nGo on,")
    expect read_file(book_file) is none
  })
}

test "a command with a case's number is turned away at every other prompt" with scenarios {
  with_tool(() => {
    before = each(
      "Two jobs",
      "Two jobs;n;n;n",
      "Two jobs;n;n;n;n",
      "{disagree}",
      "forget 10",
      "rethink 10",
      "reword 10",
      "reword 10;3",
      "reword 10;3;Is it a gamble",
    )
    expect talk("{before};{each("forget", "rethink", "reword")}{each("", " 9", " 99")}")
      .ends_with("first, or say skip.\nGo on, I am listening.\nNante yie. Walk well.\n")
  })
}
