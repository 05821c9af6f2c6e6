// The lines that Anansi ignores or turns away, at each kind of prompt.
import server/scenarios { read_file }
import ./helpers { book_file, disagree, saved_book, talk, with_tool }

test "a reply that isn't an answer doesn't bring the question again" with scenarios {
  with_tool(() => {
    reply = each("maybe", "", "help", "book", "y\u{1b}[D")
    said = talk("Two jobs;{reply};n;n;n;y")
    expect said.count("someone else? (yes/no)") == 1
    expect said.contains("I have kept your case")
  })
}

test "a skipped dilemma is forgotten, and a stray yes isn't a dilemma" with scenarios {
  with_tool(() => {
    said = talk("Two jobs;y;skip;yes;Two jobs;n;n;n;y;book")
    expect said.contains("We'll let that one go.") and said.contains("more than a yes or a no")
    expect said.contains("10 sayings, 11 cases") and said.contains("\nCase 11: Two jobs\n")
  })
}

test "a line with nothing to see in it isn't a dilemma" with scenarios {
  with_tool(() => {
    expect not talk(each("\u{200d}", "\u{fe0f}")).contains("(yes/no)")
  })
}

test "a number that no case has is turned away" with scenarios {
  with_tool(() => {
    command = each("forget", "rethink", "reword")
    said = talk("{command} {each("", "0", "11", "99999999999999999999999")};y")
    expect said.contains("one line.\nI need the number of a case that is in the book.\nGo on,")
    expect read_file(book_file) is none
  })
}

test "a command with a case's number is turned away at every other prompt" with scenarios {
  with_tool(() => {
    before = each(
      "Two jobs",
      "Two jobs;n;n;n",
      "Two jobs;n;n;n;n",
      "{disagree}",
      "forget 10",
      "rethink 10",
      "reword 10",
      "reword 10;3",
      "reword 10;3;Is it a gamble",
    )
    expect talk("{before};{each("forget", "rethink", "reword")}{each("", " 9", " 99")}")
      .ends_with("first, or say skip.\nGo on, I am listening.\nNante yie. Walk well.\n")
  })
}

test "a (yes/no) doesn't make a question of nothing, an answer or a command" with scenarios {
  with_tool(() => {
    said =
      talk("{disagree};{each("", "?", "yes", "skip", "forget 2", "reword")} (yes/no);Is it far")
    expect said.contains("Tell me in your own words.\nFirst, your own case:\nIs it far? (yes/no)")
  })
}

test "nothing that he asks for himself is taken as a question, in any style" with scenarios {
  with_tool(() => {
    // These are all that he asks in a visit that tries everything, but the book has no answers to.
    said =
      talk("{disagree};Is it far;y;n;y;forget 11;n;rethink 11;none;n;Go.;Now.;y;reword 1;4;So;n")
    saved = saved_book()
    asked = said.lines().filter_map(line => line.strip_suffix("? (yes/no)"))
    prompts = Set.of(asked.filter(words => not saved.contains(words)).map(words => Text(words)))
    expect prompts.size == 4

    words = prompts.keys()[each(0..prompts.size)]
    typed = each(words, words.upper_ascii(), "{words}? (yes/no)", "« {words}\u{200b} ！ »")
    before = each("Two jobs;n;n;n;n;n;Mend it.;Now.", "reword 1;4")
    expect talk("{before};{typed};y").ends_with("""
      I need those words for myself. Put it another way.
      I need more than a yes or a no here. Tell me in your own words.
      Nante yie. Walk well.

      """)
  })
}

test "his own words are no reply as a difference, but will do for anything else" with scenarios {
  with_tool(() => {
    expect talk("{disagree};Is it far;y;y;Does that fit;oops")
      .contains("way.\nThen the answer is no.")
    expect talk("Does that fit?;n;n;n;n;Shall I forget it?;Shall I reword it?;Is it far;y;y")
      .contains("Into the pot")
  })
}

// The rest are whole conversations, in the exact words that the owner gave for them.

test "his own prompts are turned away, as a difference or a new wording" with scenarios {
  with_tool(() => {
    said = talk(
      "My new shoes pinch;no;no;no;no;Only the wearer knows where the shoe pinches.;"
        + "Trust what you feel.;Does that fit?;shall I put it in the pot;"
        + "Shall I forget it? (yes/no);Does that fit your foot?;no;yes;yes;reword 11;4;"
        + "Shall I reword it?;DOES THAT FIT;skip;",
      sayings: 10,
    )
    expect said == """
      What is troubling you? Tell me in one line.
      Is there bad feeling between you and someone else? (yes/no)
      Is there a long or heavy task ahead of you? (yes/no)
      Are you thinking of risking something that you can't get back? (yes/no)
      Then hear what the elders say:

          "One head does not hold a council."
          You see only one side from where you stand. Talk it over with someone you
          trust.

      Does that fit? (yes/no)
      Then teach me. What saying would be better?
      And what does it mean, in a few words?
      When I gave my advice, this is the case that I had in mind:
          Ama can't decide which of two good schools to go to.
      How is yours different?
      Give me a question that is yes for one and no for the other.
      I need those words for myself. Put it another way.
      I need those words for myself. Put it another way.
      I need those words for myself. Put it another way.
      First, your own case:
      Does that fit your foot? (yes/no)
      Now, the case that I had in mind:
          Ama can't decide which of two good schools to go to.
      Does that fit your foot? (yes/no)
      Here is what I have heard:

          "Only the wearer knows where the shoe pinches."
          Trust what you feel.

          Does that fit your foot?
          No for your case, and yes for the one that I had in mind.

      Shall I put it in the pot? (yes/no)
      Medaase, I thank you. Into the pot it goes.
      I have kept your case, and the book now has 11 sayings.

      What is troubling you? Tell me in one line.
      Here is case 11:
          My new shoes pinch
      These are its answers:
          1. Is there bad feeling between you and someone else? No.
          2. Is there a long or heavy task ahead of you? No.
          3. Are you thinking of risking something that you can't get back? No.
          4. Does that fit your foot? No.
      Which question shall I reword? Give its number, or say none.
      How should it read?
      I need those words for myself. Put it another way.
      I need those words for myself. Put it another way.
      Then it stays as it was.

      What is troubling you? Tell me in one line.
      Nante yie. Walk well.

      """
  })
}

test "a meaning that's just a command is the command, and \"forget case 3\" is a dilemma"
    with scenarios {
  with_tool(() => {
    said = talk(
      "My goat is lost;no;no;no;no;Ask the way.;Someone has seen it.;Is something lost?;"
        + "yes;no;yes;rethink 11;4;none;yes;forget case 3;no;no;no;no;Let it go.;Quit.;",
      sayings: 10,
    )
    expect said == """
      What is troubling you? Tell me in one line.
      Is there bad feeling between you and someone else? (yes/no)
      Is there a long or heavy task ahead of you? (yes/no)
      Are you thinking of risking something that you can't get back? (yes/no)
      Then hear what the elders say:

          "One head does not hold a council."
          You see only one side from where you stand. Talk it over with someone you
          trust.

      Does that fit? (yes/no)
      Then teach me. What saying would be better?
      And what does it mean, in a few words?
      When I gave my advice, this is the case that I had in mind:
          Ama can't decide which of two good schools to go to.
      How is yours different?
      Give me a question that is yes for one and no for the other.
      First, your own case:
      Is something lost? (yes/no)
      Now, the case that I had in mind:
          Ama can't decide which of two good schools to go to.
      Is something lost? (yes/no)
      Here is what I have heard:

          "Ask the way."
          Someone has seen it.

          Is something lost?
          Yes for your case, and no for the one that I had in mind.

      Shall I put it in the pot? (yes/no)
      Medaase, I thank you. Into the pot it goes.
      I have kept your case, and the book now has 11 sayings.

      What is troubling you? Tell me in one line.
      Here is case 11, and my advice for it:
          My goat is lost

          "Ask the way."
          Someone has seen it.

      It is my only case for that saying. If it leaves, the saying goes too.
      These are its answers:
          1. Is there bad feeling between you and someone else? No.
          2. Is there a long or heavy task ahead of you? No.
          3. Are you thinking of risking something that you can't get back? No.
          4. Is something lost? Yes.
      Which answer is wrong? Give its number, or say none.
      Then it is so:
          4. Is something lost? No.
      Which answer is wrong? Give its number, or say none.
      Then hear what the elders say:

          "One head does not hold a council."
          You see only one side from where you stand. Talk it over with someone you
          trust.

      Does that fit? (yes/no)
      Good. I have kept your case, and nothing that I learn will change its advice.

      What is troubling you? Tell me in one line.
      Is there bad feeling between you and someone else? (yes/no)
      Is there a long or heavy task ahead of you? (yes/no)
      Are you thinking of risking something that you can't get back? (yes/no)
      Then hear what the elders say:

          "One head does not hold a council."
          You see only one side from where you stand. Talk it over with someone you
          trust.

      Does that fit? (yes/no)
      Then teach me. What saying would be better?
      And what does it mean, in a few words?
      Nante yie. Walk well.

      """
  })
}
