// `forget`, which takes a case out of the book.
import server/scenarios { read_file }
import ./helpers { book_file, disagree, saved_book, talk, with_tool }

test "only a yes forgets a case" with scenarios {
  with_tool(() => {
    _ = talk("Two jobs;n;n;n;y")
    before = read_file(book_file)
    _ = talk("forget {each(10, 11)}{each("", ";n", ";n;y", ";skip;y", ";quit", ";maybe")}")
    expect read_file(book_file) == before
    expect talk("forget 11;skip").contains("forget it? (yes/no)\nThen it stays as it was.\n")
  })
}

test "a forgotten case leaves no trace, and its number isn't used again" with scenarios {
  with_tool(() => {
    _ = talk("{disagree};Is something lost;y;n;y;Forget  011!;y")
    saved = saved_book()
    expect not saved.contains("goat") and not saved.contains("Ask the way")

    said = talk("My goat is lost;n;n;n;y;forget 11;book")
    expect said.contains("I need the number") and said.contains("\nCase 12: My goat is lost\n")
  })
}

test "hidden questions are named oldest first, each with the lowest case that has it"
    with scenarios {
  with_tool(() => {
    // Case 12's advice rests only on its newest answer. Case 2 answers the others in reverse.
    _ = talk("Two jobs;y;n;n;n;y;My roof leaks;n;n;n;n;Mend it.;Now.;Wet;y;y;Cold;y;y;Far;y;n;y")
    _ = talk("My bed is wet;y;n;n;n;n;Dry it.;Now.;Cold;n;n;Wet;n;y;n;skip")
    _ = talk("Two houses;n;n;n;n;y;forget 1;y")
    expect talk("forget 12;y").contains("""
      It is forgotten. The book now has 10 sayings and 11 cases.
      Case 2 still has an answer to this question, which the pages do not show:
          Wet?
      To change its words, say reword 2.
      Case 2 still has an answer to this question, which the pages do not show:
          Cold?
      To change its words, say reword 2.
      Case 13 still has an answer to this question, which the pages do not show:
          Far?
      To change its words, say reword 13.

      """)
  })
}

test "a book can be worn down to its first saying, and still learns" with scenarios {
  with_tool(() => {
    said = talk([10, 9, 8, 7, 6, 5, 4, 3, 2].map(number => "forget {number};y").join(";"))
    expect said.contains("The book now has 1 saying and 1 case.")
    expect talk("Two jobs;n;Choose.;Now.;Is it work;y;n;y;book").contains("|   Case 11: Two jobs\n")
  })
}

// The rest are whole conversations, in the exact words that the owner gave for them.

test "cases are forgotten, and their numbers aren't used again" with scenarios {
  with_tool(() => {
    said = talk(
      "forget;forget 11;forget 1;forget 10;no;forget 10;yes;oops;Forget my keys;no;forget 2;"
        + "oops;oops;no;yes;forget 11;yes;",
      sayings: 10,
    )
    expect said == """
      What is troubling you? Tell me in one line.
      I need the number of a case that is in the book.
      Go on, I am listening.
      I need the number of a case that is in the book.
      Go on, I am listening.
      Here is case 1, and my advice for it:
          Ama can't decide which of two good schools to go to.

          "One head does not hold a council."
          You see only one side from where you stand. Talk it over with someone you
          trust.

      That is my only case for a saying that I cannot do without. Approve another
      case for that saying first.

      What is troubling you? Tell me in one line.
      Here is case 10, and my advice for it:
          Kwesi wants to put all of his savings into a stranger's scheme.

          "No one tests the depth of a river with both feet."
          Try a small step first, one that you can take back.

      It is my only case for that saying. If it leaves, the saying goes too.
      Shall I forget it? (yes/no)
      Then it stays as it was.

      What is troubling you? Tell me in one line.
      Here is case 10, and my advice for it:
          Kwesi wants to put all of his savings into a stranger's scheme.

          "No one tests the depth of a river with both feet."
          Try a small step first, one that you can take back.

      It is my only case for that saying. If it leaves, the saying goes too.
      Shall I forget it? (yes/no)
      It is forgotten. The book now has 9 sayings and 9 cases.
      Case 1 still has an answer to this question, which the pages do not show:
          Are you thinking of risking something that you can't get back?
      To change its words, say reword 1.

      What is troubling you? Tell me in one line.
      There is no answer that I can turn just now.
      Go on, I am listening.
      Is there bad feeling between you and someone else? (yes/no)
      Is there a long or heavy task ahead of you? (yes/no)
      Finish what we are on first, or say skip.
      Go on, I am listening.
      Then the answer is yes.
      Was it you who did the harm? (yes/no)
      Then the answer is no.
      Is there a long or heavy task ahead of you? (yes/no)
      Then hear what the elders say:

          "One head does not hold a council."
          You see only one side from where you stand. Talk it over with someone you
          trust.

      Does that fit? (yes/no)
      Good. I have kept your case, and nothing that I learn will change its advice.

      What is troubling you? Tell me in one line.
      Here is case 11, and my advice for it:
          Forget my keys

          "One head does not hold a council."
          You see only one side from where you stand. Talk it over with someone you
          trust.

      Shall I forget it? (yes/no)
      It is forgotten. The book now has 9 sayings and 9 cases.

      What is troubling you? Tell me in one line.
      Nante yie. Walk well.

      """

    next = talk(
      "Forget my keys;no;no;yes;rethink 11;forget 1;yes;Should I sell the farm?;no;no;no;"
        + "Do not sell the bed to buy a blanket.;Keep what you live by.;quit;",
      sayings: 9,
    )
    expect next == """
      What is troubling you? Tell me in one line.
      Is there bad feeling between you and someone else? (yes/no)
      Is there a long or heavy task ahead of you? (yes/no)
      Then hear what the elders say:

          "One head does not hold a council."
          You see only one side from where you stand. Talk it over with someone you
          trust.

      Does that fit? (yes/no)
      Good. I have kept your case, and nothing that I learn will change its advice.

      What is troubling you? Tell me in one line.
      I need the number of a case that is in the book.
      Go on, I am listening.
      Here is case 1, and my advice for it:
          Ama can't decide which of two good schools to go to.

          "One head does not hold a council."
          You see only one side from where you stand. Talk it over with someone you
          trust.

      Shall I forget it? (yes/no)
      It is forgotten. The book now has 9 sayings and 9 cases.

      What is troubling you? Tell me in one line.
      Is there bad feeling between you and someone else? (yes/no)
      Is there a long or heavy task ahead of you? (yes/no)
      Then hear what the elders say:

          "One head does not hold a council."
          You see only one side from where you stand. Talk it over with someone you
          trust.

      Does that fit? (yes/no)
      Then teach me. What saying would be better?
      And what does it mean, in a few words?
      When I gave my advice, this is the case that I had in mind:
          Forget my keys
      How is yours different?
      Give me a question that is yes for one and no for the other.
      Nante yie. Walk well.

      """
  })
}

test "he names each question that a forgotten case leaves out of sight" with scenarios {
  with_tool(() => {
    said = talk(
      "Kofi wants a bicycle;no;no;no;yes;Esi has a secret;no;no;no;no;"
        + "A secret is safe with one.;It is not yours to tell.;Is Esi worried?;yes;yes;"
        + "Is Esi expecting?;yes;no;no;yes;forget 12;no;forget 12;yes;reword 1;5;"
        + "Is there news that is not yours to tell?;yes;forget 11;yes;",
      sayings: 10,
    )
    expect said == """
      What is troubling you? Tell me in one line.
      Is there bad feeling between you and someone else? (yes/no)
      Is there a long or heavy task ahead of you? (yes/no)
      Are you thinking of risking something that you can't get back? (yes/no)
      Then hear what the elders say:

          "One head does not hold a council."
          You see only one side from where you stand. Talk it over with someone you
          trust.

      Does that fit? (yes/no)
      Good. I have kept your case, and nothing that I learn will change its advice.

      What is troubling you? Tell me in one line.
      Is there bad feeling between you and someone else? (yes/no)
      Is there a long or heavy task ahead of you? (yes/no)
      Are you thinking of risking something that you can't get back? (yes/no)
      Then hear what the elders say:

          "One head does not hold a council."
          You see only one side from where you stand. Talk it over with someone you
          trust.

      Does that fit? (yes/no)
      Then teach me. What saying would be better?
      And what does it mean, in a few words?
      When I gave my advice, this is the case that I had in mind:
          Ama can't decide which of two good schools to go to.
      How is yours different?
      Give me a question that is yes for one and no for the other.
      First, your own case:
      Is Esi worried? (yes/no)
      Now, the case that I had in mind:
          Ama can't decide which of two good schools to go to.
      Is Esi worried? (yes/no)
      Ah, but the answer is yes both for your case and for this one:
          Ama can't decide which of two good schools to go to.
      So that is no difference at all. Look for another, or say skip.
      Give me a question that is yes for one and no for the other.
      First, your own case:
      Is Esi expecting? (yes/no)
      Now, the case that I had in mind:
          Ama can't decide which of two good schools to go to.
      Is Esi expecting? (yes/no)
      You approved my old saying for this case too, so I must be sure of it:
          Kofi wants a bicycle
      Is Esi expecting? (yes/no)
      Here is what I have heard:

          "A secret is safe with one."
          It is not yours to tell.

          Is Esi expecting?
          Yes for your case, and no for the one that I had in mind.

      Shall I put it in the pot? (yes/no)
      Medaase, I thank you. Into the pot it goes.
      I have kept your case, and the book now has 11 sayings.

      What is troubling you? Tell me in one line.
      Here is case 12, and my advice for it:
          Esi has a secret

          "A secret is safe with one."
          It is not yours to tell.

      It is my only case for that saying. If it leaves, the saying goes too.
      Shall I forget it? (yes/no)
      Then it stays as it was.

      What is troubling you? Tell me in one line.
      Here is case 12, and my advice for it:
          Esi has a secret

          "A secret is safe with one."
          It is not yours to tell.

      It is my only case for that saying. If it leaves, the saying goes too.
      Shall I forget it? (yes/no)
      It is forgotten. The book now has 10 sayings and 11 cases.
      Case 1 still has an answer to this question, which the pages do not show:
          Is Esi worried?
      To change its words, say reword 1.
      Case 1 still has an answer to this question, which the pages do not show:
          Is Esi expecting?
      To change its words, say reword 1.

      What is troubling you? Tell me in one line.
      Here is case 1:
          Ama can't decide which of two good schools to go to.
      These are its answers:
          1. Is there bad feeling between you and someone else? No.
          2. Is there a long or heavy task ahead of you? No.
          3. Are you thinking of risking something that you can't get back? No.
          4. Is Esi worried? Yes.
          5. Is Esi expecting? No.
      Which question shall I reword? Give its number, or say none.
      How should it read?
      Here is what I have heard:

          Was: Is Esi expecting?
          Now: Is there news that is not yours to tell?

      Every answer to it stays, so it must mean the same.
      Shall I reword it? (yes/no)
      It is reworded, wherever it stands in the book.

      What is troubling you? Tell me in one line.
      Here is case 11, and my advice for it:
          Kofi wants a bicycle

          "One head does not hold a council."
          You see only one side from where you stand. Talk it over with someone you
          trust.

      Shall I forget it? (yes/no)
      It is forgotten. The book now has 10 sayings and 10 cases.
      Case 1 still has an answer to this question, which the pages do not show:
          Is there news that is not yours to tell?
      To change its words, say reword 1.

      What is troubling you? Tell me in one line.
      Nante yie. Walk well.

      """
  })
}
