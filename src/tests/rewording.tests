// `reword`, which mends the words of a question.
import server/scenarios { read_file, run_command }
import ./helpers { book_file, disagree, risk, saved_book, talk, with_tool }

test "a reworded question takes the old one's place in the saved book, and nothing else changes"
    with scenarios {
  with_tool(() => {
    _ = talk("{disagree};Is it far;y;n;y;Two jobs;n;n;n;n;n;Mend it.;Now.;Wet?;y;y")
    before = saved_book()

    // One is his own, one is the family's, and no exception uses the last.
    (place, was) = each((3, risk), (4, "Is it far?"), (5, "Wet?"))
    _ = talk("reword 1;{place};{each("Is it so", "“Is it so?”", "Is it so? (yes/no)")};y")
    expect read_file(book_file) == before.replace(was, "Is it so?")
  })
}

test "only a yes rewords a question" with scenarios {
  with_tool(() => {
    so_far = each("", ";none", ";3", ";3;Is it so", ";3;Is it so;n", ";3;Is it so;maybe")
    said = talk("reword 10{so_far}{each("", ";quit", ";skip;y")}")
    expect read_file(book_file) is none and not said.contains("It is reworded")
  })
}

test "a new wording may be the old one, or differ by a capital" with scenarios {
  with_tool(() => {
    before = run_command("--book").stdout
    now = each(risk, risk.replace("you", "You"), risk.replace("'", "´"))
    expect talk("reword 10;3;{now};y").contains("It is reworded")
    expect run_command("--book").stdout == before.replace(risk, now)
  })
}

test "a question can't be reworded as another that the book has, in any style" with scenarios {
  with_tool(() => {
    _ = talk("{disagree};Isn't it far;y;y")
    before = read_file(book_file)

    // Case 10 has answered only the first of these, and no exception uses the last.
    other = each(
      "Is there a long or heavy task ahead of you?",
      "Are you ashamed to ask?",
      "Isn't it far?",
    )
    typed = each(other, other.upper_ascii(), "« {other.replace("'", "´")} » (yes/no)")
    expect talk("reword 10;3;{typed};y").contains("""
      How should it read?
      Ah, but I have another question in those words:
          {other}
      I could not tell the two apart. Look for other words, or say skip.
      How should it read?
      I need more than a yes or a no here. Tell me in your own words.
      """)
    expect read_file(book_file) == before
    expect talk("reword 10;3;{typed};Is it so;y").contains("It is reworded")
  })
}

test "as a difference, the new wording is known and the old one is a new question" with scenarios {
  with_tool(() => {
    said = talk("reword 10;3;Is it a gamble;y;{disagree};is it a GAMBLE;{risk};y;n;y;book")
    expect said.count("Is it a gamble? (yes/no)") == 1 and said.count("no difference at all") == 1
    expect said.contains("First, your own case:\n{risk} (yes/no)\nNow, the case that I had in mind")
    expect said.contains("Except: Is it a gamble? Yes.") and said.contains("Except: {risk} Yes.")
  })
}

// The rest are whole conversations, in the exact words that the owner gave for them.

test "a misspelled question is reworded, and then reworded from another case" with scenarios {
  with_tool(() => {
    said = talk(
      "My goat is lost;no;no;no;no;The one who asks does not lose the way.;"
        + "Someone has seen it. Go and ask.;Is somthing lots?;yes;no;yes;reword 11;4;"
        + "Is something lost;yes;My hen is lost;no;no;no;yes;yes;",
      sayings: 10,
    )
    expect said == """
      What is troubling you? Tell me in one line.
      Is there bad feeling between you and someone else? (yes/no)
      Is there a long or heavy task ahead of you? (yes/no)
      Are you thinking of risking something that you can't get back? (yes/no)
      Then hear what the elders say:

          "One head does not hold a council."
          You see only one side from where you stand. Talk it over with someone you
          trust.

      Does that fit? (yes/no)
      Then teach me. What saying would be better?
      And what does it mean, in a few words?
      When I gave my advice, this is the case that I had in mind:
          Ama can't decide which of two good schools to go to.
      How is yours different?
      Give me a question that is yes for one and no for the other.
      First, your own case:
      Is somthing lots? (yes/no)
      Now, the case that I had in mind:
          Ama can't decide which of two good schools to go to.
      Is somthing lots? (yes/no)
      Here is what I have heard:

          "The one who asks does not lose the way."
          Someone has seen it. Go and ask.

          Is somthing lots?
          Yes for your case, and no for the one that I had in mind.

      Shall I put it in the pot? (yes/no)
      Medaase, I thank you. Into the pot it goes.
      I have kept your case, and the book now has 11 sayings.

      What is troubling you? Tell me in one line.
      Here is case 11:
          My goat is lost
      These are its answers:
          1. Is there bad feeling between you and someone else? No.
          2. Is there a long or heavy task ahead of you? No.
          3. Are you thinking of risking something that you can't get back? No.
          4. Is somthing lots? Yes.
      Which question shall I reword? Give its number, or say none.
      How should it read?
      Here is what I have heard:

          Was: Is somthing lots?
          Now: Is something lost?

      Every answer to it stays, so it must mean the same.
      Shall I reword it? (yes/no)
      It is reworded, wherever it stands in the book.

      What is troubling you? Tell me in one line.
      Is there bad feeling between you and someone else? (yes/no)
      Is there a long or heavy task ahead of you? (yes/no)
      Are you thinking of risking something that you can't get back? (yes/no)
      Is something lost? (yes/no)
      Then hear what the elders say:

          "The one who asks does not lose the way."
          Someone has seen it. Go and ask.

      Does that fit? (yes/no)
      Good. I have kept your case, and nothing that I learn will change its advice.

      What is troubling you? Tell me in one line.
      Nante yie. Walk well.

      """

    expect run_command("--book").stdout == """
      THE BOOK OF PROVERBS: 11 sayings, 12 cases

      "One head does not hold a council."
      You see only one side from where you stand. Talk it over with someone you
      trust.
      Case 1: Ama can't decide which of two good schools to go to.

      Except: Is there bad feeling between you and someone else? Yes.
      |   "Even the teeth and the tongue fall out."
      |   People who are close will sometimes hurt each other. It needn't part you.
      |   Case 2: Kofi's best friend snapped at him, and he wonders if they're still
      |   friends.
      |
      |   Except: Was it you who did the harm? Yes.
      |   |   "It is not wrong to go back for what you forgot."
      |   |   It isn't too late to return and put things right.
      |   |   Case 3: Yaw said something cruel to his sister last week, and never
      |   |   took it back.
      |   |
      |   |   Except: Were you trying to help when it happened? Yes.
      |   |   |   "The one who fetches the water is the one who breaks the pot."
      |   |   |   Only those who do nothing break nothing. Say sorry, and keep
      |   |   |   helping.
      |   |   |   Case 4: Abena chipped Grandmother's best bowl while washing up,
      |   |   |   and was scolded.
      |
      |   Except: Are you tempted to get even? Yes.
      |   |   "Let no one bite another."
      |   |   Two fish that bite each other's tails only go in circles. Be the one
      |   |   to let go.
      |   |   Case 5: A classmate tore Kwame's drawing, and Kwame plans to tear one
      |   |   of hers.
      |
      |   Except: Are you quarreling over something that you share? Yes.
      |   |   "Two crocodiles share one stomach, yet they fight over food."
      |   |   What's good for one of you is good for both. Look for the fair split.
      |   |   Case 6: Efua and her brother argue every night over whose turn it is
      |   |   with the radio.

      Except: Is there a long or heavy task ahead of you? Yes.
      |   "Little by little, the chicken drinks water."
      |   Never mind the whole of it. Do one small part today, and another tomorrow.
      |   Case 7: Akosua and her cousins have a whole field to weed, and it looks
      |   endless.
      |
      |   Except: Are you trying to do it with no help? Yes.
      |   |   "A tree that faces the wind alone will break."
      |   |   A forest stands where one tree can't. Let others take some of the
      |   |   weight.
      |   |   Case 8: Kojo is cooking the whole feast himself, and hasn't thought of
      |   |   asking anyone.
      |   |
      |   |   Except: Are you ashamed to ask? Yes.
      |   |   |   "When you climb a good tree, you are given a push."
      |   |   |   People are glad to help with something worth doing. Let them see
      |   |   |   you climbing.
      |   |   |   Case 9: Adwoa is a term behind in math, and too embarrassed to
      |   |   |   tell anyone.

      Except: Are you thinking of risking something that you can't get back? Yes.
      |   "No one tests the depth of a river with both feet."
      |   Try a small step first, one that you can take back.
      |   Case 10: Kwesi wants to put all of his savings into a stranger's scheme.

      Except: Is something lost? Yes.
      |   "The one who asks does not lose the way."
      |   Someone has seen it. Go and ask.
      |   Case 11: My goat is lost
      |   Case 12: My hen is lost

      """

    later = talk(
      "Two jobs;no;no;no;no;no;Slowly, slowly.;There is no hurry.;Is there time to wait?;"
        + "yes;no;yes;reword 1;4;Has something gone missing? (yes/no);yes;rethink 1;skip;"
        + "my hen is lost;",
      sayings: 11,
    )
    expect later == """
      What is troubling you? Tell me in one line.
      Is there bad feeling between you and someone else? (yes/no)
      Is there a long or heavy task ahead of you? (yes/no)
      Are you thinking of risking something that you can't get back? (yes/no)
      Is something lost? (yes/no)
      Then hear what the elders say:

          "One head does not hold a council."
          You see only one side from where you stand. Talk it over with someone you
          trust.

      Does that fit? (yes/no)
      Then teach me. What saying would be better?
      And what does it mean, in a few words?
      When I gave my advice, this is the case that I had in mind:
          Ama can't decide which of two good schools to go to.
      How is yours different?
      Give me a question that is yes for one and no for the other.
      First, your own case:
      Is there time to wait? (yes/no)
      Now, the case that I had in mind:
          Ama can't decide which of two good schools to go to.
      Is there time to wait? (yes/no)
      Here is what I have heard:

          "Slowly, slowly."
          There is no hurry.

          Is there time to wait?
          Yes for your case, and no for the one that I had in mind.

      Shall I put it in the pot? (yes/no)
      Medaase, I thank you. Into the pot it goes.
      I have kept your case, and the book now has 12 sayings.

      What is troubling you? Tell me in one line.
      Here is case 1:
          Ama can't decide which of two good schools to go to.
      These are its answers:
          1. Is there bad feeling between you and someone else? No.
          2. Is there a long or heavy task ahead of you? No.
          3. Are you thinking of risking something that you can't get back? No.
          4. Is something lost? No.
          5. Is there time to wait? No.
      Which question shall I reword? Give its number, or say none.
      How should it read?
      Here is what I have heard:

          Was: Is something lost?
          Now: Has something gone missing?

      Every answer to it stays, so it must mean the same.
      Shall I reword it? (yes/no)
      It is reworded, wherever it stands in the book.

      What is troubling you? Tell me in one line.
      Here is case 1, and my advice for it:
          Ama can't decide which of two good schools to go to.

          "One head does not hold a council."
          You see only one side from where you stand. Talk it over with someone you
          trust.

      These are its answers:
          1. Is there bad feeling between you and someone else? No.
          2. Is there a long or heavy task ahead of you? No.
          3. Are you thinking of risking something that you can't get back? No.
          4. Has something gone missing? No.
          5. Is there time to wait? No.
      Which answer is wrong? Give its number, or say none.
      Then it stays as it was.

      What is troubling you? Tell me in one line.
      I remember that one, and my advice stands:

          "The one who asks does not lose the way."
          Someone has seen it. Go and ask.

      If this time is different, tell it to me in other words.
      If my advice was wrong, say rethink 12.

      What is troubling you? Tell me in one line.
      Nante yie. Walk well.

      """
  })
}

test "a rewording is left in each way, and then changes only capitals" with scenarios {
  with_tool(() => {
    said = talk(
      "reword 3;none;reword 3;2;skip;reword 3;2;Did you do the hram?;oops;no;"
        + "Did you do the harm?;quit;",
      sayings: 10,
    )
    expect said == """
      What is troubling you? Tell me in one line.
      Here is case 3:
          Yaw said something cruel to his sister last week, and never took it back.
      These are its answers:
          1. Is there bad feeling between you and someone else? Yes.
          2. Was it you who did the harm? Yes.
          3. Were you trying to help when it happened? No.
      Which question shall I reword? Give its number, or say none.
      Then it stays as it was.

      What is troubling you? Tell me in one line.
      Here is case 3:
          Yaw said something cruel to his sister last week, and never took it back.
      These are its answers:
          1. Is there bad feeling between you and someone else? Yes.
          2. Was it you who did the harm? Yes.
          3. Were you trying to help when it happened? No.
      Which question shall I reword? Give its number, or say none.
      How should it read?
      Then it stays as it was.

      What is troubling you? Tell me in one line.
      Here is case 3:
          Yaw said something cruel to his sister last week, and never took it back.
      These are its answers:
          1. Is there bad feeling between you and someone else? Yes.
          2. Was it you who did the harm? Yes.
          3. Were you trying to help when it happened? No.
      Which question shall I reword? Give its number, or say none.
      How should it read?
      Here is what I have heard:

          Was: Was it you who did the harm?
          Now: Did you do the hram?

      Every answer to it stays, so it must mean the same.
      Shall I reword it? (yes/no)
      There is no answer that I can turn just now.
      Go on, I am listening.
      How should it read?
      Here is what I have heard:

          Was: Was it you who did the harm?
          Now: Did you do the harm?

      Every answer to it stays, so it must mean the same.
      Shall I reword it? (yes/no)
      Nante yie. Walk well.

      """

    later = talk(
      "reword 4;2;Was it YOU who did the harm?;yes;I shouted at Esi;yes;yes;no;yes;",
      sayings: 10,
    )
    expect later == """
      What is troubling you? Tell me in one line.
      Here is case 4:
          Abena chipped Grandmother's best bowl while washing up, and was scolded.
      These are its answers:
          1. Is there bad feeling between you and someone else? Yes.
          2. Was it you who did the harm? Yes.
          3. Were you trying to help when it happened? Yes.
      Which question shall I reword? Give its number, or say none.
      How should it read?
      Here is what I have heard:

          Was: Was it you who did the harm?
          Now: Was it YOU who did the harm?

      Every answer to it stays, so it must mean the same.
      Shall I reword it? (yes/no)
      It is reworded, wherever it stands in the book.

      What is troubling you? Tell me in one line.
      Is there bad feeling between you and someone else? (yes/no)
      Was it YOU who did the harm? (yes/no)
      Were you trying to help when it happened? (yes/no)
      Then hear what the elders say:

          "It is not wrong to go back for what you forgot."
          It isn't too late to return and put things right.

      Does that fit? (yes/no)
      Good. I have kept your case, and nothing that I learn will change its advice.

      What is troubling you? Tell me in one line.
      Nante yie. Walk well.

      """
  })
}

test "lines that won't do are turned away, at each prompt of a rewording" with scenarios {
  with_tool(() => {
    said = talk(
      "reword;reword 99;Reword my essay;reword 2;skip;Reword 10.;4;oops;3;yes;forget 10;"
        + "Could you lose it for good?;maybe;yes;We may sell the boat;no;no;yes;skip;",
      sayings: 10,
    )
    expect said == """
      What is troubling you? Tell me in one line.
      I need the number of a case that is in the book.
      Go on, I am listening.
      I need the number of a case that is in the book.
      Go on, I am listening.
      Is there bad feeling between you and someone else? (yes/no)
      Finish what we are on first, or say skip.
      Go on, I am listening.
      We'll let that one go.

      What is troubling you? Tell me in one line.
      Here is case 10:
          Kwesi wants to put all of his savings into a stranger's scheme.
      These are its answers:
          1. Is there bad feeling between you and someone else? No.
          2. Is there a long or heavy task ahead of you? No.
          3. Are you thinking of risking something that you can't get back? Yes.
      Which question shall I reword? Give its number, or say none.
      That is not on the list.
      Which question shall I reword? Give its number, or say none.
      There is no answer that I can turn just now.
      Go on, I am listening.
      How should it read?
      I need more than a yes or a no here. Tell me in your own words.
      Finish what we are on first, or say skip.
      Go on, I am listening.
      Here is what I have heard:

          Was: Are you thinking of risking something that you can't get back?
          Now: Could you lose it for good?

      Every answer to it stays, so it must mean the same.
      Shall I reword it? (yes/no)
      Please say yes or no, whichever is nearer the truth.
      It is reworded, wherever it stands in the book.

      What is troubling you? Tell me in one line.
      Is there bad feeling between you and someone else? (yes/no)
      Is there a long or heavy task ahead of you? (yes/no)
      Could you lose it for good? (yes/no)
      Then hear what the elders say:

          "No one tests the depth of a river with both feet."
          Try a small step first, one that you can take back.

      Does that fit? (yes/no)
      We'll let that one go.

      What is troubling you? Tell me in one line.
      Nante yie. Walk well.

      """
  })
}

test "a question that outlived its case is reworded" with scenarios {
  with_tool(() => {
    said = talk(
      "I like someone;no;no;no;no;Love is like an egg.;Hold it gently.;Is it about Kobby?;"
        + "yes;no;yes;forget 11;yes;reword 1;4;Is it about a friend?;yes;reword 1;none;",
      sayings: 10,
    )
    expect said == """
      What is troubling you? Tell me in one line.
      Is there bad feeling between you and someone else? (yes/no)
      Is there a long or heavy task ahead of you? (yes/no)
      Are you thinking of risking something that you can't get back? (yes/no)
      Then hear what the elders say:

          "One head does not hold a council."
          You see only one side from where you stand. Talk it over with someone you
          trust.

      Does that fit? (yes/no)
      Then teach me. What saying would be better?
      And what does it mean, in a few words?
      When I gave my advice, this is the case that I had in mind:
          Ama can't decide which of two good schools to go to.
      How is yours different?
      Give me a question that is yes for one and no for the other.
      First, your own case:
      Is it about Kobby? (yes/no)
      Now, the case that I had in mind:
          Ama can't decide which of two good schools to go to.
      Is it about Kobby? (yes/no)
      Here is what I have heard:

          "Love is like an egg."
          Hold it gently.

          Is it about Kobby?
          Yes for your case, and no for the one that I had in mind.

      Shall I put it in the pot? (yes/no)
      Medaase, I thank you. Into the pot it goes.
      I have kept your case, and the book now has 11 sayings.

      What is troubling you? Tell me in one line.
      Here is case 11, and my advice for it:
          I like someone

          "Love is like an egg."
          Hold it gently.

      It is my only case for that saying. If it leaves, the saying goes too.
      Shall I forget it? (yes/no)
      It is forgotten. The book now has 10 sayings and 10 cases.
      Case 1 still has an answer to this question, which the pages do not show:
          Is it about Kobby?
      To change its words, say reword 1.

      What is troubling you? Tell me in one line.
      Here is case 1:
          Ama can't decide which of two good schools to go to.
      These are its answers:
          1. Is there bad feeling between you and someone else? No.
          2. Is there a long or heavy task ahead of you? No.
          3. Are you thinking of risking something that you can't get back? No.
          4. Is it about Kobby? No.
      Which question shall I reword? Give its number, or say none.
      How should it read?
      Here is what I have heard:

          Was: Is it about Kobby?
          Now: Is it about a friend?

      Every answer to it stays, so it must mean the same.
      Shall I reword it? (yes/no)
      It is reworded, wherever it stands in the book.

      What is troubling you? Tell me in one line.
      Here is case 1:
          Ama can't decide which of two good schools to go to.
      These are its answers:
          1. Is there bad feeling between you and someone else? No.
          2. Is there a long or heavy task ahead of you? No.
          3. Are you thinking of risking something that you can't get back? No.
          4. Is it about a friend? No.
      Which question shall I reword? Give its number, or say none.
      Then it stays as it was.

      What is troubling you? Tell me in one line.
      Nante yie. Walk well.

      """
  })
}
