// `rethink`, which puts the answers or the advice of a case right.
import server/scenarios { read_file, run_command }
import ./helpers { book_file, disagree, talk, with_tool }

test "a rethink asks only what's missing, and moves the case on a yes" with scenarios {
  with_tool(() => {
    said = talk("Two jobs;n;n;n;y;rethink 11;2;none;y;oops;y")
    expect said.contains("""
      Then it is so:
          2. Is there a long or heavy task ahead of you? Yes.
      Which answer is wrong? Give its number, or say none.
      Are you trying to do it with no help? (yes/no)
      Are you ashamed to ask? (yes/no)
      Then the answer is no.
      """)
    expect run_command("--book").stdout.contains("endless.\n|   Case 11: Two jobs\n")
  })
}

test "a rethink that's left before the last yes changes nothing" with scenarios {
  with_tool(() => {
    _ = talk("Two jobs;n;n;n;y")
    (file, pages) = (read_file(book_file), run_command("--book").stdout)
    so_far = each("", ";2", ";2;none", ";2;none;n", ";2;none;n;n")
    said = talk("rethink 11{so_far};book{each("", ";quit", ";skip;y;book")}")
    expect read_file(book_file) == file
    expect said.count(pages) == said.count("THE BOOK")
  })
}

test "only a number from the list turns an answer" with scenarios {
  with_tool(() => {
    reply = each("0", "4", "-1", "1 2", "yes", "one", "99999999999999999999999")
    said = talk("rethink 1;{reply};None.")
    expect said.contains("That is not on the list.") and said.contains("Does that fit?")
    expect not said.contains("Then it is so")
  })
}

test "a case that can't leave may turn just the answers that its advice doesn't rest on"
    with scenarios {
  with_tool(() => {
    _ = talk("{disagree};Is it far;y;y")
    said = talk("rethink 1;1;2;3;4;none;y")
    expect said.count("cannot do without") == 3 and said.count("Then it is so") == 1
    expect talk("rethink 1").contains("back? No.\n    4. Is it far? No.\n")
  })
}

test "a lesson about the case in mind names the next one, and asks about all but itself"
    with scenarios {
  with_tool(() => {
    _ = talk("Two jobs;n;n;n;y;Two houses;n;n;n;y")
    said = talk("rethink 1;none;n;Choose.;Now.;Is it school;y;n;n;y;book")
    expect said.contains("""
      When I gave my advice, this is the case that I had in mind:
          Two jobs
      How is yours different?
      Give me a question that is yes for one and no for the other.
      First, your own case:
      Is it school? (yes/no)
      Now, the case that I had in mind:
          Two jobs
      Is it school? (yes/no)
      You approved my old saying for this case too, so I must be sure of it:
          Two houses
      Is it school? (yes/no)
      Here is what I have heard:
      """)
    expect said.contains("|   \"Choose.\"\n|   Now.\n|   Case 1: Ama")
    expect talk("My goat is lost;n;n;n;n;n;Ask.;Go.").contains("had in mind:\n    Two jobs\n")
  })
}

test "the case in mind comes first, though a lower number has joined its saying" with scenarios {
  with_tool(() => {
    _ = talk("Two jobs;n;n;n;y;forget 1;y;rethink 10;3;none;y")
    said = talk("My goat is lost;n;n;n;Ask.;Go.;Is it far;y;n;oops;Are you ashamed to ask;n;y;n")
    expect said.contains("far? (yes/no)\nNow, the case that I had in mind:\n    Two jobs\n")
    expect said.contains("this case too, so I must be sure of it:\n    Kwesi")
    expect talk("My goat is lost;n;n;n;Ask.;Go.;Is there a long or heavy task ahead of you")
      .contains("for this one:\n    Two jobs\nSo that is no difference at all.")
  })
}

test "an only case that learns a lesson elsewhere takes its old saying away" with scenarios {
  with_tool(() => {
    said = talk("rethink 10;3;none;n;Count first.;Know your sum.;Is it money;y;n;y;book")
    expect said.contains("the book now has 10 sayings")
      and not said.contains("Except: Are you thinking")
    expect said.contains(
      "Except: Is it money? Yes.\n|   \"Count first.\"\n|   Know your sum.\n|   Case 10"
    )
  })
}

test "a lesson that's left in a rethink keeps only the answers about other cases" with scenarios {
  with_tool(() => {
    _ = talk("Two jobs;n;n;n;y")
    before = talk("rethink 11")
    _ = talk(
      "rethink 11;none;n;Choose.;Now.;Is it work;y;{each("y", "n", "n;n")}{each("", ";skip")}"
    )
    expect talk("rethink 11") == before and talk("rethink 1").contains("4. Is it work?")
  })
}

test "a saying that takes another's place keeps its exceptions" with scenarios {
  with_tool(() => {
    before = run_command("--book").stdout
    _ = talk("rethink 3;none;n;Go back.;Put it right.;y")
    expect run_command("--book").stdout
      == before
        .replace("It is not wrong to go back for what you forgot.", "Go back.")
        .replace("It isn't too late to return and put things right.", "Put it right.")
  })
}

test "only a yes lets a saying take another's place" with scenarios {
  with_tool(() => {
    _ = talk("rethink 3;none;n;Go back.;Put it right.{each("", ";n", ";n;y", ";skip;y", ";quit")}")
    expect read_file(book_file) is none
  })
}

test "a rethink can't give the same saying again while another case has it" with scenarios {
  with_tool(() => {
    said = talk("Two jobs;n;n;n;y;rethink {each(1, 11)};none;n;One head does not hold a council")
    expect said.contains("the very one")
  })
}

test "a saying that stands in two places counts as two" with scenarios {
  with_tool(() => {
    _ = talk("Two jobs;n;n;n;n;Let no one bite another.;Be kind.;Is it work;y;n;y")
    said = talk("rethink 11;none;n;Choose.;Now.;y;forget 5;y;book")
    expect said.count("It is my only case for that saying.") == 2
    expect said.contains("tear one of hers.\n\n    \"Let no one bite another.\"\n    Two fish")
    expect said.contains("10 sayings, 10 cases") and said.contains("|   \"Choose.\"\n")
  })
}

// The rest are whole conversations, in the exact words that the owner gave for them.

test "a saying that no other case has is mended in its place" with scenarios {
  with_tool(() => {
    said = talk(
      "rethink 2;1;none;no;Even the teeth and the tongue fall out.;Frends quarrel.;no;"
        + "Even the teeth and the tongue fall out.;Friends quarrel, and stay friends.;yes;"
        + "rethink 3;quit;",
      sayings: 10,
    )
    expect said == """
      What is troubling you? Tell me in one line.
      Here is case 2, and my advice for it:
          Kofi's best friend snapped at him, and he wonders if they're still
          friends.

          "Even the teeth and the tongue fall out."
          People who are close will sometimes hurt each other. It needn't part you.

      These are its answers:
          1. Is there bad feeling between you and someone else? Yes.
          2. Was it you who did the harm? No.
          3. Are you tempted to get even? No.
          4. Are you quarreling over something that you share? No.
      Which answer is wrong? Give its number, or say none.
      That is my only case for a saying that I cannot do without. Approve another
      case for that saying first.
      Which answer is wrong? Give its number, or say none.
      Then hear what the elders say:

          "Even the teeth and the tongue fall out."
          People who are close will sometimes hurt each other. It needn't part you.

      Does that fit? (yes/no)
      Then teach me. What saying would be better?
      And what does it mean, in a few words?
      Here is what I have heard:

          "Even the teeth and the tongue fall out."
          Frends quarrel.

      No other case has the old saying, so this one will take its place.
      Shall I put it in the pot? (yes/no)
      Then teach me. What saying would be better?
      And what does it mean, in a few words?
      Here is what I have heard:

          "Even the teeth and the tongue fall out."
          Friends quarrel, and stay friends.

      No other case has the old saying, so this one will take its place.
      Shall I put it in the pot? (yes/no)
      Medaase, I thank you. Into the pot it goes.
      I have kept your case, and the book now has 10 sayings.

      What is troubling you? Tell me in one line.
      Here is case 3, and my advice for it:
          Yaw said something cruel to his sister last week, and never took it back.

          "It is not wrong to go back for what you forgot."
          It isn't too late to return and put things right.

      These are its answers:
          1. Is there bad feeling between you and someone else? Yes.
          2. Was it you who did the harm? Yes.
          3. Were you trying to help when it happened? No.
      Which answer is wrong? Give its number, or say none.
      Nante yie. Walk well.

      """
  })
}

test "a rethink turns answers, and is dropped or approved" with scenarios {
  with_tool(() => {
    said = talk(
      "The roof leaks;no;no;no;yes;Rethink 11.;4;2;oops;1;1;none;yes;oops;skip;"
        + "The roof leaks;rethink 11;2;none;no;yes;The roof leaks;rethink 11;none;yes;",
      sayings: 10,
    )
    expect said == """
      What is troubling you? Tell me in one line.
      Is there bad feeling between you and someone else? (yes/no)
      Is there a long or heavy task ahead of you? (yes/no)
      Are you thinking of risking something that you can't get back? (yes/no)
      Then hear what the elders say:

          "One head does not hold a council."
          You see only one side from where you stand. Talk it over with someone you
          trust.

      Does that fit? (yes/no)
      Good. I have kept your case, and nothing that I learn will change its advice.

      What is troubling you? Tell me in one line.
      Here is case 11, and my advice for it:
          The roof leaks

          "One head does not hold a council."
          You see only one side from where you stand. Talk it over with someone you
          trust.

      These are its answers:
          1. Is there bad feeling between you and someone else? No.
          2. Is there a long or heavy task ahead of you? No.
          3. Are you thinking of risking something that you can't get back? No.
      Which answer is wrong? Give its number, or say none.
      That is not on the list.
      Which answer is wrong? Give its number, or say none.
      Then it is so:
          2. Is there a long or heavy task ahead of you? Yes.
      Which answer is wrong? Give its number, or say none.
      There is no answer that I can turn just now.
      Go on, I am listening.
      Then it is so:
          1. Is there bad feeling between you and someone else? Yes.
      Which answer is wrong? Give its number, or say none.
      Then it is so:
          1. Is there bad feeling between you and someone else? No.
      Which answer is wrong? Give its number, or say none.
      Are you trying to do it with no help? (yes/no)
      Are you ashamed to ask? (yes/no)
      Then the answer is no.
      Then hear what the elders say:

          "Little by little, the chicken drinks water."
          Never mind the whole of it. Do one small part today, and another tomorrow.

      Does that fit? (yes/no)
      Then it stays as it was.

      What is troubling you? Tell me in one line.
      I remember that one, and my advice stands:

          "One head does not hold a council."
          You see only one side from where you stand. Talk it over with someone you
          trust.

      If this time is different, tell it to me in other words.
      If my advice was wrong, say rethink 11.

      What is troubling you? Tell me in one line.
      Here is case 11, and my advice for it:
          The roof leaks

          "One head does not hold a council."
          You see only one side from where you stand. Talk it over with someone you
          trust.

      These are its answers:
          1. Is there bad feeling between you and someone else? No.
          2. Is there a long or heavy task ahead of you? No.
          3. Are you thinking of risking something that you can't get back? No.
      Which answer is wrong? Give its number, or say none.
      Then it is so:
          2. Is there a long or heavy task ahead of you? Yes.
      Which answer is wrong? Give its number, or say none.
      Are you trying to do it with no help? (yes/no)
      Then hear what the elders say:

          "Little by little, the chicken drinks water."
          Never mind the whole of it. Do one small part today, and another tomorrow.

      Does that fit? (yes/no)
      Good. I have kept your case, and nothing that I learn will change its advice.

      What is troubling you? Tell me in one line.
      I remember that one, and my advice stands:

          "Little by little, the chicken drinks water."
          Never mind the whole of it. Do one small part today, and another tomorrow.

      If this time is different, tell it to me in other words.
      If my advice was wrong, say rethink 11.

      What is troubling you? Tell me in one line.
      Here is case 11, and my advice for it:
          The roof leaks

          "Little by little, the chicken drinks water."
          Never mind the whole of it. Do one small part today, and another tomorrow.

      These are its answers:
          1. Is there bad feeling between you and someone else? No.
          2. Is there a long or heavy task ahead of you? Yes.
          3. Are you trying to do it with no help? No.
          4. Are you thinking of risking something that you can't get back? No.
      Which answer is wrong? Give its number, or say none.
      Then hear what the elders say:

          "Little by little, the chicken drinks water."
          Never mind the whole of it. Do one small part today, and another tomorrow.

      Does that fit? (yes/no)
      Good. I have kept your case, and nothing that I learn will change its advice.

      What is troubling you? Tell me in one line.
      Nante yie. Walk well.

      """
  })
}

test "a case that's in a lesson's way is rethought" with scenarios {
  with_tool(() => {
    said = talk(
      "My hen is lost;no;no;no;yes;My goat is lost;no;no;no;no;"
        + "The one who asks does not lose the way.;Go and ask.;Is something lost?;yes;no;yes;"
        + "rethink 11;skip;rethink 11;none;no;The one who asks does not lose the way.;"
        + "Go and ask.;Is something lost?;yes;My goat is lost;no;no;no;yes;yes;",
      sayings: 10,
    )
    expect said == """
      What is troubling you? Tell me in one line.
      Is there bad feeling between you and someone else? (yes/no)
      Is there a long or heavy task ahead of you? (yes/no)
      Are you thinking of risking something that you can't get back? (yes/no)
      Then hear what the elders say:

          "One head does not hold a council."
          You see only one side from where you stand. Talk it over with someone you
          trust.

      Does that fit? (yes/no)
      Good. I have kept your case, and nothing that I learn will change its advice.

      What is troubling you? Tell me in one line.
      Is there bad feeling between you and someone else? (yes/no)
      Is there a long or heavy task ahead of you? (yes/no)
      Are you thinking of risking something that you can't get back? (yes/no)
      Then hear what the elders say:

          "One head does not hold a council."
          You see only one side from where you stand. Talk it over with someone you
          trust.

      Does that fit? (yes/no)
      Then teach me. What saying would be better?
      And what does it mean, in a few words?
      When I gave my advice, this is the case that I had in mind:
          Ama can't decide which of two good schools to go to.
      How is yours different?
      Give me a question that is yes for one and no for the other.
      First, your own case:
      Is something lost? (yes/no)
      Now, the case that I had in mind:
          Ama can't decide which of two good schools to go to.
      Is something lost? (yes/no)
      You approved my old saying for this case too, so I must be sure of it:
          My hen is lost
      Is something lost? (yes/no)
      Ah, but the answer is yes both for your case and for this one:
          My hen is lost
      You approved my advice for it, and I will not take that back.
      Look for a narrower difference, or say skip.
      If that advice was wrong, say skip, and then rethink 11.
      Give me a question that is yes for one and no for the other.
      Finish what we are on first, or say skip.
      Go on, I am listening.
      We'll let that one go.

      What is troubling you? Tell me in one line.
      Here is case 11, and my advice for it:
          My hen is lost

          "One head does not hold a council."
          You see only one side from where you stand. Talk it over with someone you
          trust.

      These are its answers:
          1. Is there bad feeling between you and someone else? No.
          2. Is there a long or heavy task ahead of you? No.
          3. Are you thinking of risking something that you can't get back? No.
          4. Is something lost? Yes.
      Which answer is wrong? Give its number, or say none.
      Then hear what the elders say:

          "One head does not hold a council."
          You see only one side from where you stand. Talk it over with someone you
          trust.

      Does that fit? (yes/no)
      Then teach me. What saying would be better?
      And what does it mean, in a few words?
      When I gave my advice, this is the case that I had in mind:
          Ama can't decide which of two good schools to go to.
      How is yours different?
      Give me a question that is yes for one and no for the other.
      Here is what I have heard:

          "The one who asks does not lose the way."
          Go and ask.

          Is something lost?
          Yes for your case, and no for the one that I had in mind.

      Shall I put it in the pot? (yes/no)
      Medaase, I thank you. Into the pot it goes.
      I have kept your case, and the book now has 11 sayings.

      What is troubling you? Tell me in one line.
      Is there bad feeling between you and someone else? (yes/no)
      Is there a long or heavy task ahead of you? (yes/no)
      Are you thinking of risking something that you can't get back? (yes/no)
      Is something lost? (yes/no)
      Then hear what the elders say:

          "The one who asks does not lose the way."
          Go and ask.

      Does that fit? (yes/no)
      Good. I have kept your case, and nothing that I learn will change its advice.

      What is troubling you? Tell me in one line.
      Nante yie. Walk well.

      """

    expect run_command("--book").stdout == """
      THE BOOK OF PROVERBS: 11 sayings, 12 cases

      "One head does not hold a council."
      You see only one side from where you stand. Talk it over with someone you
      trust.
      Case 1: Ama can't decide which of two good schools to go to.

      Except: Is there bad feeling between you and someone else? Yes.
      |   "Even the teeth and the tongue fall out."
      |   People who are close will sometimes hurt each other. It needn't part you.
      |   Case 2: Kofi's best friend snapped at him, and he wonders if they're still
      |   friends.
      |
      |   Except: Was it you who did the harm? Yes.
      |   |   "It is not wrong to go back for what you forgot."
      |   |   It isn't too late to return and put things right.
      |   |   Case 3: Yaw said something cruel to his sister last week, and never
      |   |   took it back.
      |   |
      |   |   Except: Were you trying to help when it happened? Yes.
      |   |   |   "The one who fetches the water is the one who breaks the pot."
      |   |   |   Only those who do nothing break nothing. Say sorry, and keep
      |   |   |   helping.
      |   |   |   Case 4: Abena chipped Grandmother's best bowl while washing up,
      |   |   |   and was scolded.
      |
      |   Except: Are you tempted to get even? Yes.
      |   |   "Let no one bite another."
      |   |   Two fish that bite each other's tails only go in circles. Be the one
      |   |   to let go.
      |   |   Case 5: A classmate tore Kwame's drawing, and Kwame plans to tear one
      |   |   of hers.
      |
      |   Except: Are you quarreling over something that you share? Yes.
      |   |   "Two crocodiles share one stomach, yet they fight over food."
      |   |   What's good for one of you is good for both. Look for the fair split.
      |   |   Case 6: Efua and her brother argue every night over whose turn it is
      |   |   with the radio.

      Except: Is there a long or heavy task ahead of you? Yes.
      |   "Little by little, the chicken drinks water."
      |   Never mind the whole of it. Do one small part today, and another tomorrow.
      |   Case 7: Akosua and her cousins have a whole field to weed, and it looks
      |   endless.
      |
      |   Except: Are you trying to do it with no help? Yes.
      |   |   "A tree that faces the wind alone will break."
      |   |   A forest stands where one tree can't. Let others take some of the
      |   |   weight.
      |   |   Case 8: Kojo is cooking the whole feast himself, and hasn't thought of
      |   |   asking anyone.
      |   |
      |   |   Except: Are you ashamed to ask? Yes.
      |   |   |   "When you climb a good tree, you are given a push."
      |   |   |   People are glad to help with something worth doing. Let them see
      |   |   |   you climbing.
      |   |   |   Case 9: Adwoa is a term behind in math, and too embarrassed to
      |   |   |   tell anyone.

      Except: Are you thinking of risking something that you can't get back? Yes.
      |   "No one tests the depth of a river with both feet."
      |   Try a small step first, one that you can take back.
      |   Case 10: Kwesi wants to put all of his savings into a stranger's scheme.

      Except: Is something lost? Yes.
      |   "The one who asks does not lose the way."
      |   Go and ask.
      |   Case 11: My hen is lost
      |   Case 12: My goat is lost

      """
  })
}
