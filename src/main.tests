// The command line, and the pages that `--book` prints. The other subjects are in tests/.
import server/scenarios { read_file, run_command, write_file }
import ./tests/helpers { as_input, book_file, greeting, with_tool }

test "the book nests exceptions inside exceptions" with scenarios {
  with_tool(() => {
    book = run_command("--book").stdout
    expect book.starts_with("THE BOOK OF PROVERBS: 10 sayings, 10 cases\n")
    expect book.contains("""
      |   Except: Was it you who did the harm? Yes.
      |   |   "It is not wrong to go back for what you forgot."
      |   |   It isn't too late to return and put things right.
      |   |   Case 3: Yaw said something cruel to his sister last week, and never
      |   |   took it back.
      |   |
      |   |   Except: Were you trying to help when it happened? Yes.
      |   |   |   "The one who fetches the water is the one who breaks the pot."
      """)
  })
}

test "a wrong command line exits with 2, and saves nothing" with scenarios {
  with_tool(() => {
    expect run_command(each("--boook", "one two"), input: "Two jobs\nn\nn\nn\ny\n").exit_code == 2
    expect read_file(book_file) is none
  })
}

test "too many arguments are named as the mistake" with scenarios {
  with_tool(() => {
    result = run_command("one two")
    expect result.exit_code == 2 and result.stdout == "" and result.stderr.contains("arguments")
  })
}

// The rest are whole conversations, in the exact words that the owner gave for them.

test "a lesson is kept in the folder that's named, and its pages show it" with scenarios {
  with_tool(() => {
    lines = "yes;;The roof leaks;help;daabi;N;Daabi.;n;one head does not hold a council;"
      + "\"Mend the roof before the rains.\";no;Do it while it is dry.;"
      + "Will it get worse if you wait;aane;daabi;Y;"
    visit = run_command("mensah-family", input: as_input(lines))
    expect visit.exit_code == 0 and visit.stdout == greeting(10) + """
      What is troubling you? Tell me in one line.
      I need more than a yes or a no here. Tell me in your own words.
      Go on, I am listening.
      Is there bad feeling between you and someone else? (yes/no)
      At any time, you may type:
        book   to read the book of proverbs
        oops   to turn your last yes or no the other way
        skip   to drop the dilemma that we're on
        help   to see this list
        quit   to go
      Between dilemmas, with a case's number from the book:
        rethink 12   to put its answers or its advice right
        forget 12    to take it out of the book
        reword 12    to mend the words of one of its questions
      Go on, I am listening.
      Is there a long or heavy task ahead of you? (yes/no)
      Are you thinking of risking something that you can't get back? (yes/no)
      Then hear what the elders say:

          "One head does not hold a council."
          You see only one side from where you stand. Talk it over with someone you
          trust.

      Does that fit? (yes/no)
      Then teach me. What saying would be better?
      That is the very one that I offered. What other saying fits?
      And what does it mean, in a few words?
      I need more than a yes or a no here. Tell me in your own words.
      When I gave my advice, this is the case that I had in mind:
          Ama can't decide which of two good schools to go to.
      How is yours different?
      Give me a question that is yes for one and no for the other.
      First, your own case:
      Will it get worse if you wait? (yes/no)
      Now, the case that I had in mind:
          Ama can't decide which of two good schools to go to.
      Will it get worse if you wait? (yes/no)
      Here is what I have heard:

          "Mend the roof before the rains."
          Do it while it is dry.

          Will it get worse if you wait?
          Yes for your case, and no for the one that I had in mind.

      Shall I put it in the pot? (yes/no)
      Medaase, I thank you. Into the pot it goes.
      I have kept your case, and the book now has 11 sayings.

      What is troubling you? Tell me in one line.
      Nante yie. Walk well.

      """

    pages = run_command("mensah-family --book")
    expect pages.exit_code == 0 and pages.stdout == """
      THE BOOK OF PROVERBS: 11 sayings, 11 cases

      "One head does not hold a council."
      You see only one side from where you stand. Talk it over with someone you
      trust.
      Case 1: Ama can't decide which of two good schools to go to.

      Except: Is there bad feeling between you and someone else? Yes.
      |   "Even the teeth and the tongue fall out."
      |   People who are close will sometimes hurt each other. It needn't part you.
      |   Case 2: Kofi's best friend snapped at him, and he wonders if they're still
      |   friends.
      |
      |   Except: Was it you who did the harm? Yes.
      |   |   "It is not wrong to go back for what you forgot."
      |   |   It isn't too late to return and put things right.
      |   |   Case 3: Yaw said something cruel to his sister last week, and never
      |   |   took it back.
      |   |
      |   |   Except: Were you trying to help when it happened? Yes.
      |   |   |   "The one who fetches the water is the one who breaks the pot."
      |   |   |   Only those who do nothing break nothing. Say sorry, and keep
      |   |   |   helping.
      |   |   |   Case 4: Abena chipped Grandmother's best bowl while washing up,
      |   |   |   and was scolded.
      |
      |   Except: Are you tempted to get even? Yes.
      |   |   "Let no one bite another."
      |   |   Two fish that bite each other's tails only go in circles. Be the one
      |   |   to let go.
      |   |   Case 5: A classmate tore Kwame's drawing, and Kwame plans to tear one
      |   |   of hers.
      |
      |   Except: Are you quarreling over something that you share? Yes.
      |   |   "Two crocodiles share one stomach, yet they fight over food."
      |   |   What's good for one of you is good for both. Look for the fair split.
      |   |   Case 6: Efua and her brother argue every night over whose turn it is
      |   |   with the radio.

      Except: Is there a long or heavy task ahead of you? Yes.
      |   "Little by little, the chicken drinks water."
      |   Never mind the whole of it. Do one small part today, and another tomorrow.
      |   Case 7: Akosua and her cousins have a whole field to weed, and it looks
      |   endless.
      |
      |   Except: Are you trying to do it with no help? Yes.
      |   |   "A tree that faces the wind alone will break."
      |   |   A forest stands where one tree can't. Let others take some of the
      |   |   weight.
      |   |   Case 8: Kojo is cooking the whole feast himself, and hasn't thought of
      |   |   asking anyone.
      |   |
      |   |   Except: Are you ashamed to ask? Yes.
      |   |   |   "When you climb a good tree, you are given a push."
      |   |   |   People are glad to help with something worth doing. Let them see
      |   |   |   you climbing.
      |   |   |   Case 9: Adwoa is a term behind in math, and too embarrassed to
      |   |   |   tell anyone.

      Except: Are you thinking of risking something that you can't get back? Yes.
      |   "No one tests the depth of a river with both feet."
      |   Try a small step first, one that you can take back.
      |   Case 10: Kwesi wants to put all of his savings into a stranger's scheme.

      Except: Will it get worse if you wait? Yes.
      |   "Mend the roof before the rains."
      |   Do it while it is dry.
      |   Case 11: The roof leaks

      """
  })
}

// Each of its twelve exceptions is inside the one before.
const deep_book: [u8] = embed "tests/samples/deep.json"

test "past ten levels, the pages give the level and the margin stops growing" with scenarios {
  with_tool(() => {
    write_file(book_file, deep_book)
    pages = run_command("--book")
    expect pages.exit_code == 0 and pages.stdout == """
      THE BOOK OF PROVERBS: 13 sayings, 13 cases

      "Saying 0."
      Meaning 0.
      Case 1: Trouble 0

      Except: Is it step 1? Yes.
      |   "Saying 1."
      |   Meaning 1.
      |   Case 2: Trouble 1
      |
      |   Except: Is it step 2? Yes.
      |   |   "Saying 2."
      |   |   Meaning 2.
      |   |   Case 3: Trouble 2
      |   |
      |   |   Except: Is it step 3? Yes.
      |   |   |   "Saying 3."
      |   |   |   Meaning 3.
      |   |   |   Case 4: Trouble 3
      |   |   |
      |   |   |   Except: Is it step 4? Yes.
      |   |   |   |   "Saying 4."
      |   |   |   |   Meaning 4.
      |   |   |   |   Case 5: Trouble 4
      |   |   |   |
      |   |   |   |   Except: Is it step 5? Yes.
      |   |   |   |   |   "Saying 5."
      |   |   |   |   |   Meaning 5.
      |   |   |   |   |   Case 6: Trouble 5
      |   |   |   |   |
      |   |   |   |   |   Except: Is it step 6? Yes.
      |   |   |   |   |   |   "Saying 6."
      |   |   |   |   |   |   Meaning 6.
      |   |   |   |   |   |   Case 7: Trouble 6
      |   |   |   |   |   |
      |   |   |   |   |   |   Except: Is it step 7? Yes.
      |   |   |   |   |   |   |   "Saying 7."
      |   |   |   |   |   |   |   Meaning 7.
      |   |   |   |   |   |   |   Case 8: Trouble 7
      |   |   |   |   |   |   |
      |   |   |   |   |   |   |   Except: Is it step 8? Yes.
      |   |   |   |   |   |   |   |   "Saying 8."
      |   |   |   |   |   |   |   |   Meaning 8.
      |   |   |   |   |   |   |   |   Case 9: Trouble 8
      |   |   |   |   |   |   |   |
      |   |   |   |   |   |   |   |   Except: Is it step 9? Yes.
      |   |   |   |   |   |   |   |   |   "Saying 9."
      |   |   |   |   |   |   |   |   |   Meaning 9.
      |   |   |   |   |   |   |   |   |   Case 10: Trouble 9
      |   |   |   |   |   |   |   |   |
      |   |   |   |   |   |   |   |   |   Except: Is it step 10? Yes.
      |   |   |   |   |   |   |   |   |   |   "Saying 10."
      |   |   |   |   |   |   |   |   |   |   Meaning 10.
      |   |   |   |   |   |   |   |   |   |   Case 11: Trouble 10
      |   |   |   |   |   |   |   |   |   |
      |   |   |   |   |   |   |   |   |   |   Except (level 11): Is it step 11? Yes.
      |   |   |   |   |   |   |   |   |   |   "Saying 11."
      |   |   |   |   |   |   |   |   |   |   Meaning 11.
      |   |   |   |   |   |   |   |   |   |   Case 12: Trouble 11
      |   |   |   |   |   |   |   |   |   |
      |   |   |   |   |   |   |   |   |   |   Except (level 12): Is it step 12? Yes.
      |   |   |   |   |   |   |   |   |   |   "Saying 12."
      |   |   |   |   |   |   |   |   |   |   Meaning 12.
      |   |   |   |   |   |   |   |   |   |   Case 13: Trouble 12

      """
  })
}
