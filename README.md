# Refilling the Wisdom Pot

This is a terminal program in which Anansi offers a proverb for your predicament. Tell him what's
troubling you, answer a few yes-or-no questions, and he gives you a saying and what it means. If it
doesn't fit, teach him a better one, and the one difference that calls for it. He starts with ten
Akan proverbs, and over time your family makes its own book, with exceptions nested inside
exceptions.

## Running it

    stet build                # writes tmp/main
    tmp/main                  # talk with Anansi, and keep the book in wisdom-pot/
    tmp/main mensah-family    # keep it in another folder
    tmp/main --book           # print the book, and stop

Here is a whole first visit, in a folder that has no wisdom-pot/ yet. The lines that you type are
marked with `>`.

    $ tmp/main
    Akwaaba! I am Anansi. Once I had all the world's wisdom in one pot, and I
    dropped it. Now I am gathering it again, and so far I have 10 sayings.

    At any time, you may type:
      book   to read the book of proverbs
      oops   to turn your last yes or no the other way
      skip   to drop the dilemma that we're on
      help   to see this list
      quit   to go
    Between dilemmas, with a case's number from the book:
      rethink 12   to put its answers or its advice right
      forget 12    to take it out of the book
      reword 12    to mend the words of one of its questions

    What is troubling you? Tell me in one line.
    > My goat is lost
    Is there bad feeling between you and someone else? (yes/no)
    > no
    Is there a long or heavy task ahead of you? (yes/no)
    > no
    Are you thinking of risking something that you can't get back? (yes/no)
    > no
    Then hear what the elders say:

        "One head does not hold a council."
        You see only one side from where you stand. Talk it over with someone you
        trust.

    Does that fit? (yes/no)
    > no
    Then teach me. What saying would be better?
    > The one who asks does not lose the way.
    And what does it mean, in a few words?
    > Someone has seen it. Go and ask.
    When I gave my advice, this is the case that I had in mind:
        Ama can't decide which of two good schools to go to.
    How is yours different?
    Give me a question that is yes for one and no for the other.
    > Is something lost?
    First, your own case:
    Is something lost? (yes/no)
    > yes
    Now, the case that I had in mind:
        Ama can't decide which of two good schools to go to.
    Is something lost? (yes/no)
    > no
    Here is what I have heard:

        "The one who asks does not lose the way."
        Someone has seen it. Go and ask.

        Is something lost?
        Yes for your case, and no for the one that I had in mind.

    Shall I put it in the pot? (yes/no)
    > yes
    Medaase, I thank you. Into the pot it goes.
    I have kept your case, and the book now has 11 sayings.

    What is troubling you? Tell me in one line.
    > quit
    Nante yie. Walk well.

A dilemma whose advice you have approved or taught is called a case. If the old saying has other
cases, he asks your question about each of them too. If you say no to what he reads back, the lesson
begins again from the saying, with your answers kept.

He knows a dilemma or a question again despite capitals, extra spaces or another style of quote.
These pages call that "the same words". He asks each yes-or-no question on one line, however long,
so you can paste it back as a difference.

## Putting things right

At any prompt, `book` shows the book's pages, `skip` drops what you're on, `help` lists the
commands, and `quit` ends the visit.

`oops` works while your last reply is a yes or a no about a case, your own or an approved one, and
he goes on as if you had typed the other. A second `oops` turns it back. It can't take back an
approval or a lesson. `rethink` and `forget` do that.

Every case has a number, which the pages show. These three commands work between dilemmas:
- `rethink 11` shows case 11 and lists its answers. Give the number of each one that's wrong, and
  then say `none`. He asks what's missing and offers advice, which you approve or turn down as
  usual. If no other case has that saying, yours simply takes its place, and may be the same saying
  with a better meaning. Nothing about the case changes until your last yes.
- `forget 11` asks first, and then takes the case out of the book. Other cases keep their answers to
  its questions. He names each such question that the pages don't show, so that you can reword it.
- `reword 11` lists case 11's answers. Give the number of a question, and then how it should read.
  On your yes, the new wording takes the old one's place throughout the book, and every answer to it
  stays.

A saying goes when its only case leaves it. But the first saying, or one that has exceptions, can't
lose its only case, so approve another case for it first.

## What's proved

`stet prove` shows that the rules in this section hold for every book and every conversation.

### The three promises

1. **Teaching a new exception never changes the advice for a case that you have approved.** Until
   you rethink or forget that very case, it stays in the book with its proverb, and any dilemma that
   has all of its answers gets the same advice.
2. **Anansi accepts a difference only if it really separates the two cases.** He finds it good
   exactly when your case answers it one way, and every other case approved for the old saying
   answers it the other way. The case that he had in mind is always one of those. Only a good
   difference can be learned, and a refusal itself changes nothing in the book.
3. **He never asks the same question twice about one dilemma.** Whether it's your new dilemma or an
   approved one, he doesn't ask a question if it has an answer to one in the same words. The one
   exception is a question that an earlier version kept in two styles.

### Advice and lessons

- Each yes or no is recorded as he understood it. No answer is ever turned but the last, or the one
  whose number you have just given from a rethink's list.
- He offers the proverb that your answers lead to, and approves it only on your yes. A lesson is
  about that same case and saying, keeps those answers, and has the proverb that he heard.
- A lesson is learned only on your yes to its read-back, and is the one that he read back.
- A lesson about a new dilemma adds one exception under the old saying, with the lesson's question,
  answer and proverb, and one case that's approved with that proverb.
- When a lesson adds or turns another case's answer, it changes that answer, and nothing else. One
  that the case's advice rests on is never turned there.
- However a new dilemma goes, and wherever you leave it, every approved case keeps its proverb and
  the answers that it had before that dilemma.
- What he takes from you as a difference or a new wording is never the same words as one of his own
  four yes-or-no prompts, such as "Does that fit?".

### Rethinking, forgetting and rewording

- However a rethink goes, every other case keeps its number, its proverb and the answers that it
  had. The case itself gets its new answers and proverb only on your yes to the advice or the
  read-back. It's as it was in every save before that, and if you leave.
- A case is forgotten only on your yes, and every other case keeps its number, its answers and its
  proverb. He then prints each of its questions that another case still has and no exception uses.
- The book loses a saying exactly when that saying's only case leaves it, and never the first saying
  or one with exceptions. A saying that takes another's place changes no exception.
- A question is reworded only on your yes. It's the one whose number you gave, and it gets the last
  wording that he heard. Nothing is saved before that, and what's saved has the whole change.
- Rewording changes the question's words in every exception and every case, and nothing else. Each
  case keeps its advice, and its answers in the order that they were kept.
- A new wording clashes exactly when another question has the same words, and one that clashes is
  never put in the book. But a wording that differs from the old only slightly, as in its capitals,
  never counts as a clash.

### The book and its file

- No two cases have the same number, and a new case always gets one that's higher than any before.
- No dilemma or question is ever added if the book has it in the same words. If an earlier version
  kept a dilemma in two styles, such as `isn't` and `isn´t`, looking up either one just as it was
  kept finds its own case, invisible marks included.
- A book is checked each time that it's read, and every book that Anansi can make passes. It passes
  exactly when its sayings form a tree, each case gets its advice, each saying has its case in mind,
  the numbers rise and are below the next to be given, and no dilemma or question is there twice,
  other than in those two styles.
- He saves the book before he goes on from each change: a case that's approved, rethought or
  forgotten, a lesson, a rewording, or another case's answer that's added or turned in a lesson.
- Nothing is saved unless the book was read first, or its file was missing. A visit takes the
  folder's lock before it reads, and `--book` writes nothing.
- Each save first checks that the file is as this visit last read or saved it, or is missing.

## What's only tested

`stet test --scripts` runs the tests. The proofs above rely on three things that are only tested:
- Anansi understands a line rightly, such as a yes, or which case or question a number picks, and he
  prints what he means to.
- He takes the right texts for the same words, ignoring just what NOTES.md lists.
- When he saves, the file gets his whole book, and reads back the same. That's tried with odd text,
  with two visits at once, on a full disk, and through a kill, a power cut or a failing disk during
  an approval, a lesson, a rethink, a `forget` or a rewording.

These are only tested too:
- He prints the right proverb, case, read-back, number to rethink and pages, and a case's list in
  the right order, even after a rewording. Each yes-or-no question is on one line.
- New text loses its invisible marks.
- He goes on asking until a good difference is read back, and remembers your answers if you turn
  that down. Your own case's answer to a difference stays as you left it until the read-back.
- `oops` works when it should, nothing else turns the last answer, and all then goes as if you had
  typed the other one. A visit full of slips is compared with one that has none.
- A rethink starts from the answers as you turned them, and refuses no turn that it should allow.
  Its lesson's exception has the question that was read back, and the next case in mind is the one
  that he named.
- A `forget` that he should allow gets as far as asking. Afterward he names only the hidden
  questions, in the right order, and each with the right case's number.
- He reads back every new wording that doesn't clash.
- He says "kept", "reworded" or "Then the answer is" only after any save, and he stops and tells you
  when another program has changed the file.
- Books from earlier versions open, and their cases are numbered in order and keep their advice. An
  old dilemma's line is taken as a dilemma, unless it's now a command. Words that such a book has in
  two styles find the nearer one when they're typed in a third.

Generated families also talk with the real program, and compare it with a plain model of the book.
They teach, slip, retell, rethink, forget and reword, and they leave midway by `skip`, `quit`, the
end of the input, a kill or a power cut.

That the first ten proverbs can be taught is checked each time that the first book is made.

## Limits

- Anansi compares words and not meanings. A question in other words is another question, and he
  can't tell whether a rewording still means the same.
- Other spellings are other words to him. That includes Turkish ı for I, so "IŞIK" and "Işık"
  differ.
- Single and double quotes are one mark to him, so he can't tell `Is 5' enough` from
  `Is 5" enough`. Write out "feet" or "inches".
- Two questions are never merged, so a misspelled one can't be reworded as another that the book
  already has.
- A saying that two cases have can't be mended in its place.
- A dilemma that you leave unapproved or forget counts as new if you tell it again, and what you
  said in a rethink that you left may be asked again.
- A rethink can leave a question out of the pages, and doesn't name it.
- A one-word meaning such as "Quit." is the command, and "forget case 3" is a dilemma.
- He takes each line as a reply, so text that's copied from wrapped rows has to be joined into one
  line first.
- `--book` with a mistyped folder prints the first ten proverbs, with no warning.
- A visit refuses a folder that's given as `family/.`. A book.json that links out of its folder is
  refused too, even by `--book`.
- Only one visit can use a book at a time, though `--book` can always read it. If another program
  changes book.json in the very instant of a save, that change can be lost.
- Once this version has saved a book, the versions from before cases had numbers refuse it, and
  leave it alone.
- A mark of direction that an earlier version kept is printed as U+FFFD, the replacement character,
  so that text is other words if it's pasted from the screen. Rewording a question drops its mark.
- The proofs say nothing of a call that panics, as when memory runs out.

## Where things are

SPEC.md is the owner's brief, and NOTES.md has the finer rules.

| Place | What it holds |
|-|-|
| src/main.stet, src/shelf.stet | The command line, and reading and saving book.json |
| src/visit.stet, src/visit/ | The visit's loop and its rules, and a file for each conversation |
| src/listener.stet, src/pages.stet | Reading lines and commands, and laying out text |
| src/book.stet, src/book/ | The book, its rules, its lookups and each way to change it |
| src/wording.stet, src/wording/ | Tidying a typed line, and what counts as the same words |
| src/tales.stet | The first ten proverbs |
| src/tests/ | Tests of the whole program, with a file for each subject |
| src/family.tests, src/memory.tests | The generated families, and the plain model of the book |
| test/ | Scripts that run the built program, one of them on a very large book |
