# Refilling the Wisdom Pot

Anansi offers a proverb for your predicament. Tell him what's troubling you, answer a few yes-or-no
questions, and he gives you a saying and what it means. If it doesn't fit, teach him a better one,
and the one difference that calls for it. He starts with ten Akan proverbs, and over time your
family makes its own book, with exceptions nested inside exceptions.

## Running it

    stet build                # writes tmp/main
    tmp/main                  # talk with Anansi, and keep the book in wisdom-pot/
    tmp/main mensah-family    # keep it in another folder
    tmp/main --book           # print the book, and stop

At any prompt, `book` shows the book, `oops` turns your last answer the other way, `skip` drops the
dilemma, `help` lists these, and `quit` ends the visit. Here is a lesson, after three answers of no
about "My goat is lost". The lines that you'd type are marked with `>`.

        "One head does not hold a council."
        You see only one side from where you stand. Talk it over with someone you
        trust.

    Does that fit? (yes/no)
    > no
    Then teach me. What saying would be better?
    > The one who asks does not lose the way.
    And what does it mean, in a few words?
    > Someone has seen it. Go and ask.
    When I gave my advice, this is the case that I had in mind:
        Ama can't decide which of two good schools to go to.
    How is yours different?
    Give me a question that is yes for one and no for the other.
    > Is something lost?
    First, your own case:
    Is something lost? (yes/no)
    > yes
    Now, the case that I had in mind:
        Ama can't decide which of two good schools to go to.
    Is something lost? (yes/no)
    > no
    Here is what I have heard:

        "The one who asks does not lose the way."
        Someone has seen it. Go and ask.

        Is something lost?
        Yes for your case, and no for the one that I had in mind.

    Shall I put it in the pot? (yes/no)
    > yes
    Medaase, I thank you. Into the pot it goes.

If you've approved the old saying for other cases, he asks your question about each of them too. If
you say no to what he reads back, the lesson begins again from the saying, with your answers kept.
He keeps his own prompts, such as "Does that fit?", for himself, so put such a question another way.

`oops` works while your last reply is a yes or a no about a case, your own or an approved one, and
he goes on as if you had typed the other. A second `oops` turns it back. It can't take back an
approval or a lesson. `rethink` and `forget` do that.

Every case has a number, which the book's pages show. Between dilemmas:
- `rethink 11` shows case 11 and lists its answers. Give the number of each one that's wrong, and
  then say `none`. He asks what's missing and offers advice, which you approve or turn down as
  usual. If no other case has that saying, yours simply takes its place, and may be the same saying
  with a better meaning. Nothing about the case changes until your last yes.
- `forget 11` asks first, and then takes the case out of the book. Other cases keep their answers to
  its questions. He names each such question that the pages don't show, so that you can reword it.
- `reword 11` lists case 11's answers. Give the number of a question, and then how it should read.
  On your yes, the new wording takes the old one's place throughout the book, and every answer to it
  stays. Anansi can't tell whether the meaning is the same, so that's up to you. He turns away a
  wording that another of his questions has.

A saying goes when its only case leaves it. But the first saying, or one that has exceptions, can't
lose its only case, so approve another case for it first.

A book from before cases had numbers is numbered as it's read. Once this version has saved it, the
versions from that time can't read it.

Anansi knows a dilemma or a question again despite capitals, extra spaces, a space before a comma,
or another style of quote, and he leaves a pasted "(yes/no)" out of a question. Other spellings are
other words to him. That includes Turkish ı for I, so "IŞIK" and "Işık" differ.

Single and double quotes are one mark to him, and spaces beside one don't count. So he can't tell
`Is 5' enough` from `Is 5" enough`. Write out "feet" or "inches".

He asks each yes-or-no question on one line, however long, so you can paste it. All else is wrapped,
as in a read-back, a list of answers or the book's pages. He takes each line that you give as a
reply, so text that's copied from wrapped rows has to be joined into one line first.

## What's proved

The rules below rely on three things that are only tested:
- That Anansi understands a line rightly, such as a yes, or which case or question a number picks,
  and that he prints what he means to.
- That he takes the right texts for "the same words", ignoring just what NOTES.md says, such as
  capitals, spacing, quotes, stops and a "(yes/no)".
- That when he saves, the file gets his whole book, and reads back the same.

Of every book, new or read from a file (src/book.stet, src/revising.stet and src/rewording.stet):
- Unless it's rethought or forgotten, no approved case is lost or gets another proverb. Any dilemma
  that has all of that case's answers gets the same advice.
- Forgetting a case removes it, and rethinking one gives it the new answers and proverb. Either way,
  every other case keeps its number, its answers and its proverb. The book loses a saying exactly
  when that saying's only case leaves it, and never the first saying or one with exceptions.
- A saying that takes another's place changes no exception.
- Rewording a question changes its words in every exception and every case, and nothing else. Each
  case keeps its advice, and its answers in the order that they were kept. No exception or answer is
  left with the old wording.
- A new wording clashes exactly when another question has the same words, and one that clashes is
  never put in the book. But a slight mend of the old wording, such as a change of capitals, never
  counts as a clash.
- No two cases have the same number, and a new case always gets one that's higher than any before.
- A difference is found good exactly when your case answers it one way, and every other case
  approved for the old saying answers it the other way. The case that Anansi had in mind is always
  one of those. Only a good one can be learned, and a refusal itself changes nothing in the book.
- A lesson about a new dilemma adds one exception under the old saying, with the lesson's question,
  answer and proverb, and one case that's approved with that proverb. The old sayings and cases stay
  as they were.
- When a lesson adds or turns another case's answer, it changes that answer, and nothing else. One
  that the case's advice rests on is never turned there.
- No dilemma or question is ever added if the book has it in the same words. An earlier version may
  have kept one in two styles, such as `isn't` and `isn´t`. They aren't merged, and each of the two
  dilemmas finds its own case when it's told just as it was kept, invisible marks included. That he
  takes such a line as a dilemma, unless it's now a command, is only tested.
- A book is checked each time that it's read, and every book that Anansi can make passes. It passes
  exactly when its sayings form a tree, each case gets its advice, each saying has its case in mind,
  the numbers rise and are below the next to be given, and no dilemma or question is there twice,
  other than in those two styles.

Of the conversation (src/visit.stet and src/second_thoughts.stet):
- However a new dilemma goes, and wherever you leave it, every approved case keeps its proverb and
  the answers that it had before that dilemma.
- However a rethink goes, every other case keeps its number, its proverb and the answers that it
  had. The case itself changes only on your yes to the advice or the read-back. It's as it was in
  every save before that, and if you leave.
- A case is forgotten only on your yes, and then just that case goes. He prints each of its
  questions that another case still has and no exception uses. That he names no others, their order,
  and the case's number that he prints with each are only tested.
- A question is reworded only on your yes. It's the one whose number you gave, and it gets the last
  wording that he heard. Nothing is saved before that, and what's saved has the whole change.
- Anansi never asks a question if the dilemma has an answer to one in the same words, whether it's
  your new dilemma or an approved one, unless an earlier version kept that question in two styles.
  A dilemma that you leave unapproved or forget counts as new if you tell it again, and what you
  said in a rethink that you left may be asked again.
- What he takes from you as a difference or a new wording is never the same words as one of his own
  four yes-or-no prompts. A book that an earlier version saved may still have one as a question.
- Each yes or no is recorded as he understood it. No answer is ever turned but the last, or the one
  whose number you have just given from a rethink's list. That your own case's answer to a
  difference then stays as you left it, until the read-back, is only tested.
- He offers the proverb that your answers lead to, and approves it only on your yes. A lesson is
  about that same case and saying, keeps those answers, and has the proverb that he heard.
- A lesson is learned only on your yes to its read-back, and is the one that he read back.
- He saves the book before he goes on from each change: a case that's approved, rethought or
  forgotten, a lesson, a rewording, or another case's answer that's added or turned in a lesson.

Of the files (src/main.stet and src/shelf.stet):
- Nothing is saved unless the book was read first, or its file was missing. A visit takes the
  folder's lock before it reads, and `--book` writes nothing.
- Each save first checks that the file is as this visit last read or saved it, or is missing. A
  change that another program makes in the instant after that check can still be lost.

The proofs say nothing of a call that panics, as when memory runs out.

## What's only tested, or checked at run time

- Reading your lines, and what's printed: the proverb, the case that he names, the advice for a
  retold dilemma, the read-back, the number to rethink, the order of a rethink's list, and the
  book's pages. That each yes-or-no question is on one line.
- That new text loses its invisible marks, and that words which a book has in two styles find the
  nearer one when they're typed in a third.
- That a rethink starts from the answers as you turned them, and refuses no turn that it should
  allow. That its lesson's exception has the question that was read back, and that the next case in
  mind is the one that he named. That a `forget` he should allow gets as far as asking.
- That a case's list is in the same order after a rewording, and that he reads back every new
  wording that doesn't clash.
- That an earlier version's cases are numbered in order, and keep their advice.
- That he goes on asking until a good difference is read back, remembers your answers if you turn
  that down, and says "kept", "reworded" or "Then the answer is" only after any save.
- When `oops` works, that nothing else turns the last answer, and that all then goes as if you
  had typed the other one. src/oops.tests compares a visit full of slips with one that has none.
- Generated families talk with the real program, and compare it with a plain model of the book
  (src/family.tests). They answer and offer his own questions as well as theirs, retype and paste
  questions, retell approved dilemmas in other ways, slip and say `oops`, misspell sayings, rethink
  and forget cases, reword questions, and leave in the middle of a lesson or a rewording by `skip`,
  `quit`, the end of the input, a kill or a power cut. Three long-lived families do all of that
  between them.
- That what's saved reads back the same: with odd text, from the first version of the program, with
  two visits at once, on a full disk, and through a kill, a power cut or a failing disk during an
  approval, a lesson, a rethink, a `forget` or a rewording.
- That he stops and tells you when another program has changed the file.
- That the first ten proverbs can be taught is checked each time that the first book is made.
