# Notes

## Open questions
None.

## Rules that must always hold
1. An approval stands until we rethink or forget that very case. Outside its rethink, neither a
   lesson nor `oops` changes its advice.
2. He accepts a difference only if it really separates our case from the one that he had in mind,
   and he always accepts one that separates it from every other case approved for that saying.
3. He never asks about a case a question that it has an answer to. One that was still waiting when
   we said `oops` may be put again.
4. Once he has learned a saying for a case, that's the saying that the case gets, until we rethink
   it.
5. What he says he has kept is still there next time, and a book that he hasn't read, or can't, is
   never written over.
6. No dilemma is added to a book that has it already, in any style of quote, so none gains a second
   saying.
7. A question keeps the first wording that the book kept an answer to, until we reword it. It gains
   no second wording, in any style of quote, for as long as any case has an answer to it.
8. `oops` changes no answer but our last.
9. Only our yes to a lesson that he has read back puts it in the book.
10. Every book that an earlier version saved still opens, and each of its cases keeps its advice,
    even if two of them are now the same words. Each dilemma, told just as it was kept, gets its own
    case's advice, unless those words are now a command.
11. Rethinking or forgetting a case leaves every other case with its advice, its number and the
    answers that it had.
12. A case changes all at once, on our last yes, or not at all, however the visit ends. A forgotten
    case is gone from the saved book.
13. A case keeps its number, and no number is used again.
14. A question is reworded everywhere at once, on our yes, or not at all, however the visit ends.
    The saved book then has its new wording only. Each case keeps its advice, and each of its
    answers at the same place in its list.
15. When we forget a case, each of its questions is gone from the saved book, shown in the pages, or
    named to us.

## Other rules
- The tales that come with the first ten proverbs count as approved cases, and so does the case that
  a lesson was learned from.
- Cases are numbered from 1, in the order that they were kept, in an earlier version's book too. The
  book's pages list a saying's cases by number.
- A difference that another approved case shares is refused. Anansi names that case, and asks for a
  narrower difference. He says which number to rethink, unless it's the case in mind.
- In a lesson, the case in mind comes before the saying's other cases, whatever their numbers.
- A dilemma that's left before any advice is approved is forgotten, and is asked afresh if it's told
  again.
- A saying's exceptions are tried from the oldest to the newest, and the first that fits wins.
- The difference may be a yes or a no for your case.
- Anansi compares words and not meanings. He ignores case, how many spaces are between words,
  spaces before a comma or another stop, invisible marks, and any script's quotes and stops at
  either end. A question in other words is another question.
- Single and double quotes of any style are one mark, and spaces beside one don't count. That takes
  in apostrophes, and the marks that people type for a quote, such as ´, ′, ″ and ❝.
- A "(yes/no)" at the end of a difference is no part of the question, and a difference with nothing
  else in it is turned away. In a dilemma or a saying, it counts as words. A question that an
  earlier version kept with one is known without it, but is still asked in its saved wording.
- A difference is also turned away if it's the same words as "Does that fit?", "Shall I put it in
  the pot?", "Shall I forget it?" or "Shall I reword it?", even if the book has that question. A
  book that has one still asks it, until we reword it.
- Invisible marks that come with pasted text, such as a zero-width space, are dropped from a line.
  Joiners and the marks of an emoji are kept, but a line with nothing else in it counts as blank.
- A dilemma is first looked for with its marks, in any capitals. So one that an earlier version kept
  is found even if it would now count as blank, or as a bare yes or no, as «no» would.
- A mark of direction that an earlier version kept is printed as U+FFFD, the replacement character.
  So that text is other words if it's pasted from the screen. Rewording a question drops its mark.
- An approved dilemma that's told again in the same words gets its advice with no questions, and
  he says which number to rethink.
- After a no to a lesson that's read back, it begins again from the saying, and every answer is
  remembered. Leaving there drops the lesson.
- `oops` turns the last reply, if that answered a question about a case, and Anansi goes on as if
  the other answer had been typed. A second `oops` turns it back. `book`, `help`, and lines that he
  turns away or ignores aren't replies. There's nothing to turn at the start of a visit, or after
  `skip`, words of your own, a reply to "Which answer is wrong?", or an answer to "Does that fit?",
  "Shall I put it in the pot?" or "Shall I forget it?", or anywhere in a rewording.
- "Oops" by itself is always the command, and so is "rethink", "forget" or "reword", by itself or
  with just digits after it. If an earlier version kept a dilemma in just those words, it keeps its
  advice and can be reached by its number, but it can't be told again.
- An answer about an approved case is kept even if the lesson is refused or dropped. Once it's too
  late for `oops`, a mistaken one is put right by rethinking that case.
- A question that's left with no answer may be put again, in a later lesson.
- The better saying can't be the one that he just offered, unless it's to take that one's place.
- `rethink N`, `forget N` and `reword N` work only between dilemmas, and with the number of a case
  that's in the book. `skip` during any of them leaves the case, or the question, as it was.
- A rethink or a rewording lists the answers that the case's advice rests on, in the order that he
  asks them, and then the rest, oldest first. Turning an answer doesn't make it newer, or reorder
  the list.
- After `none`, a rethink goes on as a new dilemma with those answers would. If you turn down a
  saying that no other case has, yours takes its place with no difference, and keeps its exceptions.
- If you leave a rethink before your last yes, what you said about that case is dropped, and may be
  asked again.
- When the case in mind leaves its saying, the lowest-numbered one left takes its place, and he
  already names that one in a lesson about the case that's leaving. A case that stays with its
  saying, or joins one, doesn't change which is in mind.
- When a saying's only case leaves, the saying goes too, with the exception that led to it. The
  first saying, or one that has exceptions, can't lose its only case: he refuses to forget that
  case, or to turn an answer that its advice rests on.
- A saying that stands in two places in the book counts as two sayings.
- A forgotten dilemma is asked afresh if it's told again, and gets a new number. Other cases keep
  their answers to the questions that it brought.
- Once a case is forgotten, he names its hidden questions, oldest answer first, each with the
  lowest-numbered case that has answered it. If an earlier version kept a question in two styles,
  one is named even if the pages show the other. A rethink names none.
- A new wording is tidied or turned away as a difference is. It may differ from the old by just a
  capital, or not at all. After a no to the read-back, he asks again how it should read.
- A new wording is also turned away if it's the same words as another question that any case has
  answered, even one that no exception uses. He shows that question, and asks again. Two questions
  are never merged.
- An old wording isn't remembered. Offered as a difference, it's a new question, unless it's the
  same words as the new wording.
- If an earlier version kept a question in two styles, each is reworded by itself. Its capitals can
  be mended, though it stays the same words as the other.
- `y`, `n`, and the Twi `aane` and `daabi` are answers too. A bare yes or no, a command, or a line
  with control characters is never kept as a dilemma, a saying, an explanation or a question.
- The end of the input is the same as `quit`.
- The book is book.json in its folder. It's saved at each approval, each lesson, each case that's
  forgotten, each question that's reworded, and each answer about an approved case that's given or
  turned in a lesson. A folder with no book has the first ten proverbs, even for `--book`. Once this
  version has saved a book, versions from before cases had numbers refuse it, and leave it alone.
- A book that has a dilemma twice, or a question in two wordings, counts as damaged. Anansi names
  the words, and doesn't choose between them. But earlier versions kept both if they differed in
  invisible marks, in the style of a quote, in rarer stops, in spaces before a stop or beside a
  quote, or in a question's "(yes/no)". Such a book is still read, and they aren't merged: each of
  the two dilemmas keeps its advice, and both of the questions may be asked. Words that are typed in
  a third style find the nearer of the two, or else the older. If one of the two dilemmas is
  forgotten, its words find the other.
- Only one visit can use a book at a time, though `--book` can always read it.
- If another program changes book.json during a visit, as when a backup is restored, Anansi stops at
  his next save, leaves the file alone, and says that your last answer isn't kept. If the file is
  only removed, he saves his whole book again.
- The program exits with 1 if the book is in use, damaged, changed during the visit, or can't be
  read or saved, and with 2 for a wrong command line.
