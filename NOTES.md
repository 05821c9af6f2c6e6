# Notes

## Open questions
- **May a family change its mind about a case that it approved?** The spec says that teaching never
  changes that advice, and gives no other way to change it. So there is none.
- **What if a difference separates the two cases, but another approved case shares it?** Learning it
  would change that case's advice. Anansi refuses it, names the case, and asks for a narrower one.
- **When are two dilemmas the same one?** When they're described in the same words. A dilemma that's
  left before any advice is approved is forgotten, so that a wrong answer can be put right by
  starting again. Its questions are then asked afresh, even in the same visit, which the spec's
  "never asks the same question twice" could be read to forbid.
- **May a slip in a lesson be put right?** Not now. A mistyped answer about an approved case is kept
  for good, so it can block a true difference, or let a false one in. A misspelled saying stays too.
  Anansi could read the lesson back before he keeps it, or take a command to correct one.
- **Should an old book's doubled dilemma or question be merged?** The two may disagree, and only the
  family knows which is right. So both stay, as the rule on damaged books below says.

## Rules that must always hold
1. Teaching Anansi never changes the advice for a case that we approved.
2. He accepts a difference only if it really separates our case from the one that he had in mind,
   and he always accepts one that separates it from every case approved for that saying.
3. He never asks the same question twice about one dilemma.
4. Once he has learned a saying for a case, that's the saying that the case gets.
5. What he says he has kept is still there next time, and a book that he hasn't read, or can't, is
   never written over.
6. No dilemma is added to a book that has it already, so none gains a second saying.
7. A question keeps the first wording that the book kept an answer to, and gains no other.

## Other rules
- The tales that come with the first ten proverbs count as approved cases, and so does the case that
  a lesson was learned from.
- A saying's exceptions are tried from the oldest to the newest, and the first that fits wins.
- The difference may be a yes or a no for your case.
- Anansi compares words and not meanings. He ignores case, how many spaces are between words,
  invisible marks, the style of an apostrophe or a quote, and any script's quotes and stops at
  either end. A question in other words is another question.
- Invisible marks that come with pasted text, such as a zero-width space, are dropped from a line.
  Joiners and the marks of an emoji are kept, but a line with nothing else in it counts as blank.
- An approved dilemma that's told again in the same words gets its advice with no questions.
- An answer about an approved case is kept for good, even if the lesson is refused or dropped. To
  get past a mistaken one, put the question in other words.
- A question that's left with no answer may be put again, in a later lesson.
- The better saying can't be the one that he just offered.
- `y`, `n`, and the Twi `aane` and `daabi` are answers too. A bare yes or no, a command, or a line
  with control characters is never taken as a dilemma, a saying, an explanation or a question.
- The end of the input is the same as `quit`.
- The book is book.json in its folder. It's saved at each approval, each lesson, and each answer
  about an approved case. A folder with no book has the first ten proverbs, even for `--book`.
- A book that has a dilemma twice, or a question in two wordings, counts as damaged. Anansi names
  the words, and doesn't choose between them. But earlier versions kept both if they differed in
  invisible marks or in rarer quotes and stops. Such a book is still read, each of the two dilemmas
  keeps its advice, and both of the questions may be asked.
- Only one visit can use a book at a time, though `--book` can always read it.
- If another program changes book.json during a visit, as when a backup is restored, Anansi stops at
  his next save, leaves the file alone, and says that your last answer isn't kept. If the file is
  only removed, he saves his whole book again.
- The program exits with 1 if the book is in use, damaged, changed during the visit, or can't be
  read or saved, and with 2 for a wrong command line.
