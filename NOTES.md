# Notes

## Open questions
- **May a family change its mind about a case that it approved?** The spec says that teaching never
  changes that advice, and gives no other way to change it. So there is none.
- **What if a difference separates the two cases, but another approved case shares it?** Learning it
  would change that case's advice. Anansi refuses it, names the case, and asks for a narrower one.
- **When are two dilemmas the same one?** When they're described in the same words. A dilemma that's
  left before any advice is approved is forgotten, so that a wrong answer can be put right by
  starting again. Its questions are then asked afresh.

## Rules that must always hold
1. Teaching Anansi never changes the advice for a case that we approved.
2. He accepts a difference only if it really separates our case from the one that he had in mind,
   and he always accepts one that separates it from every case approved for that saying.
3. He never asks the same question twice about one dilemma.
4. Once he has learned a saying for a case, that's the saying that the case gets.
5. What he says he has kept is still there next time, and a book that he can't read is never
   written over.
