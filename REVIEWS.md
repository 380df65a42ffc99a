# Reviews

## 2027-01-09, at a811576

### What was tried
All against the built server.
- 3,634 traces and examinations of random books, with odd spacing, accents, quotes, repeated text and
  several editions. All agreed with a separate model of the rules.
- Each role and a stranger on a prize's routes, ranges, paging, odd names, bad JSON and `PRIZE_KEY`.
- Repeated and simultaneous corrections, and six kills during corrections and loans. Nothing that was
  acknowledged was lost, and no copy changed. Copies saved by 5e2d2d3 were served unchanged.
- The largest books with 128 copies, texts built to slow a search, and hanging up on a trace.
- Not tried: a full disk, or the server running out of memory.

### Bug: with two editions, a pasted leak is traced to an innocent judge
**Input.** Pia uploads README's "Tide" with straight apostrophes, and ann and bo borrow it. She
withdraws it, and uploads it with curly ones, as README has it. Cy borrows that. For each day, take
cy's `we didn’t like the grey sea on day 29` (or `gray`, as cy has it), straighten the apostrophe as
many websites do, and trace it.

**Right answer.** Never `identified` as ann's or bo's. NOTES.md's rule 5 says that nobody is blamed in
another's place, and README.md says that it's "other edits" than pasting that can still mislead a trace.
The ticket of 7cb3913 called both a second upload and pasting faults for naming an innocent judge.

**What it did.** Of the 32, 18 were `identified` as ann's or bo's, and none listed cy. The reply gives
no warning. I also lent both editions of a 40,000-word book, with a spot every 50 words, to the same
seven judges. Of 200 pasted leaks of 200 words, 68 were `identified` as an innocent judge's, and 3 of
200 still were at 600 words. With one edition none was. An examination never made the wrong judge
`likely`, but its `trace` names them.

Each answer does follow that ticket's "matching stays exact", so the owner may have to change that rule.

### For the owner to decide
These follow the written rules, or are gaps that README.md or NOTES.md names, but could hurt someone.
Rates are for seven judges and a spot every 50 words.
1. **A borrowed book can't be corrected.** It gets 409 `already_borrowed`, where the ticket gives 204.
   So a typo that a judge finds needs a second upload. This is NOTES.md's open question.
2. **A book whose accents are uploaded decomposed (NFD) loses many of its clues.** Of a whole copy's
   400, I got 83 in Korean, 203 in Vietnamese and 340 in French, and all 400 once the book was composed.
   Only 2 of 200 unedited Korean leaks of 12 spots were `likely`, where README.md says that 12 are nearly
   always enough. The marks are as their ticket defines them, and the publisher isn't warned.
3. **An examination can be `likely` on words that every copy has.** Upload "Tide", and again with its
   first 16 spots turned into fixed text. If only ann borrows, and only the second, that fixed text is
   `likely` hers with 16 clues. Its trace is `inconclusive`, with `spots` 0.
4. **Variants that editors swap are accepted,** such as `—` and `--`, `…` and `...`, or `grey` and
   `gray`. With a quarter of the spots like that, and the swap made, 15 to 22 of 200 leaks of 100 words
   were `identified` as an innocent judge's. None was at 600 words.
5. **A leak from another prize's copy of the book** was `identified` as a judge of this one in 84 of 200
   tries at 200 words, and `likely` in 2 of 200 at 600. **Two judges who mix their copies** had a third
   `identified` in 24 of 200 at 200 words, and `likely` in 1 of 200 at 400.
6. **Older data keeps its faults.** In a book that 5e2d2d3 saved with `didn’t` or `didn't` at every
   fourth spot, 70 of 420 pasted leaks were `identified` as an innocent judge's. Correcting a typo in
   such a book gets `unclear_spot`. A former publisher who was already a judge borrowed her own book.
7. **Two adjacent spots can read alike once pasted.** `e` or `é`, followed at once by U+0301 and ` x`
   or just ` x`, is accepted. With four such pairs and 128 judges, 87 whole copies were `identified` as
   another's after composing. A real book is unlikely to have this.
8. **A huge prize can't be traced.** With 341 books of 50,000 spots, and 128 copies of each, a trace gets
   507 `over_memory`, though 321 worked. No stated limit rules that out. An examination still works,
   and includes the trace.
