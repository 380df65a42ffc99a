# Reviews

## 2027-01-09, at a811576

### What was tried
All against the built server.
- 3,634 traces and examinations of random books, with odd spacing, accents, quotes, repeated text and
  several editions. All agreed with a separate model of the rules.
- Each role and a stranger on a prize's routes, ranges, paging, odd names, bad JSON and `PRIZE_KEY`.
- Repeated and simultaneous corrections, and six kills during corrections and loans. Nothing that was
  acknowledged was lost, and no copy changed. Copies saved by 5e2d2d3 were served unchanged.
- The largest books with 128 copies, texts built to slow a search, and hanging up on a trace.
- Not tried: a full disk, or the server running out of memory.

### Bug: with two editions, a pasted leak is traced to an innocent judge
**Input.** Pia uploads README's "Tide" with straight apostrophes, and ann and bo borrow it. She
withdraws it, and uploads it with curly ones, as README has it. Cy borrows that. For each day, take
cy's `we didn’t like the grey sea on day 29` (or `gray`, as cy has it), straighten the apostrophe as
many websites do, and trace it.

**Right answer.** Never `identified` as ann's or bo's. NOTES.md's rule 5 says that nobody is blamed in
another's place, and README.md says that it's "other edits" than pasting that can still mislead a trace.
The ticket of 7cb3913 called both a second upload and pasting faults for naming an innocent judge.

**What it did.** Of the 32, 18 were `identified` as ann's or bo's, and none listed cy. The reply gives
no warning. I also lent both editions of a 40,000-word book, with a spot every 50 words, to the same
seven judges. Of 200 pasted leaks of 200 words, 68 were `identified` as an innocent judge's, and 3 of
200 still were at 600 words. With one edition none was. An examination never made the wrong judge
`likely`, but its `trace` names them.

Each answer does follow that ticket's "matching stays exact", so the owner may have to change that rule.

### For the owner to decide
These follow the written rules, or are gaps that README.md or NOTES.md names, but could hurt someone.
Rates are for seven judges and a spot every 50 words.
1. **A borrowed book can't be corrected.** It gets 409 `already_borrowed`, where the ticket gives 204.
   So a typo that a judge finds needs a second upload. This is NOTES.md's open question.
2. **A book whose accents are uploaded decomposed (NFD) loses many of its clues.** Of a whole copy's
   400, I got 83 in Korean, 203 in Vietnamese and 340 in French, and all 400 once the book was composed.
   Only 2 of 200 unedited Korean leaks of 12 spots were `likely`, where README.md says that 12 are nearly
   always enough. The marks are as their ticket defines them, and the publisher isn't warned.
3. **An examination can be `likely` on words that every copy has.** Upload "Tide", and again with its
   first 16 spots turned into fixed text. If only ann borrows, and only the second, that fixed text is
   `likely` hers with 16 clues. Its trace is `inconclusive`, with `spots` 0.
4. **Variants that editors swap are accepted,** such as `—` and `--`, `…` and `...`, or `grey` and
   `gray`. With a quarter of the spots like that, and the swap made, 15 to 22 of 200 leaks of 100 words
   were `identified` as an innocent judge's. None was at 600 words.
5. **A leak from another prize's copy of the book** was `identified` as a judge of this one in 84 of 200
   tries at 200 words, and `likely` in 2 of 200 at 600. **Two judges who mix their copies** had a third
   `identified` in 24 of 200 at 200 words, and `likely` in 1 of 200 at 400.
6. **Older data keeps its faults.** In a book that 5e2d2d3 saved with `didn’t` or `didn't` at every
   fourth spot, 70 of 420 pasted leaks were `identified` as an innocent judge's. Correcting a typo in
   such a book gets `unclear_spot`. A former publisher who was already a judge borrowed her own book.
7. **Two adjacent spots can read alike once pasted.** `e` or `é`, followed at once by U+0301 and ` x`
   or just ` x`, is accepted. With four such pairs and 128 judges, 87 whole copies were `identified` as
   another's after composing. A real book is unlikely to have this.
8. **A huge prize can't be traced.** With 341 books of 50,000 spots, and 128 copies of each, a trace gets
   507 `over_memory`, though 321 worked. No stated limit rules that out. An examination still works,
   and includes the trace.

## 2027-01-09, a second review, at 6eef024

### What was tried
All against the built server, and mostly where the first review didn't look.
- Filling its memory, under `STET_MEMORY` of 512M to 2G, and then restarting it.
- Its data cut short, damaged, removed, replaced while in use, reached by a link and opened twice. Apart
  from gap 4 below, it kept everything, refused to start or refused to write.
- Idempotency keys across members and books, conditional downloads, a publisher's page cursors, and an
  upload that took 75 seconds to arrive.
- 200 of a stranger's largest uploads at once and 40 examinations at once, which held up nobody else.
  512 loans at once were all issued, and distinct.
- Prizes of 150 books in Japanese, Thai, Tamil and Burmese script, which took at most 3 seconds to trace
  and 13 to examine. Texts with 1.8 million accents in a row, or that triple in size when composed.
- README.md's numbers of spots that a leak needs, with 7 to 128 judges. They held for a single upload.
- Not tried: a disk that's really full. Under a limit on file size, traces and downloads still worked.
  Loans, a sign-in and a withdrawal got 507 until a restart, but the store's reserve can't help there.

### Bug 1: uploads that nobody borrowed make an innocent judge `likely`, on three spots
**Input.** Pia uploads README's "Tide", and ann and bo borrow it. Take three days in a row of ann's copy,
from `we didn’t` to `and `, in which she and bo differ at just one spot, and change that one variant.
Examine it. Pia then uploads "Tide" twice more with other line breaks, and withdraws both unborrowed.
One has CR LF for the space before each `day`, and the other for the space before each `like`. Examine
the same excerpt again.

**Right answer.** `inconclusive` both times, since the leak and the copies are the same. README.md says
that a leak needs at least 8 spots, or more with several editions, and only warns of "several" changed
variants. One changed variant is among the cases that examinations were added for.

**What it did.** First `inconclusive`, with 3 clues. Then `likely` bo's, with 9 clues to ann's 6, for all
7 such passages. `evidence` has each spot three times, as in `didn't like the grey sea on day 03, `, the
same without its last space, and the same without its first letter.

With seven judges and a spot every 50 words, I changed one variant in leaks of 200 words:

| The prize's uploads of the book, of which only the last was borrowed | An innocent judge was `likely` |
|-|-|
| One, or two | 0 of 1,000 |
| Three: wrapped with CR LF at 72 columns, at 65, and not wrapped | 6 of 1,000 |
| Three, whose variants take in the word before, the word after, or neither | 43 of 200 |

A rival publisher can also do it with one upload, once a leak is public. Quin's book had a spot for each
20 characters in a row of such a leak, with `#` as the other variant and no fixed text. Nobody borrowed
it, but the leak went from `inconclusive` to `likely` an innocent judge's, with 1,087 clues. Eight such
spots from the remark before a quoted leak turned a right `likely` into `inconclusive`. Withdrawing that
book didn't undo it, and the reply doesn't say which book a clue came from.

Each answer does follow the ticket of d5f1777, so the owner may have to change what counts as one clue.

### Bug 2: once books have filled its memory, a restart locks everyone out
**Input.** Run it with `STET_MEMORY=2G` and a `PRIZE_KEY`. One publisher uploads a book of 50,000 spots
and nearly 4 MiB until it's refused, which was after 164 of their 200. Seven judges have borrowed the
first. Stop the server with SIGTERM, start it with the same settings, and sign in as anyone.

**Right answer.** 200, as it was just before the restart. NOTES.md says that it's uploads, corrections
and new loans that stop when memory is full, that withdrawals and dismissals still work, and that copies
stay traceable. All of those need a sign-in.

**What it did.** Every `POST /login` got 507 `memory`, and still did two minutes later, while `/healthz`
gave 200. With a token from before, a trace of that prize got 503, though it had worked before the
restart. Its examination got 503 both before and after. Tokens from before still worked for downloads,
withdrawals and a small prize's trace. Withdrawing all 164 books and restarting again didn't bring
sign-in back, and only raising `STET_MEMORY` did.

At 1G it was the same after 78 books, and the upload that didn't fit got 500 `unsure`, where NOTES.md
says 507. Filling it with books of 2,000 spots ended in a 503, and locked nobody out.

### For the owner to decide
1. **A passage of the publisher's own text can be blamed on a judge.** With the first variant at every
   spot, as the published book may have, 78 of 200 passages of 200 words were `identified` as one of
   seven judges'. At 400 words 8 of 200 were `likely`, and at 600 words 4 were. README.md warns of this.
2. **Corrections have no quota, and take disk.** With seven books and 26 MB of data, 1,620 corrections
   of the largest, one at a time over 200 seconds, took the data folder to 7.7 GB. It was still 4.8 GB
   after an idle minute. So a publisher could fill a small disk, which stops everyone's loans.
3. **Corrections sent together time out on an ordinary book too.** Of 200 at once to a book of 2,000
   spots and 600 KB, 67 got 503 after 30 seconds. One at a time, all 200 took 3 seconds. On the largest
   book 189 got 503, and none of those had changed it. README.md only gives times for the largest.
4. **A journal that loses its end forgets loans, and only the log says so.** After a kill, I cut 100
   bytes from its last entries. The server started, and the last judge borrowed again and got different
   bytes. Of 95 four-spot passages of her first copy, 9 were `identified` as another judge's. Restoring an
   older backup would presumably do the same, and README.md says nothing of backups.
5. **A password can't be changed or reset, and a secretary can't be replaced.** So if theirs is lost, the
   prize's leaks can't be traced once their session ends. If it's stolen, the thief can appoint a second
   account as a judge, and can't be shut out: logging out ends only the caller's own session.
