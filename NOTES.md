# Notes

## Open questions about the spec
None.

## Rules that must always hold
1. A judge gets the same bytes on every download, and copies differ only at the spots that the
   publisher approved.
2. No two judges share a combination, and no two copies read the same. Any two differ widely, which
   is at two or more spots in each group of eight.
3. Nobody is blamed in another's place, in the prize that an excerpt came from. A trace, including an
   examination's, lists every copy that fits, and if several do, both are `inconclusive`. An unedited
   passage has its copy in `fits`, and no other is `identified` or `likely`. A passage of whole words,
   changed only in ways that loose reading ignores, has its copy in `fits` or `near`, and no other is
   `identified`.
4. A copy is only `likely` if no other in the prize is within two clues of it, and if it would be with
   its book alone in the prize. A book that nobody has borrowed changes no trace or examination.
5. A report names the judge who borrowed the copy, even after they've left or the book has been
   withdrawn, and what it says of a passage is true of that copy.
6. Only a prize's publishers upload to it, only its judges read its books, each in their own copy, and
   only its secretary traces or examines. Nobody becomes a judge of a prize to which they've uploaded a
   book, even a withdrawn one.
7. A book only changes when the member who uploaded it withdraws or corrects it. A correction changes
   only the words that it names, and never a variant or another book. A refused one changes nothing.
8. No reply shows a judge a variant that isn't in their copy, or shows a publisher a rival's variants.
   None shows either of them another member's combination. A trace or an examination shows nothing of
   another prize, and an examination shows none of a book's text beyond what's in the excerpt.
9. While `PRIZE_KEY` is set, no prize is started without it. It's never saved, logged or sent back.
10. No number of uploads stops a secretary from signing in and tracing.

## Other rules
- Names that differ only in case are the same name. Logging out ends only that session.
- A repeated request to start a prize needs the current `key` too.
- A secretary appoints members without asking them, and can't be dismissed. A member has one role in a
  prize. A former publisher may be a publisher again, or judge another prize.
- A body that isn't valid is refused before the caller's seat, or a prize's `key`, is checked.
- A judge who borrows again, even after being dismissed and reappointed, gets the same copy. Asking
  without accepting tracing gets 400, and leaves any loan as it is.
- A download gets 409 before the judge has borrowed the book. Once the book is withdrawn, a download or
  a request to borrow it gets 410.
- A download's `ETag` only matches that judge's copy. A request for several ranges gets the whole copy.
- A withdrawal is final, and the book still counts toward its publisher's quota.
- The 507 for a lack of room comes after every other refusal but the publisher's quota.
- Once the disk is full, or accounts and seats have filled the rest of memory, uploads, corrections
  and new loans get 507. Withdrawals and dismissals still work, while the store's reserve lasts.
- Whether a spot is unclear depends only on its variants and the fixed text on each side, and the
  first such spot is named. A saved book is only checked again when it's corrected, and then in full.
- A loan stops corrections even if it was never downloaded, or its judge has left.
- Neither a trace nor an examination is saved. A trace answers wherever an examination does.
- An excerpt of only spaces and zero-width characters is blank, and gets 400. One of only soft hyphens
  is accepted, and has no clues.
