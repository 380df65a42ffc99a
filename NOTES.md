# Notes

## Open questions about the spec
None.

## Rules that must always hold
1. A judge gets the same bytes on every download, and copies differ only at the spots that the
   publisher approved.
2. No two judges share a combination, and no two copies read the same. Any two differ widely, which
   is at two or more spots in each group of eight.
3. Nobody is blamed in another's place, in the prize that an excerpt came from. A trace, including an
   examination's, lists every copy that fits, and if several do, both are `inconclusive`. An unedited
   passage has its copy in `fits`, and no other is `identified` or `likely`. A passage of whole words,
   changed only in ways that loose reading ignores, has its copy in `fits` or `near`, and no other is
   `identified`.
4. A copy is only `likely` if no other in the prize is within two clues of it, and if it would be with
   its book alone in the prize. A book that nobody has borrowed changes no trace or examination.
5. A report names the judge who borrowed the copy, even after they've left or the book has been
   withdrawn, and what it says of a passage is true of that copy.
6. Only a prize's publishers upload to it, only its judges read its books, each in their own copy, and
   only its secretary traces or examines. Nobody becomes a judge of a prize to which they've uploaded a
   book, even a withdrawn one.
7. A book only changes when the member who uploaded it withdraws or corrects it. A correction changes
   only the words that it names, and never a variant or another book. A refused one changes nothing.
8. No reply shows a judge a variant that isn't in their copy, or shows a publisher a rival's variants.
   None shows either of them another member's combination. A trace or an examination shows nothing of
   another prize, and an examination shows none of a book's text beyond what's in the excerpt.
9. While `PRIZE_KEY` is set, no prize is started without it. It's never saved, logged or sent back.
10. No number of uploads stops a secretary from signing in and tracing.

## Other rules
- Anyone may sign up. A secretary appoints members by name, without asking them.
- A repeated request to start a prize needs the current `key` too.
- A judge has to accept the notice about tracing for each copy.
- A member has one role in a prize, and its secretary can't be replaced or dismissed.
- An account can't be renamed or deleted, so a name in a report always means the same person.
- Someone with no seat in a prize gets 404 for it, and someone with the wrong role gets 403.
  A body that isn't valid is refused before that, and before a prize's `key` is checked.
- Whoever uploaded a book may still withdraw it, with any seat or none, but that opens nothing else
  to them. Dismissing them withdraws nothing.
- A publisher who has uploaded gets `was_publisher` when appointed as a judge, even while seated.
- A former publisher may be a publisher again, or judge another prize. One whose judge's seat is
  already saved keeps it.
- A judge who borrows again, even after being dismissed and reappointed, gets the same copy.
- A download gets 409 before the judge has borrowed the book, and 410 once it's withdrawn.
- A withdrawal is final. The text is kept for tracing, and still counts toward the quota.
- The room for books is the whole server's, so one prize can use it up. The 507 for it comes after
  every other refusal but the publisher's quota.
- Once the disk is full, or accounts and seats have filled the rest of memory, uploads, corrections
  and new loans get 507. Withdrawals and dismissals still work, while the store's reserve lasts.
- Whether a spot is unclear depends only on its variants and the fixed text on each side, and the
  first such spot is named. A saved book is only checked again when it's corrected, and then in full.
- `already_borrowed` is a correction's last refusal before a 507, and only for one that would change
  the text. A loan counts even if it was never downloaded, or its judge has left.
- Corrections that arrive together take effect one after another, each on the text that the last left.
- A request for several ranges at once gets the whole copy.
- Neither a trace nor an examination is saved. A trace answers wherever an examination does.
- An excerpt of only spaces and zero-width characters is blank. One of only soft hyphens has no clues.
- A `near` copy doesn't change an examination's verdict, which only goes by the trace's `fits`.
