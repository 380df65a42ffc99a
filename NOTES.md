# Notes

## Open questions about the spec
None.

## Rules that must always hold
1. A judge gets the same bytes on every download.
2. No two judges share a combination, and no two copies read the same. Any two differ widely, which
   is at two or more spots in each group of eight.
3. Copies differ only at the spots that the publisher approved.
4. An excerpt that fits several copies anywhere in a prize is reported as inconclusive, with all of
   them listed. A trace shows nothing of another prize.
5. A trace in the prize that an excerpt came from always lists its copy, so nobody is blamed in
   another's place.
6. A copy is still traced and examined after its judge has left or its book has been withdrawn.
7. Only a prize's judges read its books, each in their own copy, and only its secretary traces or
   examines.
8. A report names the judge who borrowed the copy, and what it says of a passage is true of that copy.
9. Only a prize's publishers upload to it. Only the member who uploaded a book withdraws or corrects
   it, and nothing else about it ever changes.
10. No reply shows a judge a variant that isn't in their copy, or shows a publisher a rival's
    variants. None shows either of them another member's combination.
11. Nobody becomes a judge of a prize to which they've uploaded a book, even a withdrawn one.
12. While `PRIZE_KEY` is set, no prize is started without it. It's never saved, logged or sent back.
13. No copy is `likely` while another in the prize is within two clues of it.
14. An unedited passage of a judge's copy never makes another copy `likely`. One that fits several
    copies is inconclusive, with all of them listed in the examination's `trace`.
15. An examination shows nothing of another prize, and none of a book's text beyond what's in the
    excerpt.
16. A correction changes only the words that it names, and never a variant or another book.
17. A refused correction changes nothing.
18. A passage of whole words from a judge's copy, changed only in ways that loose reading ignores,
    always has that copy listed in `fits` or `near`, and never has another `identified`.
19. A copy is only `likely` if it would be with its book alone in the prize, and a book that nobody has
    borrowed changes no trace or examination.
20. No number of uploads stops a secretary from signing in and tracing.

## Other rules
- Anyone may sign up. A secretary appoints members by name, without asking them.
- A repeated request to start a prize needs the current `key` too.
- A judge has to accept the notice about tracing for each copy.
- A member has one role in a prize, and its secretary can't be replaced or dismissed.
- An account can't be renamed or deleted, so a name in a report always means the same person.
- Someone with no seat in a prize gets 404 for it, and someone with the wrong role gets 403.
  A body that isn't valid is refused before that, and before a prize's `key` is checked.
- Whoever uploaded a book may still withdraw it, with any seat or none, but that opens nothing else
  to them. Dismissing them withdraws nothing.
- A publisher who has uploaded gets `was_publisher` when appointed as a judge, even while seated.
- A former publisher may be a publisher again, or judge another prize. One whose judge's seat is
  already saved keeps it.
- A judge who borrows again, even after being dismissed and reappointed, gets the same copy.
- A download gets 409 before the judge has borrowed the book, and 410 once it's withdrawn.
- A withdrawal is final. The text is kept for tracing, and still counts toward the quota.
- The room for books is the whole server's, so one prize can use it up. The 507 for it comes after
  every other refusal but the publisher's quota.
- Once the disk is full, or accounts and seats have filled the rest of memory, uploads, corrections
  and new loans get 507. Withdrawals and dismissals still work, while the store's reserve lasts.
- Whether a spot is unclear depends only on its variants and the fixed text on each side, and the
  first such spot is named. A saved book is only checked again when it's corrected, and then in full.
- `already_borrowed` is a correction's last refusal before a 507, and only for one that would change
  the text. A loan counts even if it was never downloaded, or its judge has left.
- Corrections that arrive together take effect one after another, each on the text that the last left.
- A request for several ranges at once gets the whole copy.
- Neither a trace nor an examination is saved. A trace answers wherever an examination does.
- An excerpt of only spaces and zero-width characters is blank. One of only soft hyphens has no clues.
- A `near` copy doesn't change an examination's verdict, which only goes by the trace's `fits`.
