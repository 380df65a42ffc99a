# Notes

## Open questions about the spec
- **Should a trace cover other uploads of the same book?** Taken as: no, each upload is its own book,
  with its own combinations. So if a corrected edition is uploaded, or the book is lent to two prizes,
  a short leak from one upload can be "identified" as another judge's in the other. The alternative
  is to search all of a prize's books, which is slower and still misses other prizes.
- **How wide is "differs widely"?** Taken as: in each group of eight spots, any two copies differ at
  two or more, and typically at four. So the differences are spread through the whole book.
- **How exactly must an excerpt fit?** Taken as: word for word, but however its lines are broken or
  spaced. A looser match would be a guess, and a guess could point at the wrong judge. So variants that
  differ only in a curly quote, a soft hyphen or a zero-width character are accepted, though pasting
  may turn one into the other. The alternative is to ignore those too.
- **How are judges told?** Taken as: a judge has to accept a notice to be given each copy.
- **Who appoints whom?** Taken as: anyone may sign up and start a prize, and is then its secretary,
  who appoints its publishers and judges, by name and without asking them. So a stranger can fill the
  server's memory with books, which stops everyone's new loans, or take a name that looks like a
  judge's. The alternative is for an operator to admit secretaries, and for seats to be invitations.
- **Who withdraws a dismissed publisher's book?** Taken as: nobody, until they're reappointed, and the
  judges go on reading it. The alternative is that they still may, or that dismissal withdraws it.
- **May a former publisher judge their own book?** Taken as: that's up to the secretary, who can
  dismiss a publisher and appoint them as a judge. They'd know every variant, so they could disguise
  their copy.

## Rules that must always hold
1. A judge gets the same bytes on every download.
2. No two judges share a combination, any two differ widely, and no two copies read the same.
3. Copies differ only at the spots that the publisher approved.
4. An excerpt that fits several copies is reported as inconclusive, with all of them listed.
5. A trace of the upload that an excerpt came from always lists its copy, so nobody is blamed in
   another's place.
6. A copy stays traceable, even after its judge has left or its book has been withdrawn.
7. Only a prize's judges read its books, each in their own copy, and only its secretary traces.
8. A report names the judge who borrowed the copy, and what it says of a passage is true of that copy.
9. Only a book's own publisher saves or withdraws it, and nothing else about it ever changes.
10. No reply shows a judge a variant that isn't in their copy, or shows a publisher a rival's
    variants. None shows either of them another member's combination.

## Other rules
- A member has one role in a prize, and its secretary can't be replaced or dismissed.
- An account can't be renamed or deleted, so a name in a report always means the same person.
- Someone with no seat in a prize gets 404 for it, and someone with the wrong role gets 403.
  A body that isn't valid is refused before that.
- A judge who borrows again, even after being dismissed and reappointed, gets the same copy.
- A download gets 409 before the judge has borrowed the book, and 410 once it's withdrawn.
- A withdrawal is final. The text is kept for tracing, and still counts toward the quota.
- Once memory or the disk is full, uploads and new loans get 507. Withdrawals and dismissals still
  work, while the store's reserve lasts.
- A request for several ranges at once gets the whole copy.
- A trace isn't saved.
