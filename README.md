# Traceable Copies for Judges

An HTTP manuscript store that gives each prize judge a distinct copy of a book, assembled from
variants that its publisher approved, and works out which copies could explain a leaked excerpt.

## Running it

    stet build
    tmp/main

It listens on `HOST` and `PORT` (127.0.0.1:8080), and keeps its data, unencrypted, in `DATA` (data/).

**On a public server, set `PRIZE_KEY`** to a long random text, and give it to your secretaries.
`POST /prizes` then needs it in `key`, and otherwise gets 403 `key_needed`. If it's unset or empty,
`key` is ignored, and any stranger can start a prize and fill the server, which stops everyone's uploads.

## A leak, from start to finish

```sh
# post TOKEN PATH BODY
post() { curl -s "127.0.0.1:8080$2" ${1:+--oauth2-bearer "$1"} --json "$3"; echo; }
field() { python3 -c "import json, sys; print(json.load(sys.stdin)['$1'])"; }
sign_up() { post "" /join '{"name": "'$1'", "password": "a long password"}' | field token; }
sam=$(sign_up sam) pia=$(sign_up pia) ann=$(sign_up ann) bo=$(sign_up bo)

# Sam starts a prize, and as its secretary appoints a publisher and two judges.
prize=/prizes/$(post $sam /prizes '{"name": "The Quill"}' | field id)
post $sam $prize/seats '{"name": "pia", "role": "publisher"}'
post $sam $prize/seats '{"name": "ann", "role": "judge"}'
post $sam $prize/seats '{"name": "bo", "role": "judge"}'

# Pia uploads a book: its opening, and then each spot with the fixed text that follows it.
book=$prize/manuscripts/$(post $pia $prize/manuscripts '{
  "title": "Salt", "opening": "The ferry came out of a ", "spots": [
    {"variants": ["grey", "gray"], "then": " dawn, "},
    {"variants": ["toward", "towards"], "then": " the "},
    {"variants": ["harbour", "harbor"], "then": " wall, "},
    {"variants": ["among", "amongst"], "then": " patched, tarred"},
    {"variants": [",", ""], "then": " and painted boats.\n"},
    {"variants": ["Someone", "Somebody"], "then": " rang a bell, "},
    {"variants": ["though", "although"], "then": " "},
    {"variants": ["no one", "nobody"], "then": " looked up."}]}' | field id)

# The judges accept that their copies are traceable, and read them.
post $ann $book/copy '{"accept_tracing": true}'
post $bo $book/copy '{"accept_tracing": true}'
curl -s 127.0.0.1:8080$book/copy --oauth2-bearer $bo --range 0-32; echo
leak=$(curl -s 127.0.0.1:8080$book/copy --oauth2-bearer $ann | tr '\n' ' ')

post $sam $prize/trace "{\"excerpt\": \"$leak\"}"     # identified: ann
post $sam $prize/trace '{"excerpt": "rang a bell"}'  # inconclusive: ann and bo
```

A real leak is seldom word for word. This goes on in the same shell, with a longer book:

```sh
book=$prize/manuscripts/$(post $pia $prize/manuscripts "$(python3 -c '
import json
then = " sea on day %02d, and we didn’t like the "
spots = [{"variants": ["grey", "gray"], "then": then % day} for day in range(32)]
print(json.dumps({"title": "Tide", "opening": "We didn’t like the ", "spots": spots}))')" | field id)
post $ann $book/copy '{"accept_tracing": true}'
post $bo $book/copy '{"accept_tracing": true}'

# Ann's copy turns up with straight apostrophes, a typo, a cut, and a remark on each side.
leak=$(curl -s 127.0.0.1:8080$book/copy --oauth2-bearer $ann |
  sed "s/’/'/g; s/day 05/dya 05/; s/day 20/[...]/")
found='{"excerpt": "Look: \"'$leak'\" Wow."}'

post $sam $prize/trace "$found"    # no_match
post $sam $prize/examine "$found"  # likely: ann has all 30 clues, and bo about half
```

## Correcting a typo

A publisher can correct a book **until a judge borrows it.** After that its text is fixed, since a
judge's copy never changes, and a leak of it has to stay traceable. Still in the same shell:

```sh
book=$prize/manuscripts/$(post $pia $prize/manuscripts "$(python3 -c '
import json
spots = [{"variants": ["Mist", "Haze"], "then": " fell. "}] * 8
print(json.dumps({"title": "Fog", "opening": "Fog hid the fery. ", "spots": spots}))')" | field id)

post $pia $book/correct '{"find": "fery", "replace": "ferry"}'  # 204, with no body
post $pia $book/correct '{"find": "fell", "replace": "rose"}'   # text_repeated

post $ann $book/copy '{"accept_tracing": true}'
curl -s 127.0.0.1:8080$book/copy --oauth2-bearer $ann --range 0-17; echo  # Fog hid the ferry.
post $pia $book/correct '{"find": "hid", "replace": "took"}'    # already_borrowed
```

`find` is sought byte for byte within the opening and within each spot's `then`, and not in a variant
or across a spot. If there's just one such place, `replace`, which may be empty, goes there. The book
keeps its id, title and upload time. A refusal changes nothing, and is the first of these that applies:

| Refusal | Why |
|-|-|
| 400 | `find` is empty, or either text is missing |
| 403 `not_allowed` | The caller is a judge or the secretary |
| 404 | The caller has no seat, or didn't upload such a book |
| 410 `withdrawn` | The book has been withdrawn |
| 409 `text_not_found` | There's no such place |
| 409 `text_repeated` | There are several, even if they overlap. Put more words in `find` |
| 413 `too_large`, 400 `unclear_spot` | The corrected book doesn't pass an upload's checks (see Limits) |
| 409 `already_borrowed` | It would change a copy that's been issued. Withdraw the book and upload it again |
| 507 `memory` | It makes the book larger than the server has room for (see Limits) |

## Routes

| Route | Who | What |
|-|-|-|
| `POST /join`, `/login`, `/logout` | anyone | The first two take `name` and `password`, and return a bearer `token` |
| `POST`, `GET /prizes` | any member | Starts a prize, given its `name` and any `key` that the server needs, or lists the caller's |
| `POST`, `GET /prizes/:prize/seats` | secretary | Appoints a `judge` or a `publisher`, or lists them. Anyone who has uploaded to the prize gets 409 `was_publisher` as a judge |
| `DELETE /prizes/:prize/seats/:id` | secretary | Dismisses one. Their copies stay traceable, and their books stay on offer |
| `POST /prizes/:prize/manuscripts` | publisher | Uploads a book |
| `GET /prizes/:prize/manuscripts` | all three | Lists the books. A publisher sees only their own |
| `POST …/manuscripts/:id/correct` | its uploader, while a seated publisher | Puts `replace` in place of `find`, until a judge has borrowed the book |
| `POST …/manuscripts/:id/withdraw` | its uploader, even if dismissed | Ends the judges' access. The book stays traceable |
| `POST …/manuscripts/:id/copy` | judge | Accepts tracing, and has a copy issued |
| `GET …/manuscripts/:id/copy` | judge | Downloads that copy, or a byte `Range` of it |
| `POST /prizes/:prize/trace` | secretary | Says which copies, of any of the prize's books, fit an `excerpt` |
| `POST …/manuscripts/:id/trace` | secretary | Gives the same report, or 404 for an unknown book |
| `POST /prizes/:prize/examine` | secretary | Weighs the evidence in an `excerpt` that may have been edited, against the same copies |
| `GET /healthz` | anyone | Says whether the server is ready |

Lists take `?limit=`, and `?from=` with the previous page's `next`.

## Reading a trace

A trace searches every copy of every book in the prize, including withdrawn ones. Other prizes aren't
searched, so a leak from another prize's copy of the same book may fit one of this prize's.

A copy fits if it contains the excerpt, where any run of white space counts as one space. That's all
of Unicode's, including no-break spaces, but not zero-width characters.

Each of `fits` has its book's `manuscript` id and `title`, and a book's fits are listed together. It
also has the `judge`, and the first such `passage` in that copy: its bytes from `start` up to `end`,
the `line` that it starts on (counting line feeds), how many `spots` are wholly inside it, and
whether it `appears_again`, even overlapping itself. A spot at either edge counts even if the
excerpt wouldn't tell its variants apart, as when it ends at "toward" and the other is "towards".

`near` has each copy that doesn't fit, but contains the excerpt when both are read *loosely*: tidied as
in the upload's check for pasting (see Limits), and with each run of white space as one space. So it has
the copy that a leak came from, if a website straightened its quotes. Each has its `manuscript`, `title`
and `judge`, and they go by id and then name. Space at the excerpt's ends is ignored, and an excerpt
that reads as nothing has no near copies.

| `verdict` | Meaning |
|-|-|
| `identified` | Just one of the `copies_checked` fits, and none is near |
| `inconclusive` | Several fit, even if they're one judge's, and all are listed. Or one fits and another is near. Or the one fit is its book's only copy, and the excerpt would also fit that book with the other variant at every spot |
| `no_match` | None fits, though some may be near. If the leak was retyped or cut, examine it |

An unedited excerpt that covers 15 spots normally tells one book's copies apart, unless the book
repeats the passage. Each upload draws its own combinations, so telling editions apart may take more.
A fit is evidence about a copy, and not proof of who leaked it: an excerpt whose variants were changed,
or mixed from several copies, may fit another copy by chance. That's less likely the more `spots` it
covers. The secretary is trusted, since they choose the judges.

Apart from spacing, a fit is exact, and `near` only allows for the commonest changes that pasting makes.
Other edits can still mislead a trace, such as correcting spelling, changing dashes or removing accents.

## Reading an examination

Trace a passage that you know is word for word, or to find where it is in a copy. Examine a leak that
may have been retyped, cut, quoted or altered, and any leak before you accuse someone. Paste it in as
you found it, but examine passages from different books separately, since each book's clues count
against the other's copies.

Texts are read loosely, as for a trace's `near`. Case matters. Each variant of each spot has a *mark*,
which is the variant with up to 16 characters of fixed text on each side, counted once that text is
composed (NFC). One that reads as under 16 characters is ignored. A *clue* is a mark, from any of the
prize's books that a judge has borrowed, that's in the excerpt, and equal marks are one clue. A copy has
a clue if it contains it anywhere. So a typo only costs the marks that it falls in.

| Field | What |
|-|-|
| `trace` | The report that a trace gives. Every copy that fits is listed there, even if it has no clue |
| `clues` | How many there are |
| `copies` | Each copy that has a clue: its `manuscript`, `title`, `judge`, and how many it `has`. Most comes first, and ties go by id and then name |
| `own_book` | The counts for just the clues that are marks of the first copy's own book: how many `clues`, how many it `has`, and `runner_up`, the most that any other copy in the prize has. All are 0 if `copies` is empty |
| `evidence` | The first 100 clues in the excerpt. Each has its `text`, and is `held_by` the copies at those positions in `copies`, from 0 |

| `verdict` | Meaning |
|-|-|
| `likely` | The first of `copies` has at least 8 clues, has 3 more than any other copy, and lacks at most a tenth of them. It passes the same three tests on `own_book`. And no other copy fits |
| `inconclusive` | Some copy has a clue or fits, but that isn't enough |
| `no_match` | No copy has a clue, and none fits |

A leak needs at least 8 spots whose marks are intact. With seven judges, 12 in a row are nearly always
enough, which is about 600 words if there's a spot every 50. With 128 it takes about 20. Allow more for
several editions, or for a book that repeats itself.

A copy is only `likely` if it would be with its book alone in the prize, and a book that nobody has
borrowed changes nothing. But **another borrowed book can still make an answer `inconclusive`,** since
its clues count against a copy that lacks them, and its copies may have as many.

**`likely` isn't proof.** It can be wrong if several variants were changed, if copies were mixed, or if
the leak came from outside the jury, such as from the publisher or another prize.

## Limits

A book has 8 to 50,000 spots, up to 4 MiB of text and variants, and up to 128 copies. A spot is
refused as `unclear_spot` unless its two readings differ, by more than spacing, before the next spot
or the book's end. They also have to differ once they're tidied as pasting often does: with ‘ ’ “ ”
straightened, Unicode's default ignorable characters dropped, and accents composed (NFC). That's only
a check, and the book is saved as it was sent.

A member may start 100 prizes and upload 200 books, and a prize has up to 1,000 seats.

**Books may take half of the server's memory,** which is `STET_MEMORY`, or else the container's or the
machine's. Past that, an upload or a correction that needs more room gets 507 `memory`, and changes
nothing. Loans, sign-ins, downloads, withdrawals, traces and examinations go on working, since each book's
share includes room for its 128 copies and for being examined. A withdrawn book keeps its share.

| Book | Its share | How many fit in 1G | In 2G |
|-|-|-|-|
| Any | 0.5 MiB, 1.25 times its text and variants, and 224 bytes a spot | | |
| A novel of 100,000 words (600 KB), with 2,000 spots | 1.7 MiB | 300 | 600 |
| The largest | 16.2 MiB | 31 | 63 |

Uploads and corrections take turns, with one at a time for each 512 MiB. One that's still waiting after 30
seconds gets 503, and changes nothing.

Give the server at least 1G if books or excerpts may be near their limits, and more if many are examined
at once. Books that were saved by an earlier version, or under a higher limit, are all kept and counted.
If they've already filled the memory, raise `STET_MEMORY`.

A correction's body may be as large as an upload's, and it doesn't count as one. It checks and saves
the whole book again, which took 0.1 to 0.4 seconds for the largest. Send one book's corrections one at
a time, since each starts again if another overtakes it: 30 at once took 6 to 30 seconds for the
largest, and any that's unfinished after 30 gets 503.

A trace's time grows in proportion to the total size of the prize's books and all their copies, at about
4 seconds for each GB, or more if spots are close together. A prize with 150 books of 100,000 words, and
seven copies of each, took 2 to 3 seconds, and 5 in Devanagari. The largest book with 128 copies took 1
to 4, and 345 books of 50,000 one-letter spots, with 128 copies each, took about two minutes. A trace is
stopped when its caller hangs up, or after 40 minutes.

An examination has the same limits as a trace, and either may use whatever memory the server has free.
Its time grows in the same way, at about 10 seconds for each GB, and the excerpt counts as one more copy
of each book. That prize of 150 books took 9 to 15 seconds with a whole copy as the excerpt, and 26 when
all were editions of one book in Devanagari. The largest book with 128 copies took 4 to 8. The copies
are searched again for each further 16 MiB of clues, which is about 400,000 of them.

## What's proved, and what isn't

**Proved,** trusting the server library's store, accounts and sign-in. The proofs say that an answer
is right, but not that one arrives: a request can still run out of time or memory.

*What's saved,* by every route, including any that's added later:
- An issued copy is never changed or removed, and nor is the text that it's assembled from.
- Only a prize's publishers upload to it, each in their own name.
- A book is never removed, and its title and variants never change. Only its uploader withdraws it.
- Only its uploader corrects it, while they're a seated publisher and it's neither withdrawn nor
  borrowed.
- No book is uploaded or corrected with a spot whose two readings differ only in spacing. The further
  check for pasting is only tested.
- Nobody is made a judge of a prize to which they've uploaded a book, so nobody has a copy of their
  own book. That goes by their account, and a person could sign up for another.
- A copy is only issued to a judge of the prize, at their own request, and not of a withdrawn book.
  That they have to accept tracing first is only tested.
- A copy is saved with its judge's name, and no account is ever renamed or removed.
- Any two copies of a book differ at two or more spots of every full group of eight, and read
  differently however they're spaced. There's always room for 128 such copies.

Data that an earlier version saved isn't checked again. So an older book may have a spot whose variants
differ only in their kind of space, which a trace can't tell apart. And a former publisher who was
already a judge keeps that seat, and can borrow their own book.

*A correction:*
- It's only made if `find` is in just one place in the fixed text, and the result is within 4 MiB. The
  result has `replace` there, and no other change.
- It's only saved over the very text that it was made from, so none undoes another.
- Saving it changes nothing but that book's text, and a refusal changes nothing.

*A download:*
- Only one of the prize's judges gets one, and only while the book isn't withdrawn.
- It's the book's fixed text, with that judge's own variant at each spot. So it's the same each time,
  and copies differ only at those spots.

*A trace:*
- Only the prize's secretary gets one. It searches every copy that the prize has ever issued, and no
  others.
- It lists exactly the copies that fit, each with its judge and book, and its verdict follows the table
  in "Reading a trace", given the reply's `near`. Finding the near copies is only tested.
- If an excerpt is word for word from one of those copies, that copy is listed, and no other is
  `identified`.
- Words that any copy of a book would have never make a copy of it `identified`.
- Each passage is the first place in that copy with the excerpt's words, and its `line`, `spots` and
  `appears_again` are right.

*An examination:*
- Only the prize's secretary gets one. It uses just the excerpt and the books and copies that a trace
  searches, and its `trace` is that trace's report.
- Its verdict follows the table in "Reading an examination", given the numbers in the reply. So no copy
  is `likely` while another that's listed is within two clues of it. Finding the clues, counting them
  for each copy and for `own_book`, and listing the copies are only tested.
- If an excerpt is word for word from one of the prize's copies, no other is `likely`. If it fits
  several, it's `inconclusive`.
- It only quotes from the loosely read excerpt. Reading loosely is only tested.

*The secrets* (src/secrets.stet), which are the variants and which of them each other judge has:
- The only replies that draw on them are to borrowing, downloading, correcting, tracing and examining.
- Apart from the secretary, all that those replies tell a member of them is the text of their own copy.
- The one exception is that a correction may tell a book's publisher about that book's text, and
  whether anyone has borrowed it.
- That says nothing of timing or panics, or of an upload's or a correction's 507, from which a publisher
  can work out the total of all the books' shares of memory, in steps of 64 KiB. A judge can also work
  out from their own copy that others differ from it, and judges who compare copies learn the variants
  where they differ.

**Where the proofs stop:**
- **They don't protect an innocent judge from an excerpt that was changed.** That's only tested for the
  changes that loose reading ignores, and other edits can get the wrong judge `identified`.
- They cover the functions that work out an answer, and that the download, trace, examine and correct
  routes ask about their own caller and request. That the answer reaches the caller unaltered is only
  tested. So is that a correction's route saves the text that it made, and starts again if it's overtaken.

**Checked on every change,** which is otherwise not saved: that whoever started a prize stays its one
secretary, that only the secretary changes seats, and the quotas.

**Only tested:**
- That copies typically differ far more than the minimum: at half of the spots for five judges, and
  over a third for 128. That one copy doesn't settle the next.
- That what the proofs call a space is just Unicode's white space, which is tried on every character.
- That a spot is refused if pasting would make it unclear. Each spot is checked by itself.
- That a passage of whole words, changed only in ways that loose reading ignores, has its copy in `fits`
  or `near`, and no other `identified`. A trace's `near` is also tested against a plain version.
- An examination's marks, clues, counts and their order, against a plain version of the rules.
- That a `likely` copy would be with its book alone, and that an unborrowed book changes no answer.
- That starting a prize needs `PRIZE_KEY` once it's set, and that it isn't saved, logged or sent back.
- That a fair upload, correction, loan or download is accepted, and that each stored rule refuses a bad change.
- The HTTP around it all: that the upload is what's saved, that the lists are for their own caller,
  that each route sends what it's given, ranges, the notice, and keeping prizes and rival publishers
  apart.
- That the whole server, headers included, sends a judge and the publisher the same whatever another
  judge's combination is, and sends those with no copy the same whatever the variants are.
- Crashes, disk faults, a withdrawal on a full disk, judges who borrow at the same moment and how long
  that takes, corrections that race each other or a loan, and the largest book.
- That a server whose books have filled their room still works, before and after a restart.
- How long a whole prize takes to trace or examine, and that a huge one can be traced, by the scripts in
  slow/, which the gate doesn't run.
