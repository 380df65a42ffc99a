# Traceable Copies for Judges

Publishers lend unreleased books to a literary prize, and want to know whose copy it was if one leaks.
This HTTP server gives each judge a slightly different copy of a book, and works out which copies could
explain a leaked excerpt. A prize has three kinds of member:

- The **secretary** starts the prize, appoints the others, and looks into leaks. Everyone has to trust them.
- A **publisher** uploads books. Each book has many *spots*, where either of two harmless *variants* will
  do, such as "grey" and "gray".
- A **judge** accepts that their copy can be traced, and borrows the book. They get their own combination
  of variants, and the same bytes on every download.

The secretary can *trace* an excerpt, which finds the copies that have it word for word, or *examine* it,
which weighs the evidence even if it was retyped or cut.

**Examine a leak before you accuse anyone.** A short or altered passage can fit an innocent judge's copy
by chance, and a trace will then say that it's `identified` as theirs. Even an examination's `likely` is
evidence about a copy, and not proof of who leaked it.

## From an upload to an examined leak

Build the server, and start it:

    stet build
    tmp/main

Then run this in another shell, which needs curl 7.82 or later, and Python 3.

```sh
# post TOKEN PATH BODY
post() { curl -s "127.0.0.1:8080$2" ${1:+--oauth2-bearer "$1"} --json "$3"; echo; }
field() { python3 -c "import json, sys; print(json.load(sys.stdin)['$1'])"; }
sign_up() { post "" /join '{"name": "'$1'", "password": "a long password"}' | field token; }
sam=$(sign_up sam) pia=$(sign_up pia) ann=$(sign_up ann) bo=$(sign_up bo)

# Sam starts a prize, and as its secretary appoints a publisher and two judges.
prize=/prizes/$(post $sam /prizes '{"name": "The Quill"}' | field id)
post $sam $prize/seats '{"name": "pia", "role": "publisher"}'
post $sam $prize/seats '{"name": "ann", "role": "judge"}'
post $sam $prize/seats '{"name": "bo", "role": "judge"}'

# Pia uploads a book: its opening, and then each spot with the fixed text that follows it.
book=$prize/manuscripts/$(post $pia $prize/manuscripts '{
  "title": "Salt", "opening": "The ferry came out of a ", "spots": [
    {"variants": ["grey", "gray"], "then": " dawn, "},
    {"variants": ["toward", "towards"], "then": " the "},
    {"variants": ["harbour", "harbor"], "then": " wall, "},
    {"variants": ["among", "amongst"], "then": " patched, tarred"},
    {"variants": [",", ""], "then": " and painted boats.\n"},
    {"variants": ["Someone", "Somebody"], "then": " rang a bell, "},
    {"variants": ["though", "although"], "then": " "},
    {"variants": ["no one", "nobody"], "then": " looked up."}]}' | field id)

# The judges accept that their copies are traceable, and read them.
post $ann $book/copy '{"accept_tracing": true}'
post $bo $book/copy '{"accept_tracing": true}'
curl -s 127.0.0.1:8080$book/copy --oauth2-bearer $bo --range 0-32; echo
leak=$(curl -s 127.0.0.1:8080$book/copy --oauth2-bearer $ann | tr '\n' ' ')

post $sam $prize/trace "{\"excerpt\": \"$leak\"}"     # identified: ann
post $sam $prize/trace '{"excerpt": "rang a bell"}'  # inconclusive: ann and bo
```

A real leak is seldom word for word. This goes on in the same shell, with a longer book:

```sh
book=$prize/manuscripts/$(post $pia $prize/manuscripts "$(python3 -c '
import json
then = " sea on day %02d, and we didn’t like the "
spots = [{"variants": ["grey", "gray"], "then": then % day} for day in range(32)]
print(json.dumps({"title": "Tide", "opening": "We didn’t like the ", "spots": spots}))')" | field id)
post $ann $book/copy '{"accept_tracing": true}'
post $bo $book/copy '{"accept_tracing": true}'

# Ann's copy turns up with straight apostrophes, a typo, a cut, and a remark on each side.
leak=$(curl -s 127.0.0.1:8080$book/copy --oauth2-bearer $ann |
  sed "s/’/'/g; s/day 05/dya 05/; s/day 20/[...]/")
found='{"excerpt": "Look: \"'$leak'\" Wow."}'

post $sam $prize/trace "$found"    # no_match
post $sam $prize/examine "$found"  # likely: ann has all 30 clues, and bo about half
```

## Reference

### Running a server

The server listens on `HOST` and `PORT` (127.0.0.1:8080), and keeps its data, unencrypted, in the folder
`DATA` (data/). Its memory is limited to `STET_MEMORY`, or else to the container's or the machine's.

**On a public server, set `PRIZE_KEY`** to a long random text, and give it to your secretaries.
`POST /prizes` then needs it in `key`, and otherwise gets 403 `key_needed`. If it's unset or empty, `key`
is ignored, and any stranger can start a prize and fill the server with books.

Plan for these three limits:

- **Lost data forgets loans.** If the data loses its end, or is restored from an older backup, the latest
  loans are forgotten. A judge who borrows again may then get different bytes, and their first copy can be
  taken for another's.
- **Corrections have no quota,** and each takes a whole book's disk space until the store compacts.
- **A password can't be changed or reset, and a secretary can't be replaced.** If a secretary loses
  theirs, nobody can trace that prize's leaks once their session ends.

### Routes

| Route | Who | What it does |
|-|-|-|
| `POST /join`, `/login`, `/logout` | anyone | The first two take `name` and `password`, and return a bearer `token` |
| `POST`, `GET /prizes` | anyone signed in | Starts a prize with a `name`, or lists the caller's prizes |
| `POST`, `GET /prizes/:prize/seats` | secretary | Appoints someone by `name`, with the `role` of `judge` or `publisher`, or lists the seats. Anyone who has uploaded to the prize gets 409 `was_publisher` as a judge |
| `DELETE /prizes/:prize/seats/:id` | secretary | Dismisses a member. Their books stay on offer |
| `POST /prizes/:prize/manuscripts` | publisher | Uploads a book |
| `GET /prizes/:prize/manuscripts` | all three | Lists the books. A publisher sees only their own |
| `POST …/manuscripts/:id/correct` | its uploader, while a seated publisher | Corrects a typo |
| `POST …/manuscripts/:id/withdraw` | its uploader, even if dismissed | Ends the judges' access |
| `POST …/manuscripts/:id/copy` | judge | Takes `accept_tracing`, and issues a copy |
| `GET …/manuscripts/:id/copy` | judge | Downloads that copy, or a byte `Range` of it |
| `POST /prizes/:prize/trace` | secretary | Traces an `excerpt` |
| `POST …/manuscripts/:id/trace` | secretary | Gives the same report, or 404 for an unknown book |
| `POST /prizes/:prize/examine` | secretary | Examines an `excerpt` |
| `GET /healthz` | anyone | Says whether the server is ready |

Someone with no seat in a prize gets 404 for it, and someone with the wrong role gets 403 `not_allowed`.
Lists take `?limit=`, from 1 to 200, and `?from=` with the previous page's `next`.

### Loose reading

Pasting often changes a text in small ways, so some comparisons read both texts *loosely*. That
straightens ‘ ’ “ ”, drops Unicode's default ignorable characters, composes accents (NFC), and counts
each run of white space as one space. Case, spelling, dashes and missing accents still matter.

### Reading a trace

A trace searches every copy that the prize has issued, including those of withdrawn books and dismissed
judges. It doesn't search other prizes, so a leak from their copy of the same book may fit one of this
prize's. Space at the excerpt's ends is ignored.

A copy *fits* if it contains the excerpt exactly, except that any run of white space counts as one space.
That includes no-break spaces and the rest of Unicode's, but not zero-width characters. A copy is *near*
if it doesn't fit, but contains the excerpt when both are read loosely. An excerpt that reads as nothing
has no near copies.

| `verdict` | Meaning |
|-|-|
| `identified` | Just one of the `copies_checked` fits, and none is near |
| `inconclusive` | Several fit, even if they're one judge's. Or one fits and another is near. Or the one fit is its book's only copy, and the excerpt would also fit that book with the other variant at every spot |
| `no_match` | None fits, though some may be near |

`fits` and `near` list all such copies, each with its `judge`, and its book's `manuscript` id and `title`.
A book's fits are together, and `near` goes by id and then name.

A fit also has the first such `passage` in that copy. That gives its bytes from `start` up to `end`, the
`line` that it starts on (counting line feeds), how many `spots` are wholly inside it, and whether it
`appears_again`, even overlapping itself. A spot at either edge counts even if the excerpt wouldn't tell
its variants apart, as when it ends at "toward" and the other is "towards".

The more spots a passage covers, the less likely it is to fit by chance. An unedited one with 15 normally
tells one book's copies apart, unless the book repeats it. Each upload draws its own combinations, so
telling editions apart may take more.

### Reading an examination

Paste a leak in as you found it, but examine passages from different books separately. An examination
weighs the same copies as a trace, and reads them and the excerpt loosely.

Each variant has a *mark*, which is the variant with up to 16 characters of fixed text on each side,
counted once that text is composed. A mark that reads as under 16 characters is ignored. A *clue* is a
borrowed book's mark that's in the excerpt, and equal marks are one clue. A copy has a clue if it contains
it anywhere. So a typo only costs the marks that it falls in.

| `verdict` | Meaning |
|-|-|
| `likely` | The first of `copies` has at least 8 clues, has 3 more than any other copy, and lacks at most a tenth of them. It passes the same three tests on `own_book`, and no other copy fits. A near copy makes no difference |
| `inconclusive` | Some copy has a clue or fits, but that isn't enough |
| `no_match` | No copy has a clue, and none fits |

| Field | What it holds |
|-|-|
| `trace` | The report that a trace gives |
| `clues` | How many clues there are |
| `copies` | Each copy that has a clue, with its `manuscript`, `title`, `judge`, and how many it `has`. The most come first, and ties go by id and then name |
| `own_book` | The counts for just the clues that are marks of the first copy's own book: how many `clues`, how many it `has`, and `runner_up`, the most that any other copy in the prize has. All are 0 if `copies` is empty |
| `evidence` | The first 100 clues in the excerpt. Each has its `text`, and is `held_by` the copies at those positions in `copies`, from 0 |

With seven judges, 12 intact marks in a row are nearly always enough, which is about 600 words if there's
a spot every 50. With 128 judges it takes about 20. Allow more for several editions, or for a book that
repeats itself. Another borrowed book can make an answer `inconclusive`, since its clues count against a
copy that lacks them, and its copies may have as many.

`likely` can be wrong if several variants were changed, if copies were mixed, or if the leak came from
outside the jury, such as from the publisher or another prize.

### What a book has to pass

A book has a title of up to 500 bytes, and 8 to 50,000 spots. If its text and variants are over 4 MiB, it
gets 413 `too_large`. A spot gets 400 `unclear_spot` unless its two readings differ before the next spot
or the book's end, by more than spacing, and still do when they're read loosely. The book is saved as it
was sent.

### Correcting a typo

A publisher can correct a book until a judge borrows it, by sending a body such as
`{"find": "fery", "replace": "ferry"}`. `find` is sought byte for byte within the opening and within each
spot's `then`, and not in a variant or across a spot. If there's just one such place, `replace`, which may
be empty, goes there, and the reply is 204. The book keeps its id, title and upload time.

A refusal is the first of these that applies:

| Refusal | Why |
|-|-|
| 400 | `find` is empty, or either text is missing |
| 403, 404 | The caller isn't a seated publisher, or didn't upload such a book |
| 410 `withdrawn` | The book has been withdrawn |
| 409 `text_not_found` | There's no such place |
| 409 `text_repeated` | There are several, even if they overlap. Put more words in `find` |
| 413, 400 | The corrected book wouldn't pass as an upload |
| 409 `already_borrowed` | It would change a copy that's been issued. Withdraw the book and upload it again |
| 507 `memory` | There's no room for the book to grow |

### Quotas, memory and time

An account may start 100 prizes and upload 200 books. A prize has up to 1,000 seats, and a book has up to
128 copies.

**Books may take half of the server's memory,** across all its prizes. Past that, an upload or a correction
that needs more room gets 507 `memory`, and everything else goes on working. A book's share is 0.5 MiB,
plus 1.25 times its text and variants, plus 224 bytes a spot, and it keeps that when it's withdrawn. So
each 1G holds about 300 novels of 100,000 words and 2,000 spots, or 31 of the largest book.

Give the server at least 1G if books or excerpts may be near their limits, and more if many are examined
at once. Books that were saved by an earlier version, or under a higher limit, are all kept and counted.
If they've already filled the memory, raise `STET_MEMORY`.

Uploads and corrections take turns, with one at a time for each 512 MiB. A correction starts again if
another to the same book overtakes it, so send those one at a time. Either request gets 503, and changes
nothing, if it's still waiting or starting again after 30 seconds.

A trace takes about 4 seconds for each GB of the prize's copies, and an examination about 10, or longer if
spots are close together. For 150 novels and seven judges, that's about 3 and 15 seconds. Either may use
whatever memory is free, and is stopped when its caller hangs up, or after 40 minutes.

## What's proved, and what's only tested

### Proved

The proofs trust the server library's store, accounts and sign-in. They say that an answer is right, but
not that one arrives, since a request can still run out of time or memory.

**Every route keeps these rules about what's saved,** including any route that's added later.
- An issued copy is never changed or removed, and nor is the text that it's assembled from.
- Only a prize's publishers upload to it, each in their own name.
- A book is never removed, and its title and variants never change. Only its uploader withdraws it.
- Only its uploader corrects it, while they're a seated publisher and it's neither withdrawn nor borrowed.
- No book is uploaded or corrected with a spot whose two readings differ only in spacing.
- Nobody is made a judge of a prize to which they've uploaded a book, so nobody has a copy of their own
  book. That goes by their account, and a person could sign up for another.
- A copy is only issued to a judge of the prize, at their own request, and not of a withdrawn book.
- A copy is saved with its judge's name, and no account is ever renamed or removed.
- Any two copies of a book differ at two or more spots of every full group of eight, and read differently
  however they're spaced. There's always room for 128 such copies.

Data that an earlier version saved isn't checked again. So an older book may have a spot whose variants
a trace can't tell apart, and a former publisher who was already a judge keeps that seat, and can borrow
their own book.

**A download** only goes to one of the prize's judges, and only while the book isn't withdrawn. It's the
book's fixed text, with that judge's own variant at each spot.

**A trace** only goes to the prize's secretary, and searches all of that prize's copies and no others.
- It lists exactly the copies that fit, each with its judge and book, and each `passage` is right.
- Its verdict follows its table, given the reply's `near`.
- If an excerpt is word for word from one of those copies, that copy is listed, and no other is
  `identified`. **No proof protects an innocent judge from an excerpt that was changed.**
- Words that any copy of a book would have never make a copy of it `identified`.

**An examination** only goes to the secretary too. It uses just the excerpt and what a trace searches.
- Its `trace` is that trace's report, and its verdict follows its table, given the numbers in the reply.
- If an excerpt is word for word from one of the prize's copies, no other is `likely`. If it fits several,
  it's `inconclusive`.
- It only quotes from the loosely read excerpt.

**A correction** is only made if `find` is in just one place in the fixed text, and the result is within
4 MiB. The result has `replace` there, and no other change. It's only saved over the very text that it was
made from, so none undoes another. Saving it changes nothing else, and a refusal changes nothing.

**The secrets** are the variants, and which of them each judge has (src/secrets.stet).
- Apart from the secretary, all that a member is told of them is the text of their own copy. But a
  correction may tell a book's publisher about that book's text, and whether anyone has borrowed it.
- The one other exception is the total of all the books' shares of memory, which a publisher can work out
  from 507s, in steps of 64 KiB. Only the check for room in uploads and corrections reads that total.
- That says nothing of timing or panics. A judge can also work out that other copies differ from theirs,
  and judges who compare copies learn the variants where they differ.

These proofs cover the functions that work out an answer, and that the download, trace, examine and
correct routes ask about their own caller and request.

### Checked on every change

A change isn't saved unless it keeps to the quotas of prizes, books and seats, whoever started a prize
stays its one secretary, and any change to its seats is that secretary's.

### Only tested

- Loose reading does what's said above, and what the proofs call a space is just Unicode's white space.
- A trace's near copies, and an examination's marks, clues, counts and order, agree with plain versions.
- A passage of whole words, changed only in ways that loose reading ignores, has its copy in `fits` or
  `near`, and no other is `identified`.
- A copy is only `likely` if it would be with its book alone in the prize, and a book that nobody has
  borrowed changes no answer.
- A spot is refused if it's unclear when it's read loosely. Each spot is checked by itself.
- Copies typically differ at half of the spots for five judges, and at over a third for 128. One copy
  doesn't settle the next.
- A judge has to accept tracing first. Starting a prize needs `PRIZE_KEY` once that's set, and the key
  isn't saved, logged or sent back.
- A fair upload, correction, loan or download is accepted, and each stored rule refuses a bad change.
- An upload is what's saved, and so is the text that a correction made. Each answer reaches its caller
  unaltered, ranges are right, and lists keep prizes and rival publishers apart.
- The whole server, headers included, sends a judge and the publisher the same whatever another judge's
  combination is, and sends those with no copy the same whatever the variants are.
- The server copes with crashes, disk faults, loans and corrections that race, and the largest book. It
  still works once books have filled their room, before and after a restart.
- Large prizes are traced and examined in time. Those scripts are in slow/, and are run by hand.
