# Traceable Copies for Judges

An HTTP manuscript store that gives each prize judge a distinct copy of a book, assembled from
variants that its publisher approved, and works out which copies could explain a leaked excerpt.

## Running it

    stet build
    tmp/main

It listens on `HOST` and `PORT` (127.0.0.1:8080), and keeps its data, unencrypted, in `DATA` (data/).

## A leak, from start to finish

```sh
# post TOKEN PATH BODY
post() { curl -s "127.0.0.1:8080$2" ${1:+--oauth2-bearer "$1"} --json "$3"; echo; }
field() { python3 -c "import json, sys; print(json.load(sys.stdin)['$1'])"; }
sign_up() { post "" /join '{"name": "'$1'", "password": "a long password"}' | field token; }
sam=$(sign_up sam) pia=$(sign_up pia) ann=$(sign_up ann) bo=$(sign_up bo)

# Sam starts a prize, and as its secretary appoints a publisher and two judges.
prize=/prizes/$(post $sam /prizes '{"name": "The Quill"}' | field id)
post $sam $prize/seats '{"name": "pia", "role": "publisher"}'
post $sam $prize/seats '{"name": "ann", "role": "judge"}'
post $sam $prize/seats '{"name": "bo", "role": "judge"}'

# Pia uploads a book: its opening, and then each spot with the fixed text that follows it.
book=$prize/manuscripts/$(post $pia $prize/manuscripts '{
  "title": "Salt", "opening": "The ferry came out of a ", "spots": [
    {"variants": ["grey", "gray"], "then": " dawn, "},
    {"variants": ["toward", "towards"], "then": " the "},
    {"variants": ["harbour", "harbor"], "then": " wall, "},
    {"variants": ["among", "amongst"], "then": " patched, tarred"},
    {"variants": [",", ""], "then": " and painted boats.\n"},
    {"variants": ["Someone", "Somebody"], "then": " rang a bell, "},
    {"variants": ["though", "although"], "then": " "},
    {"variants": ["no one", "nobody"], "then": " looked up."}]}' | field id)

# The judges accept that their copies are traceable, and read them.
post $ann $book/copy '{"accept_tracing": true}'
post $bo $book/copy '{"accept_tracing": true}'
curl -s 127.0.0.1:8080$book/copy --oauth2-bearer $bo --range 0-32; echo
leak=$(curl -s 127.0.0.1:8080$book/copy --oauth2-bearer $ann | tr '\n' ' ')

post $sam $book/trace "{\"excerpt\": \"$leak\"}"     # identified: ann
post $sam $book/trace '{"excerpt": "rang a bell"}'  # inconclusive: ann and bo
```

## Routes

| Route | Who | What |
|-|-|-|
| `POST /join`, `/login`, `/logout` | anyone | The first two take `name` and `password`, and return a bearer `token` |
| `POST`, `GET /prizes` | any member | Starts a prize, or lists the caller's |
| `POST`, `GET /prizes/:prize/seats` | secretary | Appoints a `judge` or a `publisher`, or lists them |
| `DELETE /prizes/:prize/seats/:id` | secretary | Dismisses one. Their copies stay traceable |
| `POST /prizes/:prize/manuscripts` | publisher | Uploads a book, which can't be edited afterward |
| `GET /prizes/:prize/manuscripts` | all three | Lists the books. A publisher sees only their own |
| `POST …/manuscripts/:id/withdraw` | its publisher | Ends the judges' access. The book stays traceable |
| `POST …/manuscripts/:id/copy` | judge | Accepts tracing, and has a copy issued |
| `GET …/manuscripts/:id/copy` | judge | Downloads that copy, or a byte `Range` of it |
| `POST …/manuscripts/:id/trace` | secretary | Says which copies fit an `excerpt` |
| `GET /healthz` | anyone | Says whether the server is ready |

Lists take `?limit=`, and `?from=` with the previous page's `next`.

## Reading a trace

A copy fits if it contains the excerpt, where any run of spaces, tabs and line breaks counts as one
space. Each of `fits` has the `judge`, and the first such `passage` in that copy: its bytes from
`start` up to `end`, its `line`, how many `spots` it covers, and whether it `appears_again`.

| `verdict` | Meaning |
|-|-|
| `identified` | Just one of the `copies_checked` fits |
| `inconclusive` | Several fit, and all are listed. Or only one copy has been issued, and the excerpt would also fit with the other variant at every spot |
| `no_match` | None fits. If the leak was retyped, try a part that has no mistakes |

An unedited excerpt that covers 15 spots normally tells all copies apart, unless the book repeats
the passage. A fit is evidence about a copy, and not proof of who leaked it: an excerpt whose variants
were changed, or mixed from several copies, may fit another copy by chance. That's less likely the
more `spots` it covers. The secretary is trusted, since they can appoint anyone as a judge.

## Limits

A book has 8 to 50,000 spots, up to 4 MiB of text and variants, and up to 128 copies. A spot is
refused unless its two readings differ, by more than spacing, before the next spot or the book's end.
A member may start 100 prizes and upload 200 books, and a prize has up to 1,000 seats.

A trace searches every copy. With the largest book and 128 copies, that took 2 to 6 seconds.

## What's proved, and what isn't

**Proved,** for calls that return, and trusting the server library's store and sign-in:
- No route changes or removes a saved text or an issued combination.
- The copy that's assembled for a judge is the saved fixed text, with the variant that their own
  combination picks at each spot. So it's the same each time, and copies differ only at those spots.
- A newly drawn combination differs from each one that it's drawn against at two or more spots of
  every full group of eight.
- Of the copies that it's given, a trace lists exactly those that fit. With several it's always
  inconclusive, with one out of several it's identified, and it's no match only with none.
- If an excerpt is a piece of one of those copies, that copy is listed, and no other is singled out.
- A copy is only issued to, and assembled for, one of the prize's judges, and only its secretary is
  given a trace.

**Checked on every change,** which is otherwise not saved: that a new copy is that far from all of
the book's earlier ones, that only the secretary changes seats, that only publishers save manuscripts,
and the quotas.

**Only tested:**
- That a trace is given all of the book's copies, where it says that a passage is, and its verdict
  when there's only one copy.
- That different combinations never read the same, that there's room for 128, and that they typically
  differ far more than the minimum: at half of the spots for five judges, and over a third for 128.
- The HTTP around it all: that the upload is what's saved, that each route passes on its own caller,
  ranges, the notice, withdrawal, and keeping prizes and rival publishers apart.
- Crashes, disk faults, judges who borrow at the same moment, and the largest book.
