// Weighs the evidence in a leak that may have been cut, retyped or altered.
import bitset { BitSet }
import json { Json }
import ./loose_reading { read_loosely, LooseBook }
import ./marks
import ./searching { Searcher }
import ./tracing { Book, Excerpt, Report }

const max_evidence = 100

// It's quicker to search a book's copies together, but each takes memory.
const copies_at_once = 8

// How many clues a copy `has`. `manuscript` is its book's id.
pub data Holder { manuscript: Text, title: Text, judge: Text, has: Int }

// `held_by` has positions in the examination's `copies`.
pub data Evidence { text: Text, held_by: List<Int> }

// The counts for just the clues that are marks of the first copy's own book. `runner_up` is the
// most that any other copy has.
pub data OwnBook { clues: Size, has: Int, runner_up: Int }

// `likely` means the first of the copies.
pub type Verdict = no_match | likely | inconclusive

pub data Examination {
  verdict: Verdict,
  trace: Report,
  clues: Size,
  copies: List<Holder>,
  own_book: OwnBook,
  evidence: List<Evidence>,
}

pub Examination is Json

pub fn examine(books: [Book], excerpt: Excerpt) -> Examination {
  claim result.trace == tracing.trace_leak(books, excerpt)
  claim (result.verdict is :no_match) == (result.copies.is_empty() and result.trace.fits.is_empty())
  claim (result.verdict is :likely)
    == (singles_out_first(result.trace, result.clues, result.copies)
      and result.own_book.singles_out_first())

  // If a judge leaks part of their copy, they're listed, and no other copy is likely.
  claim every book in books {
    every leaker in book.loans {
      if book.template.copy_text(leaker.combination).contains(excerpt.trim().bytes) {
        result.trace.lists(book.id, leaker)
          and if result.verdict is :likely {
            result.copies[0].manuscript == book.id and result.copies[0].judge == leaker.judge_name
          }
      }
    }
  }

  claim if books.sum(book => book.fitting(excerpt).size) > 1 { result.verdict is :inconclusive }

  // It quotes nothing but the excerpt.
  claim every clue in result.evidence { read_loosely(excerpt).contains(clue.text) }

  report = tracing.trace_leak(books, excerpt)
  text = read_loosely(excerpt)
  borrowed = borrowed_books(books)
  clues = find_clues(borrowed, text)
  tallies = rank(tally(borrowed, clues))
  copies = tallies.map(each => each.holder)
  own_book = count_own_clues(borrowed, text, clues.size, copies)
  Examination {
    verdict: weigh(report, clues.size, copies, own_book),
    trace: report,
    clues: clues.size,
    copies,
    own_book,
    evidence: list_evidence(clues, tallies),
  }
}

// The first copy has eight clues and nine tenths of them all, no other is within two clues of it,
// and no other fits.
spec fn singles_out_first(report: Report, clues: Int, copies: [Holder]) -> Bool {
  first = copies.first() else return false
  first.has >= 8
    and 10 * first.has >= 9 * clues
    and (every at in 1..copies.size { copies[at].has < first.has - 2 })
    and report.fits.size <= 1
    and every fit in report.fits {
      fit.manuscript == first.manuscript and fit.judge == first.judge
    }
}

// The first copy's counts pass those tests on its own book's clues too, so no other upload can make
// it likely.
spec fn OwnBook.singles_out_first(self) -> Bool {
  @has >= 8 and 10 * @has >= 9 * @clues and @runner_up < @has - 2
}

// Only these give clues. They aren't copied, since a large prize's loans take a lot of memory.
fn borrowed_books(books: [Book]) -> List<read Book> {
  var borrowed = List<read Book>()
  for book in books {
    if not book.loans.is_empty() { borrowed.push(book) }
  }

  borrowed
}

// Returns the books' marks that the text contains, by where each first starts, and then
// shortest first. They're cut from the text itself, so that a reply can't show any more of a book.
// They can overlap without limit, so they aren't copied.
fn find_clues(books: [read Book], text: Str) -> List<Str> {
  claim every clue in result { text.contains(clue) }

  var places = Set<(Size, Size)>()
  for book in books {
    book_marks = marks.of_book(book.template)
    needles = book_marks.map(mark => mark[..])
    searching.each_batch(needles, searcher => {
      searcher.each_found([text], (_, index, end) => places.add((end - needles[index].size, end)))
    })
  }

  var clues = List<Str>()
  for (start, end) in places.keys().sorted() {
    clue = text[start..end]
    prove appears_at(text.bytes, clue.bytes, start)
    clues.push(clue)
  }

  clues
}

// `shown` has the indexes of a copy's clues that are listed as evidence.
type Tally { holder: Holder, shown: BitSet }

// A copy may have a clue from another book, or from another place in its own, so each is searched
// in full.
fn tally(books: [read Book], clues: [Str]) -> List<Tally> {
  var by_book = books.map(book => book.loans.map(loan => Tally {
    holder: Holder { manuscript: book.id, title: book.title, judge: loan.judge_name, has: 0 },
    shown: BitSet.new(),
  }))

  searching.each_batch(clues, searcher => {
    for at, book in books { search_copies(book, searcher, edit by_book[at]) }
  })

  by_book.flat_map(tallies => tallies)
}

// Adds the searcher's clues to the tally of each of the book's copies that has them.
fn search_copies(book: Book, searcher: Searcher, edit tallies: [Tally]) {
  loose_book = LooseBook(book.template)
  for from in 0..book.loans.size by copies_at_once {
    loans = book.loans[from..].first_items(copies_at_once)
    texts = loans.map(loan => loose_book.assemble(loan.combination))
    searcher.each_found(texts, (which, clue, _) => {
      tallies[from + which].holder.has += 1
      if clue < max_evidence { tallies[from + which].shown.add(clue) }
    })
  }
}

fn rank(tallies: [Tally]) -> List<Tally> {
  tallies
    .filter(each => each.holder.has > 0)
    .sorted_by(each => (-each.holder.has, each.holder.manuscript[..], each.holder.judge[..]))
}

// `copies` are ranked by all `clue_count` clues.
fn count_own_clues(books: [read Book], text: Str, clue_count: Size, copies: [Holder]) -> OwnBook {
  first = copies.first() else return OwnBook { clues: 0, has: 0, runner_up: 0 }
  own_clues = find_clues(books.filter(book => book.id == first.manuscript), text)
  var own_book = OwnBook { clues: own_clues.size, has: 0, runner_up: 0 }
  for holder in recount_leaders(books, copies, own_clues, clue_count - own_clues.size) {
    if holder.manuscript == first.manuscript and holder.judge == first.judge {
      own_book.has = holder.has
    } else {
      own_book.runner_up = max(own_book.runner_up, holder.has)
    }
  }

  own_book
}

// Counts the ranked `copies` again, on the clues that are `kept` once some have been `dropped`. The
// result has the first copy and the best of the others. To save time, it may leave out the rest.
fn recount_leaders(
  books: [read Book],
  copies: [Holder],
  kept: [Str],
  dropped: Int,
) -> List<Holder> {
  // Most leaks have no other book's clues, and then no count changes.
  if dropped == 0 { return copies.first_items(2) }

  // The second copy keeps at least this many, so one that had fewer to begin with can't overtake
  // it.
  at_least = (copies.get(1)?.has else 0) - dropped
  contenders = Set.of(copies.filter(each => each.has >= at_least).map(each => copy each.manuscript))
  tally(books.filter(book => contenders.has(book.id)), kept).map(each => each.holder)
}

fn list_evidence(clues: [Str], tallies: [Tally]) -> List<Evidence> {
  List.filled_by(min(clues.size, max_evidence), index => Evidence {
    text: clues[index],
    held_by: List.filled_by(tallies.size, at => at).filter(at => tallies[at].shown.has(index)),
  })
}

const min_clues = 8
const min_lead = 3

fn weigh(report: Report, clues: Size, copies: [Holder], own_book: OwnBook) -> Verdict {
  claim (result is :no_match) == (copies.is_empty() and report.fits.is_empty())
  claim (result is :likely)
    == (singles_out_first(report, clues, copies) and own_book.singles_out_first())

  first = copies.first() else return if report.fits.is_empty() { :no_match } else { :inconclusive }
  is_only_fit = match report.fits {
    [] => true
    [fit] => fit.manuscript == first.manuscript and fit.judge == first.judge
    else => false
  }

  runner_up = copies[1..].map(other => other.has).max() else 0
  is_likely = stands_out(clues, first.has, runner_up)
    and stands_out(own_book.clues, own_book.has, own_book.runner_up)
    and is_only_fit

  if is_likely { :likely } else { :inconclusive }
}

fn stands_out(clues: Size, has: Int, runner_up: Int) -> Bool {
  has >= min_clues and has - runner_up >= min_lead and 10 * (clues - has) <= clues
}
