// Weighs the evidence in a leak that may have been cut, retyped or altered.
import bitset { BitSet }
import json { Json }
import ./loose_reading { read_loosely, LooseBook }
import ./marks
import ./searching
import ./tracing { Book, Excerpt, Report }

const max_evidence = 100

// It's quicker to search a book's copies together, but each takes memory.
const copies_at_once = 8

// How many clues a copy `has`. `manuscript` is its book's id.
pub data Holder { manuscript: Text, title: Text, judge: Text, has: Int }

// `held_by` has positions in the examination's `copies`.
pub data Evidence { text: Text, held_by: List<Int> }

// The counts for just the clues that are marks of the first copy's own book. `runner_up` is the
// most that any other copy has.
pub data OwnBook { clues: Size, has: Int, runner_up: Int }

// `likely` means the first of the copies.
pub type Verdict = no_match | likely | inconclusive

pub data Examination {
  verdict: Verdict,
  trace: Report,
  clues: Size,
  copies: List<Holder>,
  own_book: OwnBook,
  evidence: List<Evidence>,
}

pub Examination is Json

pub fn examine(books: [Book], excerpt: Excerpt) -> Examination {
  claim result.trace == tracing.trace_leak(books, excerpt)
  claim (result.verdict is :no_match) == (result.copies.is_empty() and result.trace.fits.is_empty())
  claim (result.verdict is :likely)
    == (singles_out_first(result.trace, result.clues, result.copies) and result.own_book.agrees())

  // If a judge leaks part of their copy, they're listed, and no other copy is likely.
  claim every book in books {
    every leaker in book.loans {
      if book.template.copy_text(leaker.combination).contains(excerpt.trim().bytes) {
        result.trace.lists(book.id, leaker)
          and if result.verdict is :likely {
            result.copies[0].manuscript == book.id and result.copies[0].judge == leaker.judge_name
          }
      }
    }
  }

  claim if books.sum(book => book.fitting(excerpt).size) > 1 { result.verdict is :inconclusive }

  // It quotes nothing but the excerpt.
  claim every clue in result.evidence { read_loosely(excerpt).contains(clue.text) }

  report = tracing.trace_leak(books, excerpt)
  text = read_loosely(excerpt)
  clues = find_clues(books, text)
  tallies = rank(tally(books, clues, book => not book.loans.is_empty()))
  copies = tallies.map(each => each.holder)
  own_book = count_own_clues(books, text, clues.size, copies)
  Examination {
    verdict: weigh(report, clues.size, copies, own_book),
    trace: report,
    clues: clues.size,
    copies,
    own_book,
    evidence: list_evidence(clues, tallies),
  }
}

// The first copy has eight clues and nine tenths of them all, no other is within two clues of it,
// and no other fits.
spec fn singles_out_first(report: Report, clues: Int, copies: [Holder]) -> Bool {
  first = copies.first() else return false
  first.has >= 8
    and 10 * first.has >= 9 * clues
    and (every at in 1..copies.size { copies[at].has < first.has - 2 })
    and report.fits.size <= 1
    and every fit in report.fits {
      fit.manuscript == first.manuscript and fit.judge == first.judge
    }
}

// The same goes for the clues from its own book, so no other upload can make it likely.
spec fn OwnBook.agrees(self) -> Bool {
  @has >= 8 and 10 * @has >= 9 * @clues and @runner_up < @has - 2
}

// Returns the borrowed books' marks that the text contains, by where each first starts, and then
// shortest first. They're cut from the text itself, so that a reply can't show any more of a book.
// They can overlap without limit, so they aren't copied.
fn find_clues(books: [Book], text: Str) -> List<Str> {
  claim every clue in result { text.contains(clue) }

  var places = Set<(Size, Size)>()
  for book in books {
    if book.loans.is_empty() { continue }
    book_marks = marks.of_book(book.template)
    needles = book_marks.map(mark => mark[..])
    searching.each_batch(needles, searcher => {
      searcher.each_found([text], (_, index, end) => places.add((end - needles[index].size, end)))
    })
  }

  var clues = List<Str>()
  for (start, end) in places.keys().sorted() {
    clue = text[start..end]
    prove appears_at(text.bytes, clue.bytes, start)
    clues.push(clue)
  }

  clues
}

// `shown` has the indexes of a copy's clues that are listed as evidence.
type Tally { holder: Holder, shown: BitSet }

// A copy may have a clue from another book, or from another place in its own, so each is searched
// in full. The copies of a book that isn't searched are left with none.
fn tally(books: [Book], clues: [Str], is_searched: fn(Book) -> Bool) -> List<Tally> {
  var tallies = books.flat_map(book => book.loans.map(loan => Tally {
    holder: Holder { manuscript: book.id, title: book.title, judge: loan.judge_name, has: 0 },
    shown: BitSet.new(),
  }))

  searching.each_batch(clues, searcher => {
    var done = 0
    for book in books {
      if not is_searched(book) {
        done += book.loans.size
        continue
      }

      loose_book = LooseBook(book.template)
      for loans in book.loans.chunks(copies_at_once) {
        texts = loans.map(loan => loose_book.assemble(loan.combination))
        searcher.each_found(texts, (which, index, _) => {
          tallies[done + which].holder.has += 1
          if index < max_evidence { tallies[done + which].shown.add(index) }
        })

        done += loans.size
      }
    }
  })

  tallies
}

fn rank(tallies: [Tally]) -> List<Tally> {
  tallies
    .filter(each => each.holder.has > 0)
    .sorted_by(each => (-each.holder.has, each.holder.manuscript[..], each.holder.judge[..]))
}

// `copies` are ranked by all `clue_count` clues.
fn count_own_clues(books: [Book], text: Str, clue_count: Size, copies: [Holder]) -> OwnBook {
  first = copies.first() else return OwnBook { clues: 0, has: 0, runner_up: 0 }
  at = books.find_where(book => book.id == first.manuscript) else panic("a copy has a book")
  clues = find_clues(books[at..at + 1], text)

  // Most leaks have no other book's clues, and then the copies needn't be searched again.
  second = copies.get(1)?.has else 0
  if clues.size == clue_count {
    return OwnBook { clues: clue_count, has: first.has, runner_up: second }
  }

  // The second copy has at least this many of them, so one with fewer clues in all can't overtake
  // it.
  at_least = second - (clue_count - clues.size)
  contenders = Set.of(copies.filter(each => each.has >= at_least).map(each => copy each.manuscript))
  var own_book = OwnBook { clues: clues.size, has: 0, runner_up: 0 }
  for Tally { holder, .. } in tally(books, clues, book => contenders.has(book.id)) {
    if holder.manuscript == first.manuscript and holder.judge == first.judge {
      own_book.has = holder.has
    } else {
      own_book.runner_up = max(own_book.runner_up, holder.has)
    }
  }

  own_book
}

fn list_evidence(clues: [Str], tallies: [Tally]) -> List<Evidence> {
  List.filled_by(min(clues.size, max_evidence), index => Evidence {
    text: clues[index],
    held_by: List.filled_by(tallies.size, at => at).filter(at => tallies[at].shown.has(index)),
  })
}

const min_clues = 8
const min_lead = 3

fn weigh(report: Report, clues: Size, copies: [Holder], own_book: OwnBook) -> Verdict {
  claim (result is :no_match) == (copies.is_empty() and report.fits.is_empty())
  claim (result is :likely) == (singles_out_first(report, clues, copies) and own_book.agrees())

  first = copies.first() else return if report.fits.is_empty() { :no_match } else { :inconclusive }
  is_only_fit = match report.fits {
    [] => true
    [fit] => fit.manuscript == first.manuscript and fit.judge == first.judge
    else => false
  }

  runner_up = copies[1..].map(other => other.has).max() else 0
  is_likely = stands_out(clues, first.has, runner_up)
    and stands_out(own_book.clues, own_book.has, own_book.runner_up)
    and is_only_fit

  if is_likely { :likely } else { :inconclusive }
}

fn stands_out(clues: Size, has: Int, runner_up: Int) -> Bool {
  has >= min_clues and has - runner_up >= min_lead and 10 * (clues - has) <= clues
}
