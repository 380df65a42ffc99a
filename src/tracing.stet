// Works out which copies could explain an excerpt.
//
// It assembles and searches every copy in full. Finding the passage once and reading its spots
// would be faster, but could miss a copy that has the same words somewhere else.
part proofs/tracing

import json { Json }
import ./collapsing
import ./combinations { Combination }
import ./loose_reading { read_loosely, LooseBook }
import ./state { Loan }
import ./templates { Template }
import ./unicode_spaces { plain }

pub type Excerpt = Text where not it.is_blank(), "can't be blank"

// Where an excerpt first appears in one copy. It's the bytes from `start` up to `end`, and begins
// on `line`, counting from 1. `spots` counts those that are wholly inside it.
pub data Passage { start: Size, end: Size, line: Int, spots: Int, appears_again: Bool }

// One upload, and every copy of it that has been issued.
pub data Book { id: Text, title: Text, template: Frozen<Template>, loans: List<Loan> }

// `manuscript` is the book's id.
pub data Fit { manuscript: Text, title: Text, judge: Text, passage: Passage }

// A copy that doesn't fit, but has the excerpt once both are read loosely.
pub data Near { manuscript: Text, title: Text, judge: Text }

pub type Verdict = no_match | identified | inconclusive
pub data Report { verdict: Verdict, copies_checked: Int, fits: List<Fit>, near: List<Near> }
pub Report is Json

// A copy explains an excerpt if it has the same words in a row, however they're spaced.
pub spec fn explains(copy_text: [u8], excerpt: Str) -> Bool {
  collapsing.reading(plain(copy_text)).contains(collapsing.words(excerpt))
}

// What a passage tells the secretary, in terms of the bytes that the judge downloaded.
pub spec fn Passage.is_true_of(
  self,
  template: Template,
  combination: Combination,
  words: [u8],
) -> Bool {
  text = template.copy_text(combination)
  @is_first_place(plain(text), words)
    and @line == 1 + text[..@start].count_of('\n')
    and @spots == template.spots_within(combination, @start, @end)
    and @appears_again == appears_after(plain(text), words, @start)
}

spec fn Passage.is_first_place(self, text: [u8], words: [u8]) -> Bool {
  collapsing.reads_as(text, @start, @end, words) and every start in 0..@start {
    every end in 0..=text.size { not collapsing.reads_as(text, start, end, words) }
  }
}

spec fn appears_after(text: [u8], words: [u8], position: Int) -> Bool {
  any start in position + 1..text.size {
    any end in 0..=text.size { collapsing.reads_as(text, start, end, words) }
  }
}

spec fn is_trimmed(words: [u8]) -> Bool {
  words.size > 0 and words[0] != ' ' and words[words.size - 1] != ' '
}

// The book's copies that explain the excerpt.
pub spec fn Book.fitting(self, excerpt: Str) -> [Loan] {
  @loans.filter(loan => explains(@template.copy_text(loan.combination), excerpt))
}

// While a book has only one copy, that's its only fit even for words that any copy would have. So
// it's compared with a copy that has the other variant at every spot.
spec fn Book.is_in_doubt(self, excerpt: Str) -> Bool {
  @loans.size == 1 and explains(@template.copy_text(@loans[0].combination.opposite()), excerpt)
}

spec fn Fit.is_true_of(self, book: Book, loan: Loan, excerpt: Str) -> Bool {
  @manuscript == book.id
    and @title == book.title
    and @judge == loan.judge_name
    and @passage.is_true_of(book.template, loan.combination, collapsing.words(excerpt))
}

pub spec fn Report.lists(self, id: Str, loan: Loan) -> Bool {
  any fit in @fits { fit.manuscript == id and fit.judge == loan.judge_name }
}

// A leak from one book can fit a copy of another, such as an earlier edition, so all are searched.
pub fn trace_leak(books: [Book], excerpt: Excerpt) -> Report {
  claim result.copies_checked == books.sum(book => book.loans.size)
  claim result.fits.size == books.sum(book => book.fitting(excerpt).size)
  claim every book in books {
    every loan in book.fitting(excerpt) { result.lists(book.id, loan) }
  }

  // Each book's fits follow those of the books before it.
  claim every at, book in books {
    every i, loan in book.fitting(excerpt) {
      result.fits.get(books[..at].sum(earlier => earlier.fitting(excerpt).size) + i) is some(fit)
        and fit.is_true_of(book, loan, excerpt)
    }
  }

  claim (result.verdict is :no_match) == result.fits.is_empty()
  claim if result.fits.size > 1 { result.verdict is :inconclusive }
  claim every book in books {
    if result.fits.size == 1 and book.fitting(excerpt).size > 0 {
      (result.verdict is :inconclusive) == (book.is_in_doubt(excerpt) or result.near.size > 0)
    }
  }

  // Nobody is singled out by words that any copy of their book would have, even its only judge.
  claim every book in books {
    if result.verdict is :identified and book.fitting(excerpt).size > 0 {
      any other: Combination { not explains(book.template.copy_text(other), excerpt) }
    }
  }

  // If a judge leaks part of their copy, they're listed, and nobody else is singled out.
  claim every book in books {
    every leaker in book.loans {
      if book.template.copy_text(leaker.combination).contains(excerpt.trim().bytes) {
        result.lists(book.id, leaker) and (result.verdict is :inconclusive or result.fits.size == 1)
      }
    }
  }

  prove every book in books {
    every loan in book.loans {
      if book.template.copy_text(loan.combination).contains(excerpt.trim().bytes) {
        book.fitting(excerpt).has(loan)
      }
    }
  } by {
    collapsing.pieces_survive(book.template.copy_text(loan.combination), excerpt)
  }

  query = Query(excerpt)
  var fits = List<Fit>(), near = List<Near>(), copies_checked = 0, is_in_doubt = false
  for done, book in books {
    invariant if fits.is_empty() { not is_in_doubt }

    // While there's just one fit, any doubt is its own book's.
    invariant every earlier in books[..done] {
      if fits.size == 1 and earlier.fitting(excerpt).size > 0 {
        is_in_doubt == earlier.is_in_doubt(excerpt)
      }
    }

    found = book.search(query)
    fits.extend(found.fits)
    near.extend(found.near)
    copies_checked += book.loans.size
    if found.is_in_doubt { is_in_doubt = true }
  }

  near.sort_by(each => (each.manuscript[..], each.judge[..]))
  Report { verdict: verdict_for(fits.size, near.size, is_in_doubt), copies_checked, fits, near }
}

table verdict_for(fit_count: Size, near_count: Size, is_in_doubt: Bool) -> Verdict {
  0 | _ | _     => :no_match
  1 | 0 | false => :identified
  _ | _ | _     => :inconclusive
}

// An excerpt as it's searched for. A copy that fits has its `words`, and one that's near has its
// `loose_text`. Only claims read `excerpt`.
type Query { excerpt: Str, words: List<u8>, loose_text: Text }
  claim @words == collapsing.words(@excerpt) and is_trimmed(@words)

fn Query.new(excerpt: Excerpt) -> Query {
  claim result.excerpt == excerpt

  words = collapsing.collapse(unicode_spaces.make_plain(excerpt).trim())
  if words.is_empty() { panic("an excerpt isn't blank") }
  proof excerpt_is_trimmed(excerpt)
  Query { excerpt, words, loose_text: read_loosely(excerpt).trim() }
}

// What was found in one book's copies. If none fits, nothing is in doubt.
type Findings { fits: List<Fit> = [], near: List<Near> = [], is_in_doubt: Bool = false }

fn Book.search(self, query: Query) -> Findings {
  spec excerpt = query.excerpt
  spec fitting = @fitting(excerpt)
  claim result.fits.size == fitting.size
    and every i, fit in result.fits { fit.is_true_of(self, fitting[i], excerpt) }

  claim result.is_in_doubt == (fitting.size > 0 and @is_in_doubt(excerpt))

  if @loans.is_empty() { return Findings {} }

  plain_template = @template.with_plain_spaces()
  loose_book = LooseBook(@template)
  var fits = List<Fit>(), near = List<Near>()
  for done, loan in @loans {
    spec so_far =
      @loans[..done].filter(each => explains(@template.copy_text(each.combination), excerpt))

    invariant fits.size == so_far.size
      and every i, fit in fits { fit.is_true_of(self, so_far[i], excerpt) }

    if locate(@template, plain_template, loan.combination, query.words) is some(passage) {
      fits.push(Fit { manuscript: @id, title: @title, judge: loan.judge_name, passage })
    } else if loose_book.has(loan.combination, query.loose_text) {
      near.push(Near { manuscript: @id, title: @title, judge: loan.judge_name })
    }
  }

  is_in_doubt = fits.size == 1
    and @loans.size == 1
    and locate(@template, plain_template, @loans[0].combination.opposite(), query.words) is not none

  Findings { fits, near, is_in_doubt }
}

fn locate(
  template: Template,
  plain_template: Template,
  combination: Combination,
  words: [u8],
) -> Passage? {
  proved require plain_template.copy_text(combination) == plain(template.copy_text(combination))
  claim (result is not none)
    == collapsing.reading(plain(template.copy_text(combination))).contains(words)
  claim if result is some(passage) and is_trimmed(words) {
    passage.is_true_of(template, combination, words)
  }

  text = plain_template.assemble(combination)
  collapsed = collapsing.collapse(text)
  at = try collapsed.find_bytes(words)
  start = collapsing.original_position(text, collapsed, at)
  end = collapsing.original_position(text, collapsed, at + words.size - 1) + 1
  proof if is_trimmed(words) {
    collapsing.match_in_original(text, words, at, start, end - 1)
    no_earlier_place(text, words, at, start)
    later_places(text, words, at, start)
    unicode_spaces.line_feeds_are_kept(template.copy_text(combination), start)
  }

  Passage {
    start,
    end,
    line: 1 + text[..start].count(byte => byte == '\n'),
    spots: template.count_spots_within(combination, start, end),
    appears_again: collapsed[at + 1..].contains(words),
  }
}
