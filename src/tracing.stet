// Works out which copies could explain an excerpt.
//
// It assembles and searches every copy in full. Finding the passage once and reading its spots
// would be faster, but could miss a copy that has the same words somewhere else.
part proofs/tracing

import json { Json }
import ./combinations { Combination }
import ./spaces { plain }
import ./spacing
import ./state { Loan }
import ./templates { Template }

pub type Excerpt = Text where not it.is_blank(), "can't be blank"

// Where an excerpt first appears in one copy. It's the bytes from `start` up to `end`, and begins
// on `line`, counting from 1. `spots` counts those that are wholly inside it.
pub data Passage { start: Size, end: Size, line: Int, spots: Int, appears_again: Bool }

pub data Fit { judge: Text, passage: Passage }
pub type Verdict = no_match | identified | inconclusive
pub data Report { verdict: Verdict, copies_checked: Int, fits: List<Fit> }
pub Report is Json

// A copy explains an excerpt if it has the same words in a row, however they're spaced.
pub spec fn explains(copy_text: [u8], excerpt: Str) -> Bool {
  spacing.reading(plain(copy_text)).contains(spacing.words(excerpt))
}

// What a passage tells the secretary, in terms of the bytes that the judge downloaded.
pub spec fn Passage.is_true_of(
  self,
  template: Template,
  combination: Combination,
  wanted: [u8],
) -> Bool {
  text = template.copy_text(combination)
  @is_first_place(plain(text), wanted)
    and @line == 1 + text[..@start].count_of('\n')
    and @spots == template.spots_within(combination, @start, @end)
    and @appears_again == appears_after(plain(text), wanted, @start)
}

spec fn Passage.is_first_place(self, text: [u8], wanted: [u8]) -> Bool {
  spacing.reads_as(text, @start, @end, wanted) and every start in 0..@start {
    every end in 0..=text.size { not spacing.reads_as(text, start, end, wanted) }
  }
}

spec fn appears_after(text: [u8], wanted: [u8], position: Int) -> Bool {
  any start in position + 1..text.size {
    any end in 0..=text.size { spacing.reads_as(text, start, end, wanted) }
  }
}

spec fn is_trimmed(wanted: [u8]) -> Bool {
  wanted.size > 0 and wanted[0] != ' ' and wanted[wanted.size - 1] != ' '
}

pub fn investigate(template: Template, loans: [Loan], excerpt: Excerpt) -> Report {
  spec fitting = loans.filter(loan => explains(template.copy_text(loan.combination), excerpt))
  claim result.fits.map(fit => fit.judge) == fitting.map(loan => loan.judge_name)
  claim result.copies_checked == loans.size
  claim result.fits.size == fitting.size and every i, fit in result.fits {
    fit.passage.is_true_of(template, fitting[i].combination, spacing.words(excerpt))
  }

  claim (result.verdict is :no_match) == result.fits.is_empty()
  claim if result.fits.size > 1 { result.verdict is :inconclusive }
  claim if result.fits.size == 1 and loans.size > 1 { result.verdict is :identified }
  claim if result.fits.size == 1 and loans.size == 1 {
    (result.verdict is :inconclusive)
      == explains(template.copy_text(loans[0].combination.opposite()), excerpt)
  }

  // Nobody is singled out by words that any copy would have, even the only judge so far.
  claim if result.verdict is :identified {
    any other: Combination { not explains(template.copy_text(other), excerpt) }
  }

  // If a judge leaks part of their copy, they're listed, and nobody else is singled out.
  claim every leaker in loans {
    if template.copy_text(leaker.combination).contains(excerpt.trim().bytes) {
      result.fits.map(fit => fit.judge).has(leaker.judge_name)
        and (result.verdict is :inconclusive or result.fits.size == 1)
    }
  }

  prove every loan in loans {
    if template.copy_text(loan.combination).contains(excerpt.trim().bytes) {
      explains(template.copy_text(loan.combination), excerpt)
    }
  } by {
    spacing.pieces_survive(template.copy_text(loan.combination), excerpt)
  }

  wanted = spacing.collapse(spaces.make_plain(excerpt).trim())
  if wanted.is_empty() { panic("an excerpt isn't blank") }
  proof excerpt_is_trimmed(excerpt)
  plain_template = template.with_plain_spaces()
  var fits = List<Fit>()
  for done, loan in loans {
    spec so_far =
      loans[..done].filter(each => explains(template.copy_text(each.combination), excerpt))

    invariant fits.map(fit => fit.judge) == so_far.map(each => each.judge_name)
    invariant fits.size == so_far.size and every i, fit in fits {
      fit.passage.is_true_of(template, so_far[i].combination, wanted)
    }

    if locate(template, plain_template, loan.combination, wanted) is some(passage) {
      fits.push(Fit { judge: loan.judge_name, passage })
    }
  }

  verdict: Verdict = match fits.size {
    0 => :no_match
    1 if loans.size > 1 => :identified

    // While there's only one copy, it's the only fit even for words that every copy would have. So
    // it's compared with a copy that has the other variant at every spot.
    1 if locate(template, plain_template, loans[0].combination.opposite(), wanted) is none =>
      :identified
    else => :inconclusive
  }

  Report { verdict, copies_checked: loans.size, fits }
}

fn locate(
  template: Template,
  plain_template: Template,
  combination: Combination,
  wanted: [u8],
) -> Passage? {
  proved require plain_template.copy_text(combination) == plain(template.copy_text(combination))
  claim (result is not none)
    == spacing.reading(plain(template.copy_text(combination))).contains(wanted)
  claim if result is some(passage) and is_trimmed(wanted) {
    passage.is_true_of(template, combination, wanted)
  }

  text = plain_template.assemble(combination)
  collapsed = spacing.collapse(text)
  at = try collapsed.find_bytes(wanted)
  start = spacing.original_position(text, collapsed, at)
  end = spacing.original_position(text, collapsed, at + wanted.size - 1) + 1
  proof if is_trimmed(wanted) {
    spacing.match_in_original(text, wanted, at, start, end - 1)
    no_earlier_place(text, wanted, at, start)
    later_places(text, wanted, at, start)
    spaces.line_feeds_are_kept(template.copy_text(combination), start)
  }

  Passage {
    start,
    end,
    line: 1 + text[..start].count(byte => byte == '\n'),
    spots: template.count_spots_within(combination, start, end),
    appears_again: collapsed[at + 1..].contains(wanted),
  }
}
