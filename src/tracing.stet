// Works out which copies could explain an excerpt.
//
// It assembles and searches every copy in full. Finding the passage once and reading its spots
// would be faster, but could miss a copy that has the same words somewhere else.
import json { Json }
import ./combinations { Combination }
import ./spacing
import ./state { Loan }
import ./templates { Template }

pub type Excerpt = Text where not it.is_blank(), "can't be blank"

// Where an excerpt first appears in one copy. It's the bytes from `start` up to `end`, and begins
// on `line`, counting from 1. `spots` counts those that are wholly inside it.
pub data Passage { start: Size, end: Size, line: Int, spots: Int, appears_again: Bool }

pub data Fit { judge: Text, passage: Passage }
pub type Verdict = no_match | identified | inconclusive
pub data Report { verdict: Verdict, copies_checked: Int, fits: List<Fit> }
pub Report is Json

pub fn investigate(template: Template, loans: [Loan], excerpt: Excerpt) -> Report {
  wanted = spacing.collapse(excerpt.trim())
  var fits = List<Fit>()
  for loan in loans {
    if locate(template, loan.combination, wanted) is some(passage) {
      fits.push(Fit { judge: loan.judge_name, passage })
    }
  }

  verdict: Verdict = match fits.size {
    0 => :no_match
    1 if loans.size > 1 or is_marked(template, loans[0].combination, wanted) => :identified
    else => :inconclusive
  }

  Report { verdict, copies_checked: loans.size, fits }
}

// While there's only one copy, it's the only fit even for words that every copy would have. So it's
// compared with a copy that has the other variant at every spot.
fn is_marked(template: Template, combination: Combination, wanted: [u8]) -> Bool {
  locate(template, combination.opposite(), wanted) is none
}

fn locate(template: Template, combination: Combination, wanted: [u8]) -> Passage? {
  text = template.assemble(combination)
  collapsed = spacing.collapse(text)
  at = try collapsed.find_bytes(wanted)
  start = spacing.original_position(text, collapsed, at)
  end = spacing.original_position(text, collapsed, at + wanted.size - 1) + 1
  Passage {
    start,
    end,
    line: 1 + text[..start].count(byte => byte == '\n'),
    spots: template.count_spots_within(combination, start, end),
    appears_again: collapsed[at + 1..].contains(wanted),
  }
}
