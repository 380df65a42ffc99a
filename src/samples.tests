// Books and loans for the tests.
import ./combinations { Combination }
import ./state { Loan }
import ./templates { Spot, Template }
import ./tracing { Book }

// README's book, which has eight spots.
pub const salt = """
  The ferry came out of a [grey|gray] dawn, [toward|towards] the [harbour|harbor] wall, [among|amongst] patched, tarred[,|] and painted boats.
  [Someone|Somebody] rang a bell, [though|although] [no one|nobody] looked up.
  """

// It has 18 spots, which are two full groups and part of a third.
pub const story = """
  Nobody on the island had expected the ferry.
  It came out of a [grey|gray] dawn, [toward|towards] the [harbour|harbor] wall,
  [among|amongst] boats that were patched, tarred[,|] and [all right|alright] for one more year.
  Zoë had [dreamed|dreamt] of it [while|whilst] the café was shut.
  Her [neighbour|neighbor] [leaned|leant] on the rail [until|till] the ropes were fast,
  and [afterward|afterwards] said that it [smelled|smelt] of [burned|burnt] sugar.
  [Someone|Somebody] rang a bell, [though|although] [no one|nobody] turned [round|around].
  """

// It has 32 spots, whose marks are all different.
pub const tide = "We didn’t like the "
  + List
    .filled_by(32, day => "[grey|gray] sea on day {day.zero_pad(2)}, and we didn’t like the ")
    .join("")

// Every character that Unicode calls white space.
pub const spaces: List<Char> = List
  .filled_by(0x3001, n => Char.of(u32(n)))
  .filter_map(char => char)
  .filter(char => char.is_space())

// Reads a text such as "a [grey|gray] day".
pub fn template(marked: Str) -> Template {
  pieces = marked.split('[').list()
  spots = pieces[1..].map(piece => {
    (variants, then) = piece.cut(']')
    (first, second) = variants.cut('|')
    Spot { variants: [first, second else panic("no |")], then: then else panic("no ]") }
  })

  Template { opening: pieces[0], spots }
}

pub fn loan(judge: Str, take patterns: List<u8>) -> Loan {
  Loan { judge_name: judge, combination: Combination { patterns }, issued_at: Moment.epoch() }
}

// An uploaded book, as a trace or an examination is given it.
pub fn edition(id: Str, marked: Str, loans: [Loan]) -> Book {
  Book { id, title: "Edition {id}", template: Frozen.of(template(marked)), loans }
}

pub fn text_of(book: Book, lent: Loan) -> Text {
  book.template.assemble(lent.combination).into_text() else panic("not UTF-8")
}

// Spaces, invisible characters, accents in any order, and the letters of a Korean syllable.
const awkward: List<Text> = [
  "",
  "e",
  "\u{e9}",
  "’",
  " ",
  "\n",
  "\u{2000}",
  "\u{200b}",
  "\u{34f}",
  "\u{301}",
  "\u{302}",
  "\u{323}",
  "\u{344}",
  "\u{1112}",
  "\u{1161}",
  "\u{11ab}",
]

pub type AwkwardLetter = Int where 0 <= it < 16

pub fn spell_awkward(letters: [AwkwardLetter]) -> Text {
  letters.map(letter => awkward[letter]).join("")
}
