// Books for the tests.
import ./templates { Spot, Template }

// Reads a text such as "a [grey|gray] day".
pub fn template(marked: Str) -> Template {
  pieces = marked.split('[').list()
  spots = pieces[1..].map(piece => {
    (variants, then) = piece.cut(']')
    (first, second) = variants.cut('|')
    Spot { variants: [first, second else panic("no |")], then: then else panic("no ]") }
  })

  Template { opening: pieces[0], spots }
}
