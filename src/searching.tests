import random

// The index of each needle that's found, and where it first ends.
fn search(needles: [Str], text: Str, max_bytes: Size = max_batch_bytes) -> List<(Size, Size)> {
  var ends = List<(Size, Size)>()
  each_batch(
    needles,
    searcher => searcher.each_found([text], (_, index, end) => ends.push((index, end))),
    max_bytes,
  )

  ends.sorted()
}

fn search_one_by_one(needles: [Str], text: Str) -> List<(Size, Size)> {
  var ends = List<(Size, Size)>()
  for index, needle in needles {
    if text.bytes.find_bytes(needle) is some(at) { ends.push((index, at + needle.size)) }
  }

  ends
}

test "needles are found where they overlap, nest, repeat, or touch the text's edges" {
  needles: List<Str> = [
    "the grey sea on day 07",
    "the grey sea on day 08",
    "the grey sea on ",
    "grey sea on day 07",
    "on day 07, the grey sea on ",
    "grey sea on day 07",
  ]

  expect search(needles, "the grey sea on day 07, the grey sea on ")
    == [(0, 22), (2, 16), (3, 22), (4, 40), (5, 22)]

  expect search(needles, each("", "the grey sea on")).is_empty()
  expect search([], "the grey sea on day 07").is_empty()
}

// It's mostly one letter, so that needles share long beginnings and endings.
fn draw_text(edit rng: random.Rng, size: Size, rarity: Size) -> Text {
  letters = List.filled_by(size, _ => if rng.below(rarity) > 0 { 0 } else { 1 + rng.below(2) })
  letters.map(letter => ["a", "b", "\0"][letter]).join("")
}

test "it agrees with searching for one needle at a time, whatever the batches" (seed: u64) {
  var rng = random.new(seed)
  rarity = 2 + rng.below(20)
  (text, other) = (draw_text(edit rng, 200, rarity), draw_text(edit rng, 200, rarity))
  needles = List.filled_by(40, index => {
    source = if index % 2 == 0 { text[..] } else { other[..] }
    size = window + rng.below(24)
    source[rng.below(201 - size)..][..size]
  })

  for max_bytes in [0, 100, max_batch_bytes] {
    expect search(needles, text, max_bytes) == search_one_by_one(needles, text)
  }
}

test "texts that are searched together each keep their own place from turn to turn" {
  needle = "the grey sea on day 07"
  texts = List.filled_by(50, n => "-".repeat(turn_bytes - 20 + n) + needle) + ["", "sea on day 07"]
  var ends = List<(Size, Size)>()
  each_batch([needle], searcher => {
    searcher.each_found(texts, (which, _, end) => ends.push((which, end)))
  })

  expect ends.sorted() == List.filled_by(50, n => (Size(n), Size(texts[n].size)))
}
