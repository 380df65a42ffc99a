// Finds which of many needles a text contains, in time that's linear whatever they are.
//
// It's Aho-Corasick, where a node is a needle's prefix, but there are no nodes for prefixes shorter
// than `window`. So most of a text only costs a hash and a bit test for each byte. The tables of
// extra/multi_search would take about a gigabyte for the largest book's marks.
import bitset { BitSet }

const window = 16
const turn_bytes = 2048

// A node takes 9 bytes, so this keeps a searcher to about 150 MB, however many needles there are.
const max_batch_bytes = 16 << 20

// Few of a text's windows get through a filter that's this sparse.
const filter_bits_per_needle = 128

type Node = u32
type Window = (u64, u64)

// Where the text so far doesn't end in any node.
const root: Node = 0

// UTF-8 never has this byte.
const end_of_run: u8 = 0xFF

pub type Searcher {
  first_index: Size,
  filter_size: Size,
  filter: BitSet = BitSet.new(),
  starts: Map<Window, Node> = Map(),

  // The nodes that one needle adds are a run, in which `next_byte[node]` leads to `node + 1`.
  next_byte: List<u8> = [end_of_run],
  branches: Map<(Node, u8), Node> = Map(),
  has_branches: BitSet = BitSet.new(),  // Few do, and this is quicker to ask than the Map.

  // For each node, the longest other node that it ends with, and the longest needle.
  fallback: List<Node> = [],
  longest: List<u32> = [],

  // For each needle, the next longest that it ends with. Here and in `longest`, needles count from
  // 1, and 0 means that there's none.
  shorter: List<u32> = [],
}

// Builds one searcher at a time, each for as many of the needles as it has room for.
pub fn each_batch(needles: [Str], visit: fn(Searcher), max_bytes: Size = max_batch_bytes) {
  require needles.all(needle => needle.size >= window)

  var from = 0, bytes = 0
  for at, needle in needles {
    bytes += needle.size
    if needles.get(at + 1) is some(next) and bytes + next.size <= max_bytes { continue }
    visit(Searcher.build(needles[from..at + 1], from))
    (from, bytes) = (at + 1, 0)
  }
}

// Calls `found` once for each text and each needle that it contains, with the text's index, the
// needle's index among all the needles, and where it first ends.
//
// The texts take turns, so that if they're alike, the nodes that one needs are cached for the rest.
pub fn Searcher.each_found(self, texts: [Str], found: fn(Size, Size, Size)) {
  var scans = texts.map(_ => Scan { is_found: List.filled(@shorter.size, false) })
  longest_text = texts.map(text => text.size).max() else return
  for from in window..=longest_text by turn_bytes {
    for which, text in texts {
      @advance(edit scans[which], text.bytes, from, (index, end) => found(which, index, end))
    }
  }
}

// How far the search of one text has got.
type Scan { node: Node = root, is_found: List<Bool> }

// Takes one turn, for the needles that end at `from` or soon after.
fn Searcher.advance(self, edit scan: Scan, text: [u8], from: Size, found: fn(Size, Size)) {
  var node = scan.node
  for end in from..min(from + turn_bytes, text.size + 1) {
    node = @step(node, text, end)
    if node == root { continue }

    // Once a needle has been found, so have all those that it ends with.
    var needle = @longest[node]
    while needle != 0 and not scan.is_found[needle] {
      scan.is_found[needle] = true
      found(@first_index + needle - 1, end)
      needle = @shorter[needle]
    }
  }

  scan.node = node
}

// Returns the longest node that ends at `end`, given the one that ends a byte sooner.
inline fn Searcher.step(self, previous: Node, text: [u8], end: Size) -> Node {
  var node = previous
  while node != root {
    if @child(node, text[end - 1]) is some(child) { return child }
    node = @fallback[node]
  }

  last = window_at(text, end - window)
  if @filter.has(@filter_bit(last)) { @starts.get(last) else root } else { root }
}

inline fn Searcher.child(self, node: Node, byte: u8) -> Node? {
  if @next_byte[node] == byte { return node + 1 }
  if @has_branches.has(node) { @branches.get((node, byte)) } else { none }
}

inline fn window_at(text: [u8], at: Size) -> Window { (text.load_le64(at), text.load_le64(at + 8)) }

inline fn Searcher.filter_bit(self, bytes: Window) -> Size {
  hash = ((bytes.0 *% 0x9E37_79B9_7F4A_7C15) ^ bytes.1) *% 0xBF58_476D_1CE4_E5B9
  (Int(hash >> 32) * @filter_size) >> 32
}

fn Searcher.build(needles: [Str], first_index: Size) -> Searcher {
  var searcher = Searcher { first_index, filter_size: filter_bits_per_needle * needles.size }
  var cursors = List<Cursor>()
  for index, needle in needles {
    cursors.push(Cursor { index, node: searcher.insert(needle.bytes) })
  }

  searcher.link(needles, cursors)
  searcher
}

// Adds the needle's nodes, and returns the first.
fn Searcher.insert(edit self, needle: [u8]) -> Node {
  first = window_at(needle, 0)
  start = @starts.get(first) else {
    run = @add_run(needle[window..])
    @filter.add(@filter_bit(first))
    @starts[first] = run
    return run
  }

  var node = start
  for at in window..needle.size {
    node = @child(node, needle[at]) else {
      run = @add_run(needle[at + 1..])
      @branches[(node, needle[at])] = run
      @has_branches.add(node)
      break
    }
  }

  start
}

// Adds a node, and then another for each of these bytes.
fn Searcher.add_run(edit self, rest: [u8]) -> Node {
  node = Node(@next_byte.size)
  @next_byte.extend(rest)
  @next_byte.push(end_of_run)
  node
}

// The node that one needle has reached.
type Cursor { index: Size, node: Node }

// A node's links come from shorter nodes, so the needles all advance together, a byte at a time.
fn Searcher.link(edit self, needles: [Str], take starts: List<Cursor>) {
  @fallback = List.filled(@next_byte.size, root)
  @longest = List.filled(@next_byte.size, u32(0))
  @shorter = List.filled(needles.size + 1, u32(0))
  var cursors = starts, depth = window
  while not cursors.is_empty() {
    for Cursor { index, node } in cursors {
      if needles[index].size == depth {
        @shorter[index + 1] = @longest[node]
        @longest[node] = u32(index + 1)
      }
    }

    cursors.retain(cursor => needles[cursor.index].size > depth)
    depth += 1
    for edit cursor in cursors {
      needle = needles[cursor.index].bytes
      fallback = @step(@fallback[cursor.node], needle, depth)
      cursor.node = @child(cursor.node, needle[depth - 1]) else panic("the needle was inserted")
      @fallback[cursor.node] = fallback
      @longest[cursor.node] = @longest[fallback]
    }
  }
}
