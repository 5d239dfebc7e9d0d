// Narrows down which of a crowded line's messages could contain a fragment, without reading them
// all again for each one. A message can only contain it if it has all of its pieces of four bytes.
import bitset { BitSet }
import ./diagnostic { Diagnostic }
import ./fit { Demand }

const piece_size = 4

// Pieces are hashed to this many sets, so a sieve takes about 512 bytes for each diagnostic however
// long their messages are.
const set_bits = 12

// With fewer messages or fragments than this, it's about as quick to try every pair.
const crowd = 512

// Each set has the diagnostics whose message has a piece with that hash. They're numbered from the
// line's `first`, to keep the sets small.
pub type Sieve { first: Size, count: Size, sets: List<BitSet> }

// `on_line` has the indexes of a line's diagnostics, in ascending order, and isn't empty.
pub fn Sieve.new(diagnostics: [Diagnostic], on_line: [Size]) -> Sieve {
  claim result.is_for(diagnostics, on_line)

  var sieve = Sieve {
    first: on_line[0],
    count: on_line.size,
    sets: List.filled(1 << set_bits, BitSet.new()),
  }

  for at in on_line { sieve.add(at, diagnostics[at].message) }

  sieve
}

fn Sieve.add(edit self, at: Size, message: Str) {
  claim @has(at, message)
  claim every other: Size, piece: u32 {
    if (old self).has_piece(other, piece) { @has_piece(other, piece) }
  }

  for start in 0..message.size - piece_size + 1 {
    @sets[set_of(piece_at(message, start))].add(at - @first)
  }
}

// The indexes of the diagnostics that may contain the fragment, in ascending order, or none if too
// few can be ruled out for that to be worth listing.
pub fn Sieve.sift(self, fragment: Str) -> List<Size>? {
  claim if result is some(left) {
    every at: Size {
      if @has(at, fragment) { left.has(at) }
    }
  }

  if fragment.size < piece_size { return none }
  last = fragment.size - piece_size
  var left = copy @sets[set_of(piece_at(fragment, last))]
  for start in 0..last by piece_size {
    invariant every at: Size {
      if @has(at, fragment) { left.has(at - @first) }
    }

    left.retain_all(@sets[set_of(piece_at(fragment, start))])
  }

  if left.count() > @count / 2 { return none }
  left.list().map(bit => @first + bit)
}

fn piece_at(text: Str, start: Size) -> u32 {
  text.bytes.le32(start) else panic("the piece is inside the text")
}

fn set_of(piece: u32) -> Size { Size((piece *% 0x9e3779b1) >> (32 - set_bits)) }

// Returns a sieve for each line where one saves more time than it takes to make, which is about
// that of searching the line once for each byte of a message. A demand's columns rule out most
// diagnostics before their messages are read, so only those without any count.
pub fn sieves_for(
  demands: [Demand],
  diagnostics: [Diagnostic],
  by_line: Map<Int, List<Size>>,
) -> Map<Int, Sieve> {
  claim are_sieves_for(result, diagnostics, by_line)

  var sieves = Map<Int, Sieve>(), sought = Map<Int, Set<Str>>()
  for line, on_line in by_line {
    if on_line.size >= crowd { sought[line] = Set() }
  }

  for demand in demands {
    if demand.columns is not none { continue }
    if edit sought.get(demand.line) is some(fragments) { fragments.add(demand.fragment) }
  }

  for line, fragments in sought {
    on_line = by_line.get(line) else panic("it has diagnostics")
    usual_size = on_line.sum(at => diagnostics[at].message.size) / on_line.size
    if fragments.size >= crowd + usual_size { sieves[line] = Sieve.new(diagnostics, on_line) }
  }

  sieves
}

pub spec fn are_sieves_for(
  sieves: Map<Int, Sieve>,
  diagnostics: [Diagnostic],
  by_line: Map<Int, List<Size>>,
) -> Bool {
  every line, sieve in sieves {
    by_line.get(line) is some(on_line) and sieve.is_for(diagnostics, on_line)
  }
}

pub spec fn Sieve.is_for(self, diagnostics: [Diagnostic], on_line: [Size]) -> Bool {
  every at in on_line { at < diagnostics.size and @has(at, diagnostics[at].message) }
}

// The diagnostic is in the set of each of the text's pieces.
pub spec fn Sieve.has(self, at: Size, text: Str) -> Bool {
  every start in 0..text.size {
    if text.bytes.le32(start) is some(piece) { @has_piece(at, piece) }
  }
}

spec fn Sieve.has_piece(self, at: Size, piece: u32) -> Bool {
  @sets.get(set_of(piece)) is some(set) and set.has(at - @first)
}

// Each of a fragment's pieces is one of the message's, so sifting never loses that message.
pub proof fn has_fragment(sieve: Sieve, at: Size, message: Str, fragment: Str) {
  require sieve.has(at, message), message.contains(fragment)
  claim sieve.has(at, fragment)
}
