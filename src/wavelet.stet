// A wavelet tree in the shape of a Huffman code. It holds a block of symbols in about as many bits
// as that code would, and finds a symbol, or counts one, with a rank for each bit of its code.
//
// Each branch has a bit for every symbol that reaches it, which says which child that goes on to.
import cursor { Cursor }
import ./bits { Bits }
import ./damage { Damage }

// A Huffman code for a block of this size is never longer than this.
const max_size = 1 << 16
const max_code_bits = 22

const symbol_count = 256

// A link below `symbol_count` is a leaf, and is its symbol. The rest number the branches.
type Link = u16

type Branch { sides: Bits, children: [Link; 2] }

// A symbol's path is the side to take at each branch, lowest bit first.
data Leaf { path: u32, count: u32 }

pub type Tree {
  root: Link = 0,
  branches: List<Branch> = [],
  leaves: [Leaf; symbol_count] = [Leaf { path: 0, count: 0 }; symbol_count],
}

// The part of a Huffman code that one branch or leaf covers.
type Shape = leaf(u8) | branch(Shape, Shape)

pub fn Tree.of(symbols: [u8]) -> Tree {
  require 1 <= symbols.size <= max_size

  var tree = Tree {}
  tree.root = tree.grow(huffman_shape(symbols), symbols, 0, 0)
  tree
}

fn huffman_shape(symbols: [u8]) -> Shape {
  var counts = [0; symbol_count]
  for symbol in symbols { counts[symbol] += 1 }

  var forest = List<(Int, Shape)>()
  for symbol, count in counts {
    if count > 0 { forest.push((count, :leaf(u8(symbol)))) }
  }

  loop {
    forest.sort_by(((count, _)) => -count)
    (count, rarest) = forest.pop() else panic("a block isn't empty")
    (next_count, next) = forest.pop() else return rarest
    forest.push((count + next_count, :branch(rarest, next)))
  }
}

// Sets the entry in `sides` of each symbol under this shape.
fn Shape.assign_side(self, side: u8, edit sides: [u8; symbol_count]) {
  match self {
    :leaf(symbol) => sides[symbol] = side
    :branch(left, right) => {
      left.assign_side(side, edit sides)
      right.assign_side(side, edit sides)
    }
  }
}

fn Tree.grow(edit self, shape: Shape, symbols: [u8], path: u32, depth: Int) -> Link {
  match shape {
    :leaf(symbol) => @add_leaf(symbol, path, symbols.size)
    :branch(left, right) => {
      var side_of = [u8(0); symbol_count]
      right.assign_side(1, edit side_of)
      sides = Bits.of(symbols.size, at => side_of[symbols[at]] == 1)

      // Sides are unpredictable, so this splits the symbols by indexing and not by branching.
      zeros = sides.size - sides.ones()
      var split = List.filled(symbols.size, u8(0)), next = [0, zeros]
      for symbol in symbols {
        split[next[side_of[symbol]]] = symbol
        next[side_of[symbol]] += 1
      }

      left_link = @grow(left, split[..zeros], path, depth + 1)
      right_link = @grow(right, split[zeros..], path | (1 << depth), depth + 1)
      @add_branch(Branch { sides, children: [left_link, right_link] })
    }
  }
}

fn Tree.add_leaf(edit self, symbol: u8, path: u32, count: Size) -> Link {
  @leaves[symbol] = Leaf { path, count: u32(count) }
  symbol
}

fn Tree.add_branch(edit self, take branch: Branch) -> Link {
  @branches.push(branch)
  Link(symbol_count + @branches.size - 1)
}

pub fn Tree.count(self, symbol: u8) -> u32 { @leaves[symbol].count }

// Returns how often the symbol occurs before this position.
pub fn Tree.rank(self, symbol: u8, position: Int) -> Int {
  if @count(symbol) == 0 { return 0 }
  var link = @root, at = position, path = @leaves[symbol].path
  while link >= symbol_count {
    branch = @branches[link - symbol_count]
    at = branch.position_in_child(path & 1 == 1, at)
    link = branch.children[path & 1]
    path >>= 1
  }

  at
}

// Returns the symbol at this position, and how often it occurs before that.
pub inline fn Tree.symbol_and_rank(self, position: Int) -> (u8, Int) {
  var link = @root, at = position
  while link >= symbol_count {
    branch = @branches[link - symbol_count]
    is_right = branch.sides.is_set(at)
    at = branch.position_in_child(is_right, at)
    link = branch.children[Int(is_right)]
  }

  (u8(link), at)
}

// A symbol, with its ranks at the two ends of a range.
pub data Span { symbol: u8, from: Int, to: Int }

// Adds a Span for each symbol that occurs in the range. It only visits the branches that have one.
pub fn Tree.add_spans(self, from: Int, to: Int, edit spans: List<Span>) {
  @add_spans_below(@root, from, to, edit spans)
}

fn Tree.add_spans_below(self, link: Link, from: Int, to: Int, edit spans: List<Span>) {
  if from == to { return }
  if link < symbol_count { return spans.push(Span { symbol: u8(link), from, to }) }
  branch = @branches[link - symbol_count]
  (ones_from, ones_to) = (branch.sides.ones_before(from), branch.sides.ones_before(to))
  @add_spans_below(branch.children[0], from - ones_from, to - ones_to, edit spans)
  @add_spans_below(branch.children[1], ones_from, ones_to, edit spans)
}

inline fn Branch.position_in_child(self, is_right: Bool, position: Int) -> Int {
  ones = @sides.ones_before(position)
  [position - ones, ones][Int(is_right)]
}

const leaf_tag = 0
const branch_tag = 1

// A leaf is its tag and its symbol. A branch is its tag, its bits, and then its two children, whose
// sizes are its counts of zeros and ones. No count is saved, so none can disagree with the bits.
pub fn Tree.write(self, edit out: List<u8>) { @write_from(@root, edit out) }

fn Tree.write_from(self, link: Link, edit out: List<u8>) {
  if link < symbol_count { return out.extend([leaf_tag, u8(link)]) }
  branch = @branches[link - symbol_count]
  out.push(branch_tag)
  branch.sides.write(edit out)
  for child in branch.children { @write_from(child, edit out) }
}

pub fn Tree.read(edit input: Cursor, size: Size) -> Tree {
  require 1 <= size <= max_size

  var tree = Tree {}
  tree.root = tree.read_node(edit input, size, 0, 0)
  tree
}

fn Tree.read_node(edit self, edit input: Cursor, size: Size, path: u32, depth: Int) -> Link {
  if size == 0 or depth > max_code_bits { fail Damage.inconsistent }
  match input.u8() {
    wavelet.leaf_tag => {
      symbol = input.u8()
      if @count(symbol) > 0 { fail Damage.inconsistent }
      @add_leaf(symbol, path, size)
    }
    wavelet.branch_tag => {
      sides = Bits.read(edit input, size)
      left = @read_node(edit input, size - sides.ones(), path, depth + 1)
      right = @read_node(edit input, sides.ones(), path | (1 << depth), depth + 1)
      @add_branch(Branch { sides, children: [left, right] })
    }
    else => fail Damage.inconsistent
  }
}
