// Finds many byte strings in one pass, with an Aho-Corasick automaton. The tables of
// extra/multi_search take hundreds of bytes for each byte of a needle, and a secret can be a whole
// key store, so this one keeps its edges in a map.
part proofs/matcher

type Node {
  fallback: Int,  // the node for the longest proper suffix that's also the start of a needle
  needle: Int?,   // the longest needle that ends here
}

type Trie {
  nodes: List<Node> = [Node { fallback: root, needle: none }],
  edges: Map<Int, Int> = Map(),
  needles: ProofOnly<List<List<u8>>>,
  labels: ProofOnly<List<List<u8>>> = proof_only([[]]),  // the bytes that lead to each node
  depth: ProofOnly<Int> = proof_only(0),  // this many bytes of every needle have been added
}

pub type Matcher { trie: Trie, sizes: List<Int> }
  claim is_sound(@trie) and @trie.depth == Int.max_value()
  claim @sizes.size == @trie.needles.size
  claim every index, needle in @trie.needles { 0 < needle.size == @sizes[index] }

pub spec fn Matcher.needles(self) -> [List<u8>] { @trie.needles }

pub data Match { start: Int, end: Int, needle: Int }

pub spec fn Match.is_in(self, text: [u8], needles: [List<u8>]) -> Bool {
  0 <= @start < @end <= text.size
    and 0 <= @needle < needles.size
    and text[@start..@end] == needles[@needle]
}

// The node that a needle has grown to.
data Tip { needle: Int, node: Int }

const root = 0

fn edge(node: Int, byte: u8) -> Int { node * 256 + byte }

// The needles have to differ from each other.
pub fn Matcher.new(needles: [List<u8>]) -> Matcher {
  require every needle in needles { not needle.is_empty() }
  claim result.needles() == needles

  // All the needles grow a byte at a time, so a node's fallback is complete before it's needed.
  var trie = Trie { needles: proof_only(needles) }, depth = 0
  var growing = List.filled_by(needles.size, needle => Tip { needle, node: root })
  while not growing.is_empty() {
    // The automaton is already right for the first `depth` bytes of every needle.
    invariant trie.needles == needles and trie.depth == depth and is_ready_to_grow(trie, growing)

    trie.grow_all(edit growing, needles, depth)
    depth += 1
    growing.retain(tip => needles[tip.needle].size > depth)
  }

  trie.depth = proof_only(Int.max_value())
  Matcher { trie, sizes: needles.map(needle => Int(needle.size)) }
}

// Adds the next byte of each needle that's still growing.
fn Trie.grow_all(edit self, edit growing: List<Tip>, needles: [List<u8>], depth: Int) {
  proved require @needles == needles and @depth == depth
  proved require growing.size > 0 and is_ready_to_grow(self, growing)
  claim is_sound(self) and @needles == needles and @depth == depth + 1
  claim have_grown(self, old growing, growing, growing.size, depth)

  for at in 0..growing.size {
    invariant is_sound(self) and @needles == needles and @depth == depth
    invariant have_grown(self, old growing, growing, at, depth)

    tip = growing[at]
    needle = needles[tip.needle]
    prove needle[..depth + 1] == needle[..depth] + [needle[depth]]
    node = @grow(tip.node, needle[depth])
    if needle.size == depth + 1 { @mark(node, tip.needle) }
    growing[at].node = node
  }

  prove depth < needles[growing[0].needle].size
  @depth = proof_only(depth + 1)
  prove has_starts(self)
}

fn Trie.grow(edit self, parent: Int, byte: u8) -> Int {
  proved require is_sound(self) and has_no_label_over(self, @depth + 1)
  proved require 0 <= parent < @labels.size and @labels[parent].size == @depth
  proved require is_start(@needles, @labels[parent] + [byte])
  claim is_sound(self) and keeps_marks(old self, self)
  claim @labels == old @labels or @labels == old @labels + [(old @labels)[parent] + [byte]]
  claim 0 < result < @labels.size and @labels[result] == (old @labels)[parent] + [byte]

  if @edges.get(edge(parent, byte)) is some(child) { return child }

  spec label = @labels[parent] + [byte]
  prove if parent != root { label[1..] == @labels[parent][1..] + [byte] }
  proof if parent != root { longest_start_grows(@needles, @labels[parent][1..], byte) }
  fallback = if parent == root { root } else { @step(@nodes[parent].fallback, byte) }
  proof same_longest_needle(@needles, label[1..])
  @edges[edge(parent, byte)] = @nodes.size
  @nodes.push(Node { fallback, needle: @nodes[fallback].needle })
  @labels = proof_only(@labels + [label])
  prove has_edges(self)
  prove has_starts(self)
  @nodes.size - 1
}

fn Trie.mark(edit self, node: Int, needle: Int) {
  proved require is_sound(self) and 0 < node < @labels.size
  proved require 0 <= needle < @needles.size and @labels[node] == @needles[needle]
  claim is_sound(self) and keeps_marks(old self, self) and is_marked(self, node)

  @nodes[node].needle = needle
}

fn Trie.step(self, from: Int, byte: u8) -> Int {
  proved require is_sound(self) and 0 <= from < @labels.size and @labels[from].size < @depth
  claim 0 <= result < @labels.size and @labels[result] == next_label(self, from, byte)

  var node = from
  loop {
    invariant next_label(self, node, byte) == next_label(self, from, byte)

    if @edges.get(edge(node, byte)) is some(child) { return child }
    proof falling_back_loses_nothing(self, node, byte)
    if node == root { return root }
    node = @nodes[node].fallback
  }
}

// Returns the longest match that ends at each offset.
pub fn Matcher.find_all(self, text: [u8]) -> List<Match> {
  claim every found in result { found.is_in(text, @needles()) }
  claim misses_none(result, text, text.size, @needles())

  var matches = List<Match>(), node = root
  for at, byte in text {
    invariant @trie.labels[node] == longest_start(@needles(), text[..at])
    invariant misses_none(matches, text, at, @needles())

    proof longest_start_grows(@needles(), text[..at], byte)
    proof same_longest_needle(@needles(), text[..at + 1])
    proof no_longer_needle(@needles(), text, at + 1)
    node = @trie.step(node, byte)
    if @trie.nodes[node].needle is some(needle) {
      matches.push(Match { start: at + 1 - @sizes[needle], end: at + 1, needle })
    }
  }

  matches
}

// Every copy of a needle in the text's first `size` bytes lies inside one of the matches.
pub spec fn misses_none(matches: [Match], text: [u8], size: Int, needles: [List<u8>]) -> Bool {
  every needle in needles {
    every start in 0..text.size {
      if appears_at(text, needle, start) and start + needle.size <= size {
        any found in matches { found.start <= start and found.end == start + needle.size }
      }
    }
  }
}
