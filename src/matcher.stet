// Finds many byte strings in one pass, with an Aho-Corasick automaton. The tables of
// extra/multi_search take hundreds of bytes for each byte of a needle, and a secret can be a whole
// key store, so this one keeps its edges in a map.

type Node {
  fallback: Int,  // the node for the longest proper suffix that's also the start of a needle
  needle: Int?,   // the longest needle that ends here
}

pub type Matcher { nodes: List<Node>, edges: Map<Int, Int>, sizes: List<Int> }

pub data Match { start: Int, end: Int, needle: Int }

const root = 0

fn edge(node: Int, byte: u8) -> Int { node * 256 + byte }

// The needles have to differ from each other.
pub fn Matcher.new(needles: [List<u8>]) -> Matcher {
  require every needle in needles { not needle.is_empty() }

  var matcher = Matcher {
    nodes: [Node { fallback: root, needle: none }],
    edges: Map(),
    sizes: needles.map(needle => Int(needle.size)),
  }

  // All the needles grow a byte at a time, so a node's fallback is complete before it's needed.
  var growing = List.filled_by(needles.size, needle => (needle, root)), depth = 0
  while not growing.is_empty() {
    for edit entry in growing {
      needle = entry.0
      entry.1 = matcher.grow(entry.1, needles[needle][depth])
      if needles[needle].size == depth + 1 { matcher.nodes[entry.1].needle = needle }
    }

    depth += 1
    growing.retain(((needle, _)) => needles[needle].size > depth)
  }

  matcher
}

fn Matcher.grow(edit self, parent: Int, byte: u8) -> Int {
  if @edges.get(edge(parent, byte)) is some(child) { return child }

  fallback = if parent == root { root } else { @step(@nodes[parent].fallback, byte) }
  @edges[edge(parent, byte)] = @nodes.size
  @nodes.push(Node { fallback, needle: @nodes[fallback].needle })
  @nodes.size - 1
}

fn Matcher.step(self, from: Int, byte: u8) -> Int {
  var node = from
  loop {
    if @edges.get(edge(node, byte)) is some(child) { return child }
    if node == root { return root }
    node = @nodes[node].fallback
  }
}

// Returns the longest match that ends at each offset. Every other match lies inside one of those.
pub fn Matcher.find_all(self, text: [u8]) -> List<Match> {
  var matches = List<Match>(), node = root
  for at, byte in text {
    node = @step(node, byte)
    if @nodes[node].needle is some(needle) {
      matches.push(Match { start: at + 1 - @sizes[needle], end: at + 1, needle })
    }
  }

  matches
}
