// What the automaton's nodes and edges mean, and why it misses nothing.
part of matcher

spec fn is_start(needles: [List<u8>], text: [u8]) -> Bool {
  any needle in needles { text.is_prefix_of(needle) }
}

// The longest suffix of a text that's the start of a needle.
spec fn longest_start(needles: [List<u8>], text: [u8]) -> [u8] {
  claim result.size <= text.size

  if text.size == 0 or is_start(needles, text) { text } else { longest_start(needles, text[1..]) }
}

// The longest suffix of a text that's a whole needle. It's empty if there's none.
spec fn longest_needle(needles: [List<u8>], text: [u8]) -> [u8] {
  claim result.size <= text.size and result == text[text.size - result.size..]

  if text.size == 0 or needles.has(text) { text } else { longest_needle(needles, text[1..]) }
}

// The label of the node that a search goes to from this one.
spec fn next_label(trie: Trie, node: Int, byte: u8) -> [u8] {
  longest_start(trie.needles, (trie.labels.get(node) else []) + [byte])
}

// A needle that's longer than `depth` may have its node already, and not yet its mark.
spec fn is_sound(trie: Trie) -> Bool {
  has_edges(trie)
    and has_fallbacks(trie)
    and has_starts(trie)
    and every node, label in trie.labels {
      is_marked(trie, node) or (label.size > trie.depth and trie.needles.has(label))
    }
}

// Each node has its own label, and an edge leads to each node whose label has one more byte.
spec fn has_edges(trie: Trie) -> Bool {
  labels = trie.labels
  labels.size == trie.nodes.size
    and labels.size > 0
    and labels[root].size == 0
    and every key, child in trie.edges {
      0 <= key
        and key / 256 < labels.size
        and 0 < child < labels.size
        and labels[child] == labels[key / 256] + [u8(key % 256)]
    }
    and every node, label in labels {
      every other in 0..labels.size {
        (node == other or label != labels[other])
          and if is_child(labels[other], label) {
            trie.edges.has(node * 256 + labels[other][label.size])
          }
      }
    }
}

spec fn is_child(label: [u8], parent: [u8]) -> Bool {
  label.size == parent.size + 1 and label[..parent.size] == parent
}

spec fn has_fallbacks(trie: Trie) -> Bool {
  trie.labels.size == trie.nodes.size and every node in 1..trie.labels.size {
    label = trie.labels[node]
    fallback = trie.nodes[node].fallback
    label.size > 0
      and is_start(trie.needles, label)
      and 0 <= fallback < trie.labels.size
      and trie.labels[fallback] == longest_start(trie.needles, label[1..])
  }
}

spec fn has_starts(trie: Trie) -> Bool {
  every needle in trie.needles {
    every size in 0..=needle.size {
      if size <= trie.depth { trie.labels.has(needle[..size]) }
    }
  }
}

// The node names the longest needle that its label ends with.
spec fn is_marked(trie: Trie, node: Int) -> Bool {
  if not (0 <= node < trie.labels.size and node < trie.nodes.size) { return false }

  longest = longest_needle(trie.needles, trie.labels[node])
  match trie.nodes[node].needle {
    some(index) => 0 <= index < trie.needles.size and trie.needles[index] == longest
    none => longest.size == 0
  }
}

spec fn keeps_marks(before: Trie, after: Trie) -> Bool {
  every node in 0..before.labels.size {
    if is_marked(before, node) { is_marked(after, node) }
  }
}

spec fn has_no_label_over(trie: Trie, size: Int) -> Bool {
  every label in trie.labels { label.size <= size }
}

spec fn is_tip(trie: Trie, tip: Tip, depth: Int) -> Bool {
  0 <= tip.needle < trie.needles.size
    and 0 <= tip.node < trie.labels.size
    and 0 <= depth <= trie.needles[tip.needle].size
    and trie.labels[tip.node] == trie.needles[tip.needle][..depth]
}

// The tips are those of just the needles that have bytes left.
spec fn is_ready_to_grow(trie: Trie, tips: [Tip]) -> Bool {
  trie.depth >= 0
    and is_sound(trie)
    and has_no_label_over(trie, trie.depth)
    and every tip in tips {
      is_tip(trie, tip, trie.depth) and trie.needles[tip.needle].size > trie.depth
    }
    and every index, needle in trie.needles {
      if needle.size > trie.depth {
        any tip in tips { tip.needle == index }
      }
    }
}

// The first `count` tips have gone one byte past `depth`, and marked any needle that ends there.
spec fn have_grown(trie: Trie, before: [Tip], tips: [Tip], count: Int, depth: Int) -> Bool {
  has_no_label_over(trie, depth + 1) and tips.size == before.size and every at, tip in tips {
    tip.needle == before[at].needle
      and is_tip(trie, tip, if at < count { depth + 1 } else { depth })
      and if at < count and trie.needles[tip.needle].size == depth + 1 { is_marked(trie, tip.node) }
  }
}

// The automaton can forget all of a text but its longest start.
proof fn longest_start_grows(needles: [List<u8>], text: [u8], byte: u8) {
  claim longest_start(needles, text + [byte])
    == longest_start(needles, longest_start(needles, text) + [byte])

  if text.size > 0 and not is_start(needles, text) { longest_start_grows(needles, text[1..], byte) }
}

proof fn same_longest_needle(needles: [List<u8>], text: [u8]) {
  claim longest_needle(needles, longest_start(needles, text)) == longest_needle(needles, text)

  if text.size > 0 and not is_start(needles, text) { same_longest_needle(needles, text[1..]) }
}

proof fn no_longer_needle(needles: [List<u8>], text: [u8], end: Int) {
  require 0 <= end <= text.size
  claim every needle in needles {
    if appears_at(text, needle, end - needle.size) {
      needle.size <= longest_needle(needles, text[..end]).size
    }
  }
}

proof fn falling_back_loses_nothing(trie: Trie, node: Int, byte: u8) {
  require is_sound(trie) and 0 <= node < trie.labels.size and trie.labels[node].size < trie.depth
  require not trie.edges.has(node * 256 + byte)
  claim next_label(trie, node, byte)
    == if node == root { [] } else { next_label(trie, trie.nodes[node].fallback, byte) }

  label = trie.labels[node]
  prove not trie.labels.has(label + [byte])
  if node != root { longest_start_grows(trie.needles, label[1..], byte) }
}
