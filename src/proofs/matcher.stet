// The terms and lemmas for the proofs in matcher.stet.

part of matcher

// The byte with the longest spelling that's in the text at `at`, or none if there isn't one.
pub spec fn is_longest_at(code: Code, text: [u8], at: Int, found: u8?) -> Bool {
  match found {
    some(byte) => code.is_at(text, at, byte) and is_candidate(code, text, at, byte)
    none => every byte: u8 { not code.is_at(text, at, byte) }
  }
}

// The byte's spelling begins with each one that's in the text at `at`.
pub spec fn is_candidate(code: Code, text: [u8], at: Int, byte: u8) -> Bool {
  every other: u8 {
    if code.is_at(text, at, other) { code.spellings[other].is_prefix_of(code.spellings[byte]) }
  }
}

pub spec fn has_nothing_plain_at(code: Code, text: [u8], at: Int) -> Bool {
  every byte: u8 { not (code.is_at(text, at, byte) and code.is_plain(byte)) }
}

pub spec fn is_longest_prefix(code: Code, byte: u8, found: u8?) -> Bool {
  match found {
    some(prefix) => code.begins(prefix, byte) and every other: u8 {
      if code.begins(other, byte) { code.spellings[other].size <= code.spellings[prefix].size }
    }
    none => every other: u8 { not code.begins(other, byte) }
  }
}

spec fn is_group(bytes: [u8]) -> Bool { bytes.size > 1 and bytes.all_distinct(byte => byte) }

// Each node splits its group, so a group needs fewer nodes than it has bytes.
spec fn nodes_needed(groups: [List<u8>]) -> Int { groups.sum(group => group.size - 1) }

spec fn is_below(groups: [List<u8>], link: Link, byte: u8) -> Bool {
  if link < first_node { return link == byte }
  link - first_node < groups.size and groups[link - first_node].has(byte)
}

// The link is to a leaf, or to a node from `first` on, and only the group's bytes are below it.
spec fn leads_within(groups: [List<u8>], link: Link, group: [u8], first: Int) -> Bool {
  (link < first_node or first <= link - first_node < groups.size) and every byte: u8 {
    if is_below(groups, link, byte) { group.has(byte) }
  }
}

// The group's spellings agree up to the node's offset, and each that goes on is below the child for
// its next byte.
spec fn is_node(code: Code, node: Node, group: [u8], groups: [List<u8>], first: Int) -> Bool {
  (every a in group, b in group {
    node.offset <= code.spellings[a].size
      and code.spellings[a][..node.offset].is_prefix_of(code.spellings[b])
  })
    and (every child in node.children { leads_within(groups, child, group, first) })
    and every byte in group {
      if code.spellings[byte].get(node.offset) is some(key) {
        is_below(groups, node.children[key], byte)
      }
    }
}

spec fn is_tree(code: Code, nodes: [Node], groups: [List<u8>]) -> Bool {
  nodes.size <= groups.size
    and every n, node in nodes { is_node(code, node, groups[n], groups, n + 1) }
}

// Each spelling that's in the text is below the link, or else begins all of those that are.
spec fn is_on_course(code: Code, groups: [List<u8>], text: [u8], at: Int, link: Link) -> Bool {
  every byte: u8 {
    if code.is_at(text, at, byte) and not is_below(groups, link, byte) {
      every other: u8 {
        if is_below(groups, link, other) {
          code.spellings[byte].is_prefix_of(code.spellings[other])
        }
      }
    }
  }
}

proof fn each_group_needs_a_node(groups: [List<u8>]) {
  require every group in groups { is_group(group) }
  claim groups.size <= nodes_needed(groups)
}

proof fn child_is_on_course(
  code: Code,
  node: Node,
  groups: [List<u8>],
  text: [u8],
  at: Int,
  link: Link,
) {
  spec child = node.children[text.get(at + node.offset) else 0]

  require first_node <= link < first_node + groups.size, is_on_course(code, groups, text, at, link)
  require is_node(code, node, groups[link - first_node], groups, link - first_node + 1)

  claim is_on_course(code, groups, text, at, child)
  claim child < first_node or link < child < first_node + groups.size
}
