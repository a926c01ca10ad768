// Finds which spelling comes next in escaped text.
//
// It's a PATRICIA tree: a node looks at just one byte that tells its spellings apart, and the
// spelling at the leaf is then compared whole. For most formats that takes one node or two, however
// long the spellings are. Plain bytes are left out.

part proofs/matcher

import ./code { Code, beginnings_are_shorter, input_is_unique }

// A link below `first_node` is a leaf, and is the byte that's spelled. Others are nodes.
type Link = u16
const first_node = 256

type Node { offset: Size, children: [Link; 256] }

pub type Matcher {
  root: Link,
  nodes: List<Node>,
  // For each byte, the one with the longest spelling that its own begins with.
  pub readonly prefixes: [u8?; 256],
  pub readonly code: ProofOnly<Code>,
  groups: ProofOnly<List<List<u8>>>,
}
  claim @code.is_reversible(), @nodes.size == @groups.size, is_tree(@code, @nodes, @groups)
  claim @root < first_node + @groups.size
  claim every byte: u8 { @code.is_plain(byte) or is_below(@groups, @root, byte) }
  claim every byte: u8 { is_longest_prefix(@code, byte, @prefixes[byte]) }

// The code has to be reversible, so that its spellings are all different.
pub fn Matcher.new(code: Code) -> Matcher {
  proved require code.is_reversible()
  claim identical(result.code, code)

  is_plain = code.plain_bytes()
  bytes = List.filled_by(256, byte => u8(byte)).filter(byte => not is_plain[byte])
  proof beginnings_are_shorter(code)

  var prefixes: [u8?; 256] = [none; 256]
  for at, byte in bytes {
    invariant every other: u8 {
      if bytes[..at].has(other) {
        is_longest_prefix(code, other, prefixes[other])
      } else {
        prefixes[other] is none
      }
    }

    prefixes[byte] = longest_prefix(code, byte, bytes)
  }

  // Node n is built from groups[n], which is the bytes whose spellings are below it.
  var groups = List<List<u8>>(), nodes = List<Node>()
  root = if bytes.is_empty() { 0 } else { link_to(bytes, edit groups) }
  while nodes.size < groups.size {
    invariant nodes.size <= groups.size,
      is_tree(code, nodes, groups),
      root < first_node + groups.size
    invariant nodes.size + nodes_needed(groups[nodes.size..]) < 256

    decreases 256 - nodes.size

    spec before = groups
    proof each_group_needs_a_node(before[nodes.size + 1..])
    group = copy groups[nodes.size]
    node = split(code, group, edit groups)
    nodes.push(node)
  }

  Matcher { root, nodes, prefixes, code: proof_only(code), groups: proof_only(groups) }
}

fn longest_prefix(code: Code, byte: u8, candidates: [u8]) -> u8? {
  proved require every other: u8 {
    if code.begins(other, byte) { candidates.has(other) }
  }

  claim is_longest_prefix(code, byte, result)

  candidates
    .filter(other => other != byte and code.spelling(byte).starts_with(code.spelling(other)))
    .max_by(other => code.spelling(other).size)
}

fn link_to(take group: List<u8>, edit groups: List<List<u8>>) -> Link {
  proved require groups.size < 512
  claim groups == if group.size == 1 { old groups } else { old groups + [group] }
  claim result == if group.size == 1 { Int(group[0]) } else { first_node + (old groups).size }

  if group.size == 1 { return group[0] }
  groups.push(group)
  Link(first_node + groups.size - 1)
}

// Returns a node for the first offset at which the group's spellings differ.
fn split(code: Code, group: [u8], edit groups: List<List<u8>>) -> Node {
  require group.size > 0
  proved require code.is_reversible(), is_group(group), groups.size + group.size < 512
  proved require every each in groups { is_group(each) }
  claim nodes_needed(groups[(old groups).size..]) < group.size - 1
  claim (old groups).is_prefix_of(groups), every each in groups { is_group(each) }
  claim is_node(code, result, group, groups, (old groups).size)

  var shared = code.spelling(group[0])
  for at, byte in group {
    invariant every i in 0..at { shared.is_prefix_of(code.spellings[group[i]]) }

    invariant if at <= 1 {
      shared == code.spellings[group[0]]
    } else {
      any other in group {
        code.spellings[other].get(shared.size) != code.spellings[group[0]].get(shared.size)
      }
    }

    proof input_is_unique(code, [byte], [group[0]])
    shared = shared.common_prefix(code.spelling(byte))
  }

  offset = shared.size

  // If no spelling has the text's byte there, only a prefix of `shared` can match, and every leaf
  // in the group leads to those.
  var children = [Link(group[0]); 256]
  parts = group.group_by(byte => code.spelling(byte).get(offset).map(b => b))
  spec var placed = 0
  for next, part in parts {
    spec needed = nodes_needed(groups[(old groups).size..])

    invariant placed == group.count(byte => not _rest.has(code.spellings[byte].get(offset)))
    invariant groups.size - (old groups).size <= needed,
      needed <= max(placed - 1, 0),
      needed < group.size - 1
    invariant (old groups).is_prefix_of(groups), every each in groups { is_group(each) }
    invariant every child in children { leads_within(groups, child, group, (old groups).size) }
    invariant every byte in group {
      if code.spellings[byte].get(offset) is some(key) and not _rest.has(key) {
        is_below(groups, children[key], byte)
      }
    }

    prove every byte: u8 {
      part.has(byte) == (group.has(byte) and code.spellings[byte].get(offset) == next)
    }

    prove part.size < group.size, part.all_distinct(byte => byte)
    spec placed += part.size
    prove placed <= group.size
    if next is some(key) { children[key] = link_to(part, edit groups) }
  }

  Node { offset, children }
}

// Returns the byte with the longest spelling that's in the text at `at`.
pub fn Matcher.longest(self, code: Code, text: [u8], at: Size) -> u8? {
  require at <= text.size
  proved require identical(code, @code), has_nothing_plain_at(code, text, at)
  claim is_longest_at(code, text, at, result)

  proof beginnings_are_shorter(code)
  var byte = @candidate(text, at)
  while not text[at..].starts_with(code.spelling(byte)) {
    // Going to a prefix skips no spelling that's in the text.
    invariant is_candidate(code, text, at, byte)
    decreases code.spellings[byte].size

    byte = try @prefix_of(byte)
  }

  byte
}

// Returns a byte whose spelling begins with each one that's in the text at `at`.
pub inline fn Matcher.candidate(self, text: [u8], at: Size) -> u8 {
  proved require has_nothing_plain_at(@code, text, at)
  claim is_candidate(@code, text, at, result)

  var link = @root
  while link >= first_node {
    // A child only leaves out a matching spelling if that begins all of its own.
    invariant link < first_node + @groups.size, is_on_course(@code, @groups, text, at, link)
    decreases if link < first_node { 0 } else { first_node + @nodes.size - link }

    node = @nodes[link - first_node]

    // Past the end of the text any child will do, since only a shorter spelling can match.
    proof child_is_on_course(@code, node, @groups, text, at, link)
    link = node.children[text.get(at + node.offset) else 0]
  }

  u8(link)
}

// Returns the first offset at which two spellings differ, or 0 if there's only one.
pub fn Matcher.first_offset(self) -> Size { @nodes.first()?.offset else 0 }

// Returns the byte with the longest spelling that this byte's begins with.
pub fn Matcher.prefix_of(self, byte: u8) -> u8? { @prefixes[byte] }

// Returns whether no spelling begins with another.
pub fn Matcher.is_prefix_free(self) -> Bool {
  claim result == @code.is_prefix_free()

  @prefixes.all(prefix => prefix is none)
}
