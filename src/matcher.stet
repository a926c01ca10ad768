// Finds which spelling comes next in escaped text.
//
// It's a PATRICIA tree: a node looks at just one byte that tells its spellings apart, and the
// spelling at the leaf is then compared whole. For most formats that takes one node or two, however
// long the spellings are. Plain bytes are left out.

import ./code { Code }

// A link below `first_node` is a leaf, and is the byte that's spelled. Others are nodes.
type Link = u16
const first_node = 256

type Node { offset: Size, children: [Link; 256] }

pub type Matcher {
  root: Link,
  nodes: List<Node>,
  // For each byte, the one with the longest spelling that its own begins with.
  prefixes: [u8?; 256],
}

// The code has to be reversible, so that its spellings are all different.
pub fn Matcher.new(code: Code) -> Matcher {
  is_plain = code.plain_bytes()
  bytes = List.filled_by(256, byte => u8(byte)).filter(byte => not is_plain[byte])

  var prefixes: [u8?; 256] = [none; 256]
  for byte in bytes {
    prefixes[byte] = bytes
      .filter(other => other != byte and code.spelling(byte).starts_with(code.spelling(other)))
      .max_by(other => code.spelling(other).size)
  }

  // Node n is built from groups[n], which is the bytes whose spellings are below it.
  var groups = List<List<u8>>(), nodes = List<Node>()
  root = if bytes.is_empty() { 0 } else { link_to(bytes, edit groups) }
  while nodes.size < groups.size {
    group = copy groups[nodes.size]
    nodes.push(split(code, group, edit groups))
  }

  Matcher { root, nodes, prefixes }
}

fn link_to(take group: List<u8>, edit groups: List<List<u8>>) -> Link {
  if group.size == 1 { return group[0] }
  groups.push(group)
  Link(first_node + groups.size - 1)
}

// Returns a node for the first offset at which the group's spellings differ.
fn split(code: Code, group: [u8], edit groups: List<List<u8>>) -> Node {
  var shared = code.spelling(group[0])
  for byte in group { shared = shared.common_prefix(code.spelling(byte)) }
  offset = shared.size

  // If no spelling has the text's byte there, only a prefix of `shared` can match, and every leaf
  // in the group leads to those.
  var children = [Link(group[0]); 256]
  for next, part in group.group_by(byte => code.spelling(byte).get(offset).map(b => b)) {
    if next is some(key) { children[key] = link_to(part, edit groups) }
  }

  Node { offset, children }
}

// Returns the byte with the longest spelling that's in the text at `at`.
pub fn Matcher.longest(self, code: Code, text: [u8], at: Size) -> u8? {
  var byte = @candidate(text, at)
  while not text[at..].starts_with(code.spelling(byte)) { byte = try @prefix_of(byte) }
  byte
}

// Returns a byte whose spelling begins with each one that's in the text at `at`.
pub inline fn Matcher.candidate(self, text: [u8], at: Size) -> u8 {
  var link = @root
  while link >= first_node {
    node = @nodes[link - first_node]

    // Past the end of the text any child will do, since only a shorter spelling can match.
    link = node.children[text.get(at + node.offset) else 0]
  }

  u8(link)
}

// Returns the first offset at which two spellings differ, or 0 if there's only one.
pub fn Matcher.first_offset(self) -> Size { @nodes.first()?.offset else 0 }

// Returns the byte with the longest spelling that this byte's begins with.
pub fn Matcher.prefix_of(self, byte: u8) -> u8? { @prefixes[byte] }

// Returns whether no spelling begins with another.
pub fn Matcher.is_prefix_free(self) -> Bool { @prefixes.all(prefix => prefix is none) }
