// A path is a series of phrases that covers the start of a line. The search holds many that begin
// alike, so they're kept as a tree in which each node adds one phrase to its parent.

// An offer to give the words from `first` up to but not including `end` to a field.
pub data Phrase { first: Size, end: Size, field: Size, score: Int } where first < end

// Whether the chosen phrases are in order, share no word, and hold each of the first `end` words.
pub spec fn is_cover(phrases: [Phrase], choices: [Size], end: Int) -> Bool {
  (every choice in choices { choice < phrases.size })
    and (every j in 0..choices.size {
      every i in 0..j { phrases[choices[i]].end <= phrases[choices[j]].first }
    })
    and every word in 0..end {
      any choice in choices { phrases[choice].holds(word) }
    }
}

pub spec fn have_fields(phrases: [Phrase], choices: [Size], fields: [Size]) -> Bool {
  choices.size == fields.size and every index, choice in choices {
    choice < phrases.size and phrases[choice].field == fields[index]
  }
}

pub spec fn Phrase.holds(self, word: Int) -> Bool { @first <= word < @end }

// The empty path.
pub const root: Size = 0

type Node {
  parent: Size,
  phrase: Size,
  end: Size,
  depth: Size,
  // An ancestor whose depth depends only on this node's. These are skew-binary jump pointers, which
  // reach any ancestor in a logarithmic number of steps.
  jump: Size,
  // The field of each phrase in the path.
  fields: ProofOnly<List<Size>> = proof_only([]),
}

pub type Paths { pub readonly phrases: List<Phrase>, nodes: List<Node> }
  claim @nodes.size > root and @nodes[root].end == 0 and @nodes[root].fields == []
  // Each node's phrase begins where its parent's path ends.
  claim every index in 1..@nodes.size { is_linked(@phrases, @nodes, index) }

spec fn is_linked(phrases: [Phrase], nodes: [Node], index: Int) -> Bool {
  node = nodes.get(index) else return false
  node.parent < index
    and node.phrase < phrases.size
    and phrases[node.phrase].first == nodes[node.parent].end
    and phrases[node.phrase].end == node.end
    and node.fields == nodes[node.parent].fields + [phrases[node.phrase].field]
}

pub fn Paths.new(take phrases: List<Phrase>) -> Paths {
  claim result.phrases == old phrases and result.count() == 1

  Paths { phrases, nodes: [Node { parent: root, phrase: 0, end: 0, depth: 0, jump: root }] }
}

// Returns how many words a path covers.
pub fn Paths.end(self, path: Size) -> Size { @nodes[path].end }

pub spec fn Paths.count(self) -> Int { @nodes.size }

pub spec fn Paths.length(self, path: Int) -> Int { @nodes.get(path)?.end else 0 }

pub spec fn Paths.fields(self, path: Int) -> [Size] {
  if @nodes.get(path) is some(node) { node.fields } else { [] }
}

pub spec fn Paths.can_extend(self, path: Size, phrase: Size) -> Bool {
  path < @nodes.size and phrase < @phrases.size and @phrases[phrase].first == @nodes[path].end
}

// Returns a new path, which is `path` and then the phrase with this index.
pub fn Paths.extend(edit self, path: Size, phrase: Size) -> Size {
  proved require @can_extend(path, phrase)
  claim result == (old self).count() and @count() == result + 1
  claim @fields(result) == @fields(path) + [@phrases[phrase].field]
  claim every other in 0..result { @fields(other) == (old self).fields(other) }
  claim every other in 0..result { @length(other) == (old self).length(other) }
  claim @length(result) == @phrases[phrase].end

  parent = @nodes[path]
  above = @nodes[parent.jump]
  jumps_are_equal = parent.depth - above.depth == above.depth - @nodes[above.jump].depth
  jump = if jumps_are_equal { above.jump } else { path }
  end = @phrases[phrase].end
  @nodes.push(Node {
    parent: path,
    phrase,
    end,
    depth: parent.depth + 1,
    jump,
    fields: proof_only(parent.fields + [@phrases[phrase].field]),
  })

  @nodes.size - 1
}

// Returns the indexes of a path's phrases, in the order of the line.
pub fn Paths.choices(self, path: Size) -> List<Size> {
  claim is_cover(@phrases, result, @end(path))
  claim have_fields(@phrases, result, @fields(path))

  var backward = List<Size>(), at = path
  while at != root {
    invariant every choice in backward {
      choice < @phrases.size and at < @nodes.size and @nodes[at].end <= @phrases[choice].first
    }

    invariant if path < @nodes.size {
      every word in @nodes[at].end..@nodes[path].end {
        any choice in backward { @phrases[choice].holds(word) }
      }
    }

    invariant @fields(at).is_prefix_of(@fields(path))
    invariant @fields(at).size + backward.size == @fields(path).size
    invariant every index, choice in backward {
      @phrases[choice].field == @fields(path)[@fields(path).size - 1 - index]
    }

    backward.push(@nodes[at].phrase)
    at = @nodes[at].parent
  }

  backward.reversed()
}

// Returns the path without its last phrase.
pub fn Paths.parent(self, path: Size) -> Size { @nodes[path].parent }

// Says whether `a` has the phrase with the lower index, where the two paths first differ.
pub fn Paths.comes_first(self, a: Size, b: Size) -> Bool {
  depth = min(@nodes[a].depth, @nodes[b].depth)
  var left = @nodes[@ancestor(a, depth)], right = @nodes[@ancestor(b, depth)]
  while left.parent != right.parent {
    can_jump = left.jump != right.jump
    left = @nodes[if can_jump { left.jump } else { left.parent }]
    right = @nodes[if can_jump { right.jump } else { right.parent }]
  }

  left.phrase < right.phrase
}

fn Paths.ancestor(self, path: Size, depth: Size) -> Size {
  var at = path
  while @nodes[at].depth > depth {
    node = @nodes[at]
    at = if @nodes[node.jump].depth >= depth { node.jump } else { node.parent }
  }

  at
}
