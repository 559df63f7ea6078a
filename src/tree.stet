// The tree of network connections. It may have several roots.
import json { Json }
import ./name { Name }

// Each device is looked at once for each connection above it, so this bounds the work of a report.
const max_levels = 100

pub data Connection is Json { id: Name, parent: Name? = none }

pub data Node { id: Name, parent: Size? }

// A connection is known by its position in `nodes`.
pub type Tree { pub readonly nodes: List<Node> = [], positions: Map<Text, Size> = Map() }
  // Parents come before their children, so there are no loops.
  claim every at, node in @nodes {
    if node.parent is some(parent) { parent < at }
  }
  // No two have the same id.
  claim every at, node in @nodes { @positions.get(node.id) == at }

pub type Problem = duplicate | unknown_parent | in_loop | too_deep

// Why a list of connections isn't a tree. `at` is the position in that list of one that's wrong.
pub data Flaw { problem: Problem, at: Size }

// Builds a tree from connections that are in any order.
pub fn Tree.of(connections: [Connection]) -> Tree {
  // Each node has the parent that it was listed with.
  claim if succeeds { is_built_from(result, connections) }

  check_references(connections)
  var children = Map<Text, List<Size>>(), level = List<Size>()
  for at, connection in connections {
    match connection.parent {
      some(parent) => children.get_or_insert(parent, []).push(at)
      none => level.push(at)
    }
  }

  var tree = Tree {}
  for _ in 0..max_levels {
    invariant is_built_from(tree, connections)

    for at in level { tree.add(connections[at]) }

    level = level.flat_map(at => children.swap_remove(connections[at].id) else [])
  }

  if level.first() is some(at) { fail Flaw { problem: :too_deep, at } }

  // Every parent exists, so one that no root leads to is in a loop, or hangs from one.
  if connections.find_where(it => tree.position(it.id) is none) is some(at) {
    fail Flaw { problem: :in_loop, at }
  }

  tree
}

fn check_references(connections: [Connection]) {
  var ids = Set<Text>()
  for at, connection in connections {
    if ids.has(connection.id) { fail Flaw { problem: :duplicate, at } }
    ids.add(connection.id)
  }

  for at, connection in connections {
    if connection.parent is some(parent) and not ids.has(parent) {
      fail Flaw { problem: :unknown_parent, at }
    }
  }
}

fn Tree.add(edit self, connection: Connection) {
  require not @positions.has(connection.id)

  claim @nodes.size == (old @nodes).size + 1 and (old @nodes).is_prefix_of(@nodes)
  claim is_node_for(self, (old @nodes).size, connection)

  parent = connection.parent.map(id => @position(id) else panic("a parent is added first"))
  @positions[connection.id] = @nodes.size
  @nodes.push(Node { id: connection.id, parent })
}

pub fn Tree.position(self, id: Str) -> Size? {
  claim if result is some(at) { at < @nodes.size and @nodes[at].id == id }
  claim every at, node in @nodes {
    if node.id == id { result == at }
  }

  at = try @positions.get(id)
  if @nodes[at].id != id { panic("`positions` matches `nodes`") }
  at
}

// Returns the first connection that's among `ids` on the way to the root from each of the nodes.
pub fn Tree.nearest_among(self, ids: Set<Text>) -> List<Name?> {
  var nearest = List<Name?>()
  for node in @nodes {
    nearest.push(match node.parent {
      _ if ids.has(node.id) => node.id
      some(parent) => nearest[parent]
      none => none
    })
  }

  nearest
}

pub spec fn is_built_from(tree: Tree, connections: [Connection]) -> Bool {
  every at in 0..tree.nodes.size {
    any it in connections { is_node_for(tree, at, it) }
  }
}

pub spec fn is_node_for(tree: Tree, at: Int, connection: Connection) -> Bool {
  node = tree.nodes.get(at) else return false
  node.id == connection.id and match node.parent {
    some(parent) => parent < at and connection.parent == tree.nodes[parent].id
    none => connection.parent is none
  }
}

// Whether the way from the connection `at` to its root goes through `top`, which may be itself.
pub spec fn is_behind(tree: Tree, at: Int, top: Int) -> Bool {
  claim if result { top <= at }
  decreases max(at, 0)

  if at == top { return true }
  parent = tree.nodes.get(at)?.parent else return false
  is_behind(tree, parent, top)
}

// What's behind a connection is behind everything above that one too.
pub proof fn is_behind_both(tree: Tree, at: Int, middle: Int, top: Int) {
  claim if is_behind(tree, at, middle) and is_behind(tree, middle, top) { is_behind(tree, at, top) }
}

// Of two connections on one way to the root, the earlier is the higher.
pub proof fn earlier_is_higher(tree: Tree, at: Int, earlier: Int, later: Int) {
  claim if is_behind(tree, at, earlier) and is_behind(tree, at, later) and earlier <= later {
    is_behind(tree, later, earlier)
  }
}
