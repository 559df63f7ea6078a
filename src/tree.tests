fn root(id: Name) -> Connection { Connection { id } }
fn under(parent: Name, id: Name) -> Connection { Connection { id, parent } }

test "children may be listed before their parents" {
  tree = Tree.of([under("ring", "site"), under("core", "ring"), root("core"), root("island")])
  expect tree.nodes.map(node => node.parent) == [none, none, some(0), some(2)]
  expect tree.position("site") == 3 and tree.position("moon") is none
}

test "a list that isn't a tree is refused" {
  expect Tree.of([root("a"), root("a")]) fails Flaw { problem: :duplicate, at: 1 }
  expect Tree.of([root("a"), under("c", "b")]) fails Flaw { problem: :unknown_parent, at: 1 }
  expect Tree.of([under("a", "a")]) fails Flaw { problem: :in_loop, at: 0 }
  expect Tree.of([root("a"), under("c", "b"), under("b", "c")]) fails Flaw {
    problem: :in_loop,
    at: 1,
  }
}

fn chain(levels: Size) -> List<Connection> {
  List.filled_by(levels, i => if i == 0 { root("c0") } else { under("c{i - 1}", "c{i}") })
}

test "a tree may have 100 levels" {
  expect Tree.of(chain(100)).nodes.size == 100
  expect Tree.of(chain(101)) fails Flaw { problem: :too_deep, at: 100 }
}
