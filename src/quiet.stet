// Finds the times for which no file came through each connection.
import ./span { Span, end_of_time }
import ./span_lists { are_within, intersection, is_in_order, is_within }
import ./tree { Tree, is_behind, is_behind_both }

// A device's connection, as a position in the tree, and its silences, in order.
pub data Sender { connection: Size, silences: List<Span> }

// Whether every device behind the connection `top` is silent for the whole of a span.
pub spec fn is_quiet(tree: Tree, senders: [Sender], top: Int, span: Span) -> Bool {
  every sender in senders {
    if is_behind(tree, sender.connection, top) { is_within(span, sender.silences) }
  }
}

// Returns each connection's quiet spans, in order, and each as long as it can be.
pub fn quiet_spans(tree: Tree, senders: [Sender]) -> List<List<Span>> {
  require senders.all(sender => sender.connection < tree.nodes.size)

  claim result.size == tree.nodes.size

  // While a connection is quiet, every device behind it is silent.
  claim every top in 0..tree.nodes.size {
    every sender in senders {
      if is_behind(tree, sender.connection, top) { are_within(result[top], sender.silences) }
    }
  }

  // And whenever they all are, it's quiet.
  spec has_order = every sender in senders { is_in_order(sender.silences) }
  claim if has_order { misses_no_quiet(tree, senders, result) }

  var quiet = List<List<Span>>.filled(tree.nodes.size, [Span { start: 0, end: end_of_time }])
  for done, sender in senders {
    invariant every it in senders[..done] { are_within(quiet[it.connection], it.silences) }

    quiet[sender.connection] = intersection(quiet[sender.connection], sender.silences)
  }

  // Children come after their parents, so each is finished before it's used.
  for child in reverse 0..tree.nodes.size {
    invariant every it in senders { are_within(quiet[it.connection], it.silences) }
    invariant narrows_upward(tree, quiet, child)

    if tree.nodes[child].parent is some(parent) {
      prove every sender in senders {
        if is_behind(tree, sender.connection, child) { is_behind(tree, sender.connection, parent) }
      } by {
        is_behind_both(tree, sender.connection, child, parent)
      }

      quiet[parent] = intersection(quiet[parent], quiet[child])
    }
  }

  prove every top in 0..tree.nodes.size {
    every sender in senders {
      if is_behind(tree, sender.connection, top) { are_within(quiet[top], sender.silences) }
    }
  } by {
    narrows_all_the_way(tree, quiet, sender.connection, top, sender.silences)
  }

  quiet
}

pub spec fn misses_no_quiet(tree: Tree, senders: [Sender], quiet: [List<Span>]) -> Bool {
  every top, spans in quiet {
    is_in_order(spans) and every span: Span {
      if is_quiet(tree, senders, top, span) { is_within(span, spans) }
    }
  }
}

// Each connection from `first` on is quiet whenever its parent is.
spec fn narrows_upward(tree: Tree, quiet: [List<Span>], first: Int) -> Bool {
  quiet.size == tree.nodes.size and every child in 0..tree.nodes.size {
    if child >= first and tree.nodes[child].parent is some(parent) {
      are_within(quiet[parent], quiet[child])
    }
  }
}

proof fn narrows_all_the_way(tree: Tree, quiet: [List<Span>], at: Int, top: Int, silences: [Span]) {
  require narrows_upward(tree, quiet, 0), 0 <= at < quiet.size, 0 <= top < quiet.size
  require are_within(quiet[at], silences)

  claim if is_behind(tree, at, top) { are_within(quiet[top], silences) }
  decreases at

  if at != top and tree.nodes[at].parent is some(parent) {
    narrows_all_the_way(tree, quiet, parent, top, silences)
  }
}
