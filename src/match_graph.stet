// All of a query's matches, as a graph. Each link stands for a row, or is a free way onto or off a
// route, and each path from the source to the sink is one match. So a query returns nothing once
// every path is cut.
part match_graph/build, match_graph/prune, match_graph/paths, match_graph/put_back

import graph as directed
import ./join { Crossing }
import ./join_order
import ./query { Query }
import ./tables { Row, RowId }

pub type Node = Size
pub const source: Node = 0
pub const sink: Node = 1

pub data Link {
  from: Node,
  to: Node,
  kind: LinkKind,
  atom: Size,                 // The position, in its pattern, of the atom that the link belongs to.
  is_backward: Bool = false,  // Whether a path meets the rows of that atom's route in reverse.
}

// Only a route has links that aren't rows. Those are free, and can't be cut.
pub type LinkKind =
  | row(RowId)                 // an atom's row, or one step of a route
  | onto(value: Frozen<Text>)  // leads onto a route, at this value
  | onward                     // in a `+`, leads from arriving at a value to leaving it again
  | off                        // leads off a route

pub fn Link.row(self) -> RowId? {
  if @kind is :row(id) { id } else { none }
}

// The way that a search goes: along the links from the source, or against them from the sink.
pub table Direction | start: Node {
  forward           | source
  backward          | sink
}

// Returns its nodes in the order that a search in this direction comes to them.
pub fn Link.ends(self, direction: Direction) -> (Node, Node) {
  match direction {
    :forward => (@from, @to)
    :backward => (@to, @from)
  }
}

// Every link is on a path. Only routes can make cycles. Without them, the links into a node are
// listed before the links out of it.
pub type MatchGraph {
  pub readonly node_count: Size = 2,
  pub readonly links: List<Link> = [],
  pub readonly has_routes: Bool = false,
}
