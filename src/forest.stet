// Trees in which each edge has some room, and leads toward the root. However far a node is from its
// root, each method takes logarithmic time on average.
//
// These are Sleator and Tarjan's link-cut trees. Each tree is split into paths, and each path is
// held in a splay tree, with the nodes nearer the root on the left.

pub type Forest { nodes: List<Node> }

data Node {
  // Its parent in its splay tree. At the top of one, it's the node that the path leads on to.
  up: Size? = none,
  children: [Size?; 2] = [none, none],
  room: i128 = no_edge,   // of the edge that leaves this node
  least: i128 = no_edge,  // of any node in this part of the splay tree
  owed: i128 = 0,         // what has yet to be taken from the nodes below this one
}

const left = 0
const right = 1

// A root's room. It stays above any edge's, however much is taken.
const no_edge: i128 = 1 << 126

pub fn Forest.new(size: Size) -> Forest { Forest { nodes: List.filled(size, Node {}) } }

pub fn Forest.root(edit self, node: Size) -> Size {
  @expose(node)
  var root = node
  while @nodes[root].children[left] is some(child) { root = child }
  @splay(root)
  root
}

// Gives a root an edge to a node of another tree.
pub fn Forest.link(edit self, root: Size, parent: Size, room: i128) {
  @expose(root)
  @nodes[root] = Node { up: parent, room, least: room }
}

// Removes the edge that leaves a node, and returns the room that it had left.
pub fn Forest.cut(edit self, node: Size) -> i128 {
  @expose(node)
  Node { children, room, .. } = @nodes[node]
  @nodes[children[left] else panic("the node isn't a root")].up = none
  @nodes[node] = Node {}
  room
}

// Takes as much room as they all have from the edges between a node and its root. Returns a node
// whose edge is then full.
pub fn Forest.fill(edit self, node: Size) -> Size {
  @expose(node)
  @take_from(node, @nodes[node].least)
  var full = node
  while @nodes[full].room > 0 {
    @pass_down(full)
    [first, second] = @nodes[full].children
    next = if first is some(child) and @nodes[child].least == 0 { first } else { second }
    full = next else panic("some edge has the least room")
  }

  @splay(full)
  full
}

// Makes the way from a node to its root one path, with the node at the top of its splay tree.
fn Forest.expose(edit self, node: Size) {
  @splay(node)
  @set_child(node, right, none)
  while @nodes[node].up is some(onward) {
    @splay(onward)
    @set_child(onward, right, node)
    @splay(node)
  }
}

// Brings a node to the top of its splay tree, and leaves it owing nothing.
fn Forest.splay(edit self, node: Size) {
  while @place_of(node) is some((parent, side)) {
    if @place_of(parent) is some((_, parent_side)) {
      @rotate(if side == parent_side { parent } else { node })
    }

    @rotate(node)
  }

  @pass_down(node)
}

// Returns a node's parent in its splay tree, and which side of it the node is on.
fn Forest.place_of(self, node: Size) -> (Size, Int)? {
  parent = try @nodes[node].up
  (parent, try @nodes[parent].children.find(node))
}

// Puts a node in its parent's place.
fn Forest.rotate(edit self, node: Size) {
  (parent, side) = @place_of(node) else panic("the node isn't at the top")
  @pass_down(parent)
  @pass_down(node)
  if @place_of(parent) is some((above, its_side)) { @nodes[above].children[its_side] = node }
  @nodes[node].up = @nodes[parent].up
  @set_child(parent, side, @nodes[node].children[1 - side])
  @set_child(node, 1 - side, parent)
}

// The node mustn't owe anything.
fn Forest.set_child(edit self, node: Size, side: Int, child: Size?) {
  @nodes[node].children[side] = child
  if child is some(below) { @nodes[below].up = node }
  var least = @nodes[node].room
  for each in @nodes[node].children {
    if each is some(below) { least = min(least, @nodes[below].least) }
  }

  @nodes[node].least = least
}

// Takes an amount from a node, and from all that are below it in its splay tree.
fn Forest.take_from(edit self, node: Size, amount: i128) {
  edit top = @nodes[node]
  top.room -= amount
  top.least -= amount
  top.owed += amount
}

fn Forest.pass_down(edit self, node: Size) {
  Node { children, owed, .. } = @nodes[node]
  if owed == 0 { return }
  @nodes[node].owed = 0
  for child in children {
    if child is some(below) { @take_from(below, owed) }
  }
}
