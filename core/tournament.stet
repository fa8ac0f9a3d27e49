// A fixed number of keys that can each go up or down, and which of them is least. Reading the least
// takes constant time, and changing a key takes logarithmic time.

pub data Entrant<K> { key: K, index: Size }

// The entrants are the second half of `nodes`. Each node n before them is the better of nodes 2n
// and 2n + 1, so node 1 is the winner. Node 0 isn't used.
pub type Tournament<K: Ordered + Plain> { nodes: List<Entrant<K>> }

pub fn Tournament.new(size: Size, key: K) -> Tournament<K> {
  require size >= 1

  var tournament = Tournament<K> { nodes: List.filled(2 * size, Entrant { key, index: 0 }) }
  tournament.set_all(_ => key)
  tournament
}

pub fn Tournament.size(self) -> Size { @nodes.size / 2 }

pub fn Tournament.least(self) -> Entrant<K> { @nodes[1] }

pub fn Tournament.key(self, index: Size) -> K { @nodes[@size() + index].key }

pub fn Tournament.set(edit self, index: Size, key: K) {
  var node = @size() + index
  @nodes[node].key = key
  while node > 1 {
    node /= 2
    @replay(node)
  }
}

// Sets every key, in linear time.
pub fn Tournament.set_all(edit self, key_of: fn(Size) -> K) {
  size = @size()
  for index in 0..size { @nodes[size + index] = Entrant { key: key_of(index), index } }
  for node in reverse 1..size { @replay(node) }
}

fn Tournament.replay(edit self, node: Size) {
  @nodes[node] = @nodes[2 * node + Int(@nodes[2 * node + 1].key < @nodes[2 * node].key)]
}
