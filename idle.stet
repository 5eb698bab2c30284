// The sessions that haven't been packed, in the order of their last turns. Every call takes
// constant time, so finding the idle sessions never looks at the busy ones.

// The nodes form a ring through this one, so no node is a special case. A slot's node is at the
// slot's number plus one. A node that isn't in the ring is linked to itself.
const anchor: u32 = 0

type Node { previous: u32, next: u32, last_active: MonotonicTime }

pub type IdleQueue { pub readonly idle_time: Duration, nodes: List<Node>, latest: MonotonicTime }
  claim every node in @nodes { node.last_active <= @latest }

pub fn IdleQueue.new(idle_time: Duration) -> IdleQueue {
  IdleQueue { idle_time, nodes: [lone_node(anchor)], latest: MonotonicTime.distant_past() }
}

pub fn IdleQueue.add_slot(edit self) { @nodes.push(lone_node(u32(@nodes.size))) }

pub fn IdleQueue.has(self, slot: u32) -> Bool { @nodes[slot + 1].next != slot + 1 }

// Starts a slot's idle time again. A time that's earlier than one already given counts as that one.
// This keeps the ring in order, and can only delay packing.
pub fn IdleQueue.touch(edit self, slot: u32, now: MonotonicTime) {
  claim @last_active(slot) >= now

  @remove(slot)
  @latest = max(@latest, now)

  node = slot + 1
  newest = @nodes[anchor].previous
  @nodes[node] = Node { previous: newest, next: anchor, last_active: @latest }
  @nodes[newest].next = node
  @nodes[anchor].previous = node
}

// Does nothing if the slot isn't in the queue.
pub fn IdleQueue.remove(edit self, slot: u32) {
  node = slot + 1
  Node { previous, next, .. } = @nodes[node]
  @nodes[previous].next = next
  @nodes[next].previous = previous
  @nodes[node].previous = node
  @nodes[node].next = node
}

// Returns the slot that has waited longest, if its idle time has passed.
pub fn IdleQueue.first_idle(self, now: MonotonicTime) -> u32? {
  claim if result is some(slot) { now - @last_active(slot) >= @idle_time }

  oldest = try @oldest_node()
  if now - @nodes[oldest].last_active >= @idle_time { oldest - 1 } else { none }
}

pub fn IdleQueue.next_idle_at(self) -> MonotonicTime? {
  @nodes[try @oldest_node()].last_active + @idle_time
}

fn IdleQueue.oldest_node(self) -> u32? {
  oldest = @nodes[anchor].next
  if oldest == anchor { none } else { oldest }
}

fn lone_node(node: u32) -> Node {
  Node { previous: node, next: node, last_active: MonotonicTime.distant_past() }
}

// When a slot was last touched.
pub spec fn IdleQueue.last_active(self, slot: Int) -> MonotonicTime {
  if 0 <= slot + 1 < @nodes.size {
    @nodes[slot + 1].last_active
  } else {
    MonotonicTime.distant_past()
  }
}
