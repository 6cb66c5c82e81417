// Finds the nodes where a hub could shorten someone's trip, so that empty land needs no search.

import ./layout { Layout, choices_are_nearest }
import ./network { Network }
import ./problem { max_travel }
import ./task { Task }

// It's kept from one swap to the next, and its savings only rise, so that an update only searches
// where trips have grown longer than ever. One that's too high just costs a search.
pub type Prospects {
  // For each node, the most that a hub there would cut from one trip, in any layout so far.
  savings: List<Int>,
  queue: Heap<Lead>,
}

// A saving that a node has yet to pass on to its neighbors.
data Lead { node: Int, saving: Int }

fn is_greater(a: Lead, b: Lead) -> Bool { a.saving > b.saving }

pub fn Prospects.new(node_count: Size) -> Prospects {
  claim result.are_for(node_count)

  Prospects { savings: List.filled(node_count, 0), queue: Heap() }
}

// It's Dijkstra's algorithm, from all of the longer trips at once.
pub fn Prospects.update(edit self, task: Task, layout: Layout) {
  proved require task.allows(layout), @are_for(task.demand.size)
  claim @are_for(task.demand.size)

  proof choices_are_nearest(layout, task.network)
  var longer = List<Int>()
  for node, choices in layout.choices {
    if task.must_serve(node) and choices.nearest is some(trip) and trip.distance > @savings[node] {
      @savings[node] = trip.distance
      longer.push(node)
    }
  }

  // No neighbor can better these, so they needn't wait in the queue.
  for node in longer { @pass_on(task.network, node) }
  while @queue.pop(is_greater) is some(lead) {
    invariant @are_for(task.demand.size)
    decreases @work_left()

    if lead.saving == @savings[lead.node] { @pass_on(task.network, lead.node) }
  }
}

fn Prospects.pass_on(edit self, network: Network, node: Int) {
  proved require @are_for(network.links.size), 0 <= node < network.links.size
  claim @are_for(network.links.size) and @work_left() <= (old self).work_left()

  for link in network.links[node] {
    saving = @savings[node] - link.length
    if saving > @savings[link.to] {
      @savings[link.to] = saving
      @queue.push(Lead { node: link.to, saving }, is_greater)
    }
  }
}

// If this is false, the site is no nearer than their own hub to anyone who has to be served.
pub fn Prospects.may_help(self, site: Int) -> Bool {
  proved require 0 <= site < @savings.size

  @savings[site] > 0
}

pub spec fn Prospects.are_for(self, node_count: Int) -> Bool {
  @savings.size == node_count
    and (every saving in @savings { 0 <= saving <= max_travel })
    and every lead in @queue.items() { 0 <= lead.node < node_count }
}

// It falls with each lead that leaves the queue, since a new one is only queued if it saves more.
spec fn Prospects.work_left(self) -> Int {
  @savings.sum(saving => max(max_travel - saving, 0)) + @queue.size
}
