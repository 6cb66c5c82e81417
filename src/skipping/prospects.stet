// Works out how far out into empty land a hub could matter to anyone, so that the rest of that land
// needs no search.
//
// A node's margin is the most that a hub there would cut from the trip of anyone who has to be
// served. It falls along each edge by that edge's length, until it's 0.

import ../layout { Choices, Layout, Trip }
import ../network { Network }
import ../problem { max_travel }
import ../task { Task }

// It's kept from one swap to the next, and its margins only rise, so that an update only searches
// where trips have grown longer than ever. A margin that's too high just costs time.
pub type Prospects {
  // The margins over the trips to the nearest hubs, which say whether a site is worth a search.
  over_nearest: Survey,
  // The margins over the trips to the second-nearest hubs, which say where that search can stop.
  over_second: Survey,
}

pub fn Prospects.new(node_count: Size) -> Prospects {
  claim result.are_for(node_count)

  Prospects { over_nearest: Survey(node_count), over_second: Survey(node_count) }
}

pub fn Prospects.update(edit self, task: Task, layout: Layout) {
  proved require task.allows(layout), @are_for(task.demand.size)
  claim @are_for(task.demand.size)

  @over_nearest.update(task, layout, choices => choices.nearest)
  @over_second.update(task, layout, choices => choices.second)
}

// If this is false, the site is no nearer than their own hub to anyone who has to be served.
pub fn Prospects.may_help(self, site: Int) -> Bool {
  proved require 0 <= site < @over_nearest.margins.size

  @over_nearest.margins[site] > 0
}

// Once a search has gone as far as a node's margin to get there, it will find nobody by way of that
// node who has to be served, and would have its site as a choice.
pub fn Prospects.search_margins(self) -> [Int] { @over_second.margins }

// Each node's margin over one kind of trip, in all the layouts so far.
type Survey { margins: List<Int>, queue: Heap<Lead> }

// A margin that a node has yet to pass on to its neighbors.
data Lead { node: Int, margin: Int }

fn is_greater(a: Lead, b: Lead) -> Bool { a.margin > b.margin }

// Stands for the length of a trip that's missing, and is longer than any other.
const endless = max_travel + 1

fn Survey.new(node_count: Size) -> Survey {
  claim result.are_for(node_count)

  Survey { margins: List.filled(node_count, 0), queue: Heap() }
}

// Takes in a trip from each node that has to be served, by Dijkstra's algorithm from all at once.
fn Survey.update(edit self, task: Task, layout: Layout, trip_of: fn(Choices) -> Trip?) {
  proved require task.allows(layout), @are_for(task.demand.size)
  claim @are_for(task.demand.size)

  var raised = List<Int>()
  for node, choices in layout.choices {
    if not task.must_serve(node) { continue }
    length = trip_of(choices)?.distance else endless
    if length > @margins[node] {
      @margins[node] = length
      raised.push(node)
    }
  }

  // No neighbor can raise these any more, so they needn't wait in the queue.
  for node in raised { @pass_on(task.network, node) }
  while @queue.pop(is_greater) is some(lead) {
    decreases @work_left()

    if lead.margin == @margins[lead.node] { @pass_on(task.network, lead.node) }
  }
}

fn Survey.pass_on(edit self, network: Network, node: Int) {
  proved require @are_for(network.links.size), 0 <= node < network.links.size
  claim @are_for(network.links.size) and @work_left() <= (old self).work_left()

  for link in network.links[node] {
    margin = @margins[node] - link.length
    if margin > @margins[link.to] {
      @margins[link.to] = margin
      @queue.push(Lead { node: link.to, margin }, is_greater)
    }
  }
}

pub spec fn Prospects.are_for(self, node_count: Int) -> Bool {
  @over_nearest.are_for(node_count) and @over_second.are_for(node_count)
}

spec fn Survey.are_for(self, node_count: Int) -> Bool {
  @margins.size == node_count
    and (every margin in @margins { 0 <= margin <= endless })
    and every lead in @queue.items() { 0 <= lead.node < node_count }
}

// It falls with each lead that leaves the queue, since a new one is only queued if it's greater.
spec fn Survey.work_left(self) -> Int {
  @margins.sum(margin => max(endless - margin, 0)) + @queue.size
}
