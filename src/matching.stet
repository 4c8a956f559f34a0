// Matches as many dark nodes as possible with light ones, each with one of its own neighbors.
//
// A search starts from every dark node that has no mate. It goes to any light neighbor, and from
// there only to that one's mate. If it gets to a light node with no mate, then changing mates all
// along the way back makes one more match. If it gets to none, there's no better matching.

part proofs/matching

// The nodes of each color are numbered from 0. This has each dark node's light neighbors.
pub data Graph { neighbors: List<List<Size>>, light_count: Size }

pub spec fn Graph.is_valid(self) -> Bool {
  every dark in 0..@neighbors.size {
    every light in @neighbors[dark] { light < @light_count }
  }
}

pub spec fn Graph.joins(self, dark: Int, light: Int) -> Bool {
  0 <= dark < @neighbors.size and @neighbors[dark].any(each => each == light)
}

// Two nodes that are matched. `is_light_taken` says which of them is in the least cover.
pub data Match { dark: Size, light: Size, is_light_taken: Bool }

// Finds matches with no node in common, and takes one node of each so that every edge has one.
pub fn best_matches(graph: Graph) -> List<Match> {
  proved require graph.is_valid()
  claim terminates
  claim never panics
  claim every each in result { graph.joins(each.dark, each.light) }
  claim every j in 0..result.size {
    every i in 0..j {
      result[i].dark != result[j].dark and result[i].light != result[j].light
    }
  }

  claim every dark in 0..graph.neighbors.size {
    every light in graph.neighbors[dark] {
      any each in result {
        if each.is_light_taken { each.light == light } else { each.dark == dark }
      }
    }
  }

  var mates = Mates {
    of_dark: List.filled(graph.neighbors.size, none),
    of_light: List.filled(graph.light_count, none),
  }

  loop {
    decreases mates.unmatched()

    Search { visits, ends } = search(graph, mates)
    if ends.is_empty() { return matches_of(mates, visits) }
    spec before = mates
    for at, end in ends {
      invariant if at == 0 { mates == before } else { mates.unmatched() < before.unmatched() }

      if mates.of_light[end] is none { mates.shift(graph, visits, end) }
    }
  }
}

data Mates { of_dark: List<Size?>, of_light: List<Size?> }

// How a search got to a light node: from which dark one, and at that one's place in the queue.
data Visit { dark: Size, order: Size }

// `ends` are the visited nodes that have no mate, nearest first.
data Search { visits: List<Visit?>, ends: List<Size> }

fn search(graph: Graph, mates: Mates) -> Search {
  proved require graph.is_valid() and mates.are_in(graph)
  claim are_visits(result.visits, graph) and are_ends(result.ends, result.visits, mates)
  claim lead_back(result.visits, mates, Int.max_value())
  claim every dark in 0..graph.neighbors.size {
    if is_reached(dark, mates, result.visits) { is_explored(dark, graph, result.visits) }
  }

  var queue = List<Size>()
  for dark, mate in mates.of_dark {
    if mate is none { queue.push(dark) }
  }

  var visits = List<Visit?>.filled(graph.light_count, none), ends = List<Size>(), order = 0
  while order < queue.size {
    invariant are_visits(visits, graph) and are_ends(ends, visits, mates)
    invariant lead_back(visits, mates, Int.max_value()) and is_queue(queue, mates, visits)
    invariant every at in 0..order { is_explored(queue[at], graph, visits) }
    decreases queue.size - order + visits.count(visit => visit is none)

    dark = queue[order]
    spec work = queue.size + visits.count(visit => visit is none)
    for index, light in graph.neighbors[dark] {
      invariant are_visits(visits, graph) and are_ends(ends, visits, mates)
      invariant lead_back(visits, mates, Int.max_value()) and is_queue(queue, mates, visits)
      invariant every at in 0..index { visits[graph.neighbors[dark][at]] is not none }
      invariant queue.size + visits.count(visit => visit is none) <= work

      if visits[light] is not none { continue }
      visits[light] = Visit { dark, order }
      if mates.of_light[light] is some(mate) { queue.push(mate) } else { ends.push(light) }
    }

    order += 1
  }

  Search { visits, ends }
}

// Changes mates along the way back from a light node that has none. If an earlier change is in the
// way, it stops there, with as many matches as before.
fn Mates.shift(edit self, graph: Graph, visits: [Visit?], end: Size) {
  proved require @are_in(graph) and are_visits(visits, graph)
  proved require end < visits.size and @of_light[end] is none
  claim @are_in(graph) and @unmatched() <= (old self).unmatched()

  spec is_clear = lead_back(visits, old self, Int.max_value()) and visits[end] is not none
  claim if is_clear { @unmatched() < (old self).unmatched() }

  var light = end
  var visit = visits[end] else return
  while @of_dark[visit.dark] is some(mate) {
    // Each change leaves a matching of the same size, and only the last step makes it larger.
    invariant @are_in(graph) and @unmatched() == (old self).unmatched()
    invariant light < visits.size and @of_light[light] is none and visits[light] == visit
    invariant if is_clear { lead_back(visits, self, visit.order) }
    decreases visit.order

    earlier = visits[mate] else return
    if earlier.order >= visit.order { return }
    @of_light[mate] = none
    @join(visit.dark, light)
    light = mate
    visit = earlier
  }

  @join(visit.dark, light)
}

fn Mates.join(edit self, dark: Size, light: Size) {
  @of_dark[dark] = light
  @of_light[light] = dark
}

fn matches_of(mates: Mates, visits: [Visit?]) -> List<Match> {
  proved require every mate in mates.of_dark {
    if mate is some(light) { light < visits.size }
  }

  claim are_matches_of(result, mates, visits, mates.of_dark.size)

  var matches = List<Match>()
  for dark, mate in mates.of_dark {
    light = mate else continue
    matches.push(Match { dark, light, is_light_taken: visits[light] is not none })
  }

  matches
}
