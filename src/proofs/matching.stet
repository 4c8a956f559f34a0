// What stays true of the mates, and of a search, as they change.
part of matching

// Mates are neighbors, and each is the other's.
spec fn Mates.are_in(self, graph: Graph) -> Bool {
  @of_dark.size == graph.neighbors.size
    and @of_light.size == graph.light_count
    and (every dark in 0..@of_dark.size {
      if @of_dark[dark] is some(light) {
        light < @of_light.size and @of_light[light] == dark and graph.joins(dark, light)
      }
    })
    and every light in 0..@of_light.size {
      if @of_light[light] is some(dark) { dark < @of_dark.size and @of_dark[dark] == light }
    }
}

spec fn Mates.unmatched(self) -> Int { @of_dark.count(mate => mate is none) }

spec fn are_visits(visits: [Visit?], graph: Graph) -> Bool {
  visits.size == graph.light_count and every light in 0..visits.size {
    if visits[light] is some(visit) { graph.joins(visit.dark, light) }
  }
}

spec fn is_visited(light: Int, visits: [Visit?]) -> Bool {
  0 <= light < visits.size and visits[light] is not none
}

spec fn are_ends(ends: [Size], visits: [Visit?], mates: Mates) -> Bool {
  (every end in ends {
    is_visited(end, visits) and end < mates.of_light.size and mates.of_light[end] is none
  })
    and every light in 0..mates.of_light.size {
      if is_visited(light, visits) and mates.of_light[light] is none { not ends.is_empty() }
    }
}

// A search gets to each dark node that has no mate, or whose mate it has visited.
spec fn is_reached(dark: Int, mates: Mates, visits: [Visit?]) -> Bool {
  0 <= dark < mates.of_dark.size
    and if mates.of_dark[dark] is some(mate) { is_visited(mate, visits) }
}

spec fn is_reached_before(order: Int, dark: Int, mates: Mates, visits: [Visit?]) -> Bool {
  0 <= dark < mates.of_dark.size
    and if mates.of_dark[dark] is some(mate) {
      mate < visits.size and visits[mate] is some(visit) and visit.order < order
    }
}

spec fn is_explored(dark: Int, graph: Graph, visits: [Visit?]) -> Bool {
  0 <= dark < graph.neighbors.size
    and every light in graph.neighbors[dark] { is_visited(light, visits) }
}

// The queue has just the dark nodes that are reached.
spec fn is_queue(queue: [Size], mates: Mates, visits: [Visit?]) -> Bool {
  (every at in 0..queue.size { is_reached_before(at, queue[at], mates, visits) })
    and every dark in 0..mates.of_dark.size {
      if is_reached(dark, mates, visits) { queue.has(dark) }
    }
}

// Whether each visit up to `last` leads back, by earlier ones, to a dark node with no mate.
spec fn lead_back(visits: [Visit?], mates: Mates, last: Int) -> Bool {
  every light in 0..visits.size {
    if visits[light] is some(visit) and visit.order <= last {
      is_reached_before(visit.order, visit.dark, mates, visits)
    }
  }
}

// Whether these are the matches of the first `count` dark nodes, in order.
spec fn are_matches_of(matches: [Match], mates: Mates, visits: [Visit?], count: Int) -> Bool {
  0 <= count <= mates.of_dark.size
    and (every each in matches {
      each.dark < count
        and mates.of_dark[each.dark] == each.light
        and each.is_light_taken == is_visited(each.light, visits)
    })
    and (every j in 0..matches.size {
      every i in 0..j { matches[i].dark < matches[j].dark }
    })
    and every dark in 0..count {
      mates.of_dark[dark] is none or any each in matches { each.dark == dark }
    }
}
