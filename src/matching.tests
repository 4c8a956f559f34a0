// Tries every set of dark nodes. A cover with just those needs all the others' neighbors.
fn least_cover_size(graph: Graph) -> Int {
  sizes = List.filled_by(1 << graph.neighbors.size, taken => {
    var darks = 0, lights = Set<Size>()
    for dark, neighbors in graph.neighbors {
      if (taken >> dark) % 2 == 1 { darks += 1 } else { lights.extend(neighbors) }
    }

    darks + lights.size
  })

  sizes.min() else panic("there's always a set")
}

test "there are as many matches as the least cover has nodes" (edges: List<(u8, u8)>) {
  var graph = Graph { neighbors: List.filled(6, []), light_count: 7 }
  for (dark, light) in edges { graph.neighbors[dark % 6].push(light % 7) }
  expect best_matches(graph).size == least_cover_size(graph)
}

// Each dark node would rather have the next one's light node, which would leave the last with none.
test "mates are changed all along a long path" {
  size = 100_000
  neighbors =
    List<List<Size>>.filled_by(size, at => if at + 1 < size { [at + 1, at] } else { [at] })
  matches = best_matches(Graph { neighbors, light_count: size })
  expect matches.size == size and matches.all(each => each.dark == each.light)
}
