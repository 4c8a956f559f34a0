// Takes as few tiles as possible, given pairs of which at least one has to be taken.
//
// Neighbors have different colors on a chessboard. So by König's theorem, it takes just as many
// tiles as there are pairs that can be found with no tile in common, and a matching finds both.
import ./matching { Graph }
import ./tile { Tile }

// Two tiles that share a side, or the same tile twice if it has to be taken.
pub data Pair { first: Tile, second: Tile }

pub spec fn Pair.has(self, tile: Tile) -> Bool { tile == @first or tile == @second }

pub spec fn Pair.is_valid(self) -> Bool { @first == @second or is_dark(@first) != is_dark(@second) }

pub data Choice {
  taken: List<Tile>,     // one tile of each separate pair
  separate: List<Pair>,  // pairs with no tile in common, which show that no fewer would do
}

// Whether it has a tile of each pair, and shows that no fewer would do.
pub spec fn Choice.is_best_for(self, pairs: [Pair]) -> Bool {
  @taken.size == @separate.size
    and (every at in 0..@taken.size { @separate[at].has(@taken[at]) })
    and (every pair in pairs { @taken.has(pair.first) or @taken.has(pair.second) })
    and are_separate(@separate)
    and every pair in @separate {
      pairs.has(pair) or pairs.has(Pair { first: pair.second, second: pair.first })
    }
}

pub spec fn are_separate(pairs: [Pair]) -> Bool {
  every j in 0..pairs.size {
    every i in 0..j {
      not pairs[i].has(pairs[j].first) and not pairs[i].has(pairs[j].second)
    }
  }
}

pub fn choose(pairs: [Pair]) -> Choice {
  proved require every pair in pairs { pair.is_valid() }
  claim result.is_best_for(pairs)

  forced = Set.of(pairs.filter(pair => pair.first == pair.second).map(pair => pair.first))
  open = pairs.filter(pair => not forced.has(pair.first) and not forced.has(pair.second))
  Choice { taken, separate } = match_up(open)
  singles = forced.keys().map(tile => Pair { first: tile, second: tile })
  Choice { taken: forced.keys() + taken, separate: singles + separate }
}

pub fn is_dark(tile: Tile) -> Bool {
  ((tile.left >> tile.level) + (tile.top >> tile.level)) % 2 == 0
}

fn Pair.dark_first(self) -> Pair {
  if is_dark(@first) { self } else { Pair { first: @second, second: @first } }
}

fn match_up(pairs: [Pair]) -> Choice {
  proved require every pair in pairs { is_dark(pair.first) != is_dark(pair.second) }
  claim result.is_best_for(pairs)

  ordered = pairs.map(pair => pair.dark_first())
  darks = Set.of(ordered.map(pair => pair.first))
  lights = Set.of(ordered.map(pair => pair.second))
  graph = graph_of(ordered, darks, lights)
  matches = matching.best_matches(graph)
  separate =
    matches.map(each => Pair { first: darks.key_at(each.dark), second: lights.key_at(each.light) })
  taken = matches.map(each => if each.is_light_taken {
    lights.key_at(each.light)
  } else {
    darks.key_at(each.dark)
  })

  prove every pair in separate { ordered.has(pair) }
  prove every pair in ordered { taken.has(pair.first) or taken.has(pair.second) } by {
    dark = node_of(pair.first, darks)
    light = node_of(pair.second, lights)
    prove graph.joins(dark, light)
  }

  Choice { taken, separate }
}

// The nodes are the tiles' places in the two sets, and there's an edge for each pair.
fn graph_of(pairs: [Pair], darks: Set<Tile>, lights: Set<Tile>) -> Graph {
  proved require every pair in pairs { darks.has(pair.first) and lights.has(pair.second) }
  claim result.is_valid()
    and result.neighbors.size == darks.size
    and result.light_count == lights.size
  claim every pair in pairs {
    result.joins(node_of(pair.first, darks), node_of(pair.second, lights))
  }

  claim every dark in 0..darks.size {
    every light in result.neighbors[dark] {
      pairs.has(Pair { first: darks.key_at(dark), second: lights.key_at(light) })
    }
  }

  var graph = Graph { neighbors: List.filled(darks.size, []), light_count: lights.size }
  for pair in pairs {
    graph.neighbors[node_of(pair.first, darks)].push_unique(node_of(pair.second, lights))
  }

  graph
}

fn node_of(tile: Tile, tiles: Set<Tile>) -> Size {
  proved require tiles.has(tile)
  claim result < tiles.size and tiles.key_at(result) == tile

  tiles.position(tile) else panic("each pair's tiles are numbered")
}
