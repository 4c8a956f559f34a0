// Takes as few tiles as possible, given pairs of which at least one has to be taken.
//
// Neighbors have different colors on a chessboard. So by König's theorem, it takes just as many
// tiles as there are pairs that can be found with no tile in common, and a maximum flow finds both.
import graph { Network }
import ./tile { Tile }

// Two tiles that share a side, or the same tile twice if it has to be taken.
pub data Pair { first: Tile, second: Tile }

pub spec fn Pair.has(self, tile: Tile) -> Bool { tile == @first or tile == @second }

pub data Choice {
  taken: Set<Tile>,
  separate: List<Pair>,  // pairs with no tile in common, which show that no fewer would do
}

pub spec fn are_separate(pairs: [Pair]) -> Bool {
  every j in 0..pairs.size {
    every i in 0..j {
      not pairs[i].has(pairs[j].first) and not pairs[i].has(pairs[j].second)
    }
  }
}

pub fn choose(pairs: [Pair]) -> Choice {
  claim are_separate(result.separate) and every pair in result.separate { pairs.has(pair) }

  forced = pairs.filter(pair => pair.first == pair.second)
  var taken = Set.of(forced.map(pair => pair.first))
  open = pairs.filter(pair => not taken.has(pair.first) and not taken.has(pair.second))
  (cut, is_matched) = match_up(open)
  taken.extend(cut)

  var matched = List<Pair>()
  for at, pair in open {
    if is_matched[at] { matched.push(pair) }
  }

  Choice { taken, separate: without_overlaps(forced + matched) }
}

// Drops each pair that shares a tile with an earlier one that was kept.
fn without_overlaps(pairs: [Pair]) -> List<Pair> {
  claim are_separate(result) and every pair in result { pairs.has(pair) }

  var kept = List<Pair>(), seen = Set<Tile>()
  for pair in pairs {
    invariant every each in kept { seen.has(each.first) and seen.has(each.second) }

    if seen.has(pair.first) or seen.has(pair.second) { continue }
    seen.add(pair.first)
    seen.add(pair.second)
    kept.push(pair)
  }

  kept
}

fn is_dark(tile: Tile) -> Bool {
  ((tile.left >> tile.level) + (tile.top >> tile.level)) % 2 == 0
}

// Sends a flow from a source to each dark tile, along the pairs, and from each light tile to a
// sink. Returns the tiles where the least cut is, and whether each pair has some of the flow.
pub fn match_up(pairs: [Pair]) -> (List<Tile>, List<Bool>) {
  claim result.1.size == pairs.size

  tiles = Set.of(pairs.flat_map(pair => [pair.first, pair.second]))
  (source, sink) = (tiles.size, tiles.size + 1)
  var edges = List<(Int, Int)>()
  for pair in pairs {
    (first, second) = (node_of(pair.first, tiles), node_of(pair.second, tiles))
    edges.push(if is_dark(pair.first) { (first, second) } else { (second, first) })
  }

  for node, tile in tiles.keys() {
    edges.push(if is_dark(tile) { (source, node) } else { (node, sink) })
  }

  network = Network.from_edges(tiles.size + 2, edges) else panic("over 2^30 borders have lines")
  flow = network.max_flow(source, sink, List.filled(edges.size, u32(1)))
  cut = tiles.keys().filter(tile => is_dark(tile) != flow.is_source_side[node_of(tile, tiles)])
  (cut, flow.edge_flows[..pairs.size].map(amount => amount > 0))
}

pub fn node_of(tile: Tile, tiles: Set<Tile>) -> Int {
  tiles.position(tile) else panic("each pair's tiles are numbered")
}
