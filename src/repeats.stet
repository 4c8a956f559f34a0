// Takes the repeats out of the shapes, so that they cost no more than reading them.
//
// A recorder that's left on repeats a point, and a shuttle repeats a leg. That adds no ground, but
// each tile on the way would have to test every copy. So before any tile is tested, each segment
// gets its ends in order, which makes the way back equal to the way there. Equal ones are then kept
// once, in one of two ways:
//
// - How often a route passes doesn't matter. `moves_of` gives its legs in that form, and `distinct`
//   drops the copies across all routes: of corridors in `View.new`, and of strips in
//   `usual_strips.find`.
// - How often a polygon passes decides its winding. So `edges_of` keeps a count with each line, for
//   `Outline.new`. Its spikes are found in the whole ring, by a sweep that merges their passes.
//
// Points that are only close, passes with different ends, and copies of a polygon aren't repeats.
import ./ground { Shape, legs }
import ./hairlines { Step }
import ./outline { turn, turn_below, winding_around }
import ./position { Position }
import ./segment { Corridor, Fraction, Segment, Width }
import ./tile { Point }

part proofs/repeats, proofs/counting

// Rule 13. Staying at a route's point, or going back over a leg on the way or at the end, changes
// neither what it asks for nor where it has no width. Only those decide which tiles are needed.
pub proof fn repeats_add_nothing(width: Width, points: List<Point>, longer: List<Point>, at: Int) {
  spec (plain, repeated) = (Shape.route(width, points), Shape.route(width, longer))

  require 0 <= at < points.size
  require longer == points[..at + 1] + points[at..]
    or (at > 0 and longer == points[..at + 1] + points[at - 1..])
    or (0 < at == points.size - 1 and longer == points + [points[at - 1]])

  claim every p: Position { repeated.holds(p) == plain.holds(p) }
  claim every step: Step { repeated.has_hairline(step) == plain.has_hairline(step) }

  retraces_repeats(points, longer, at)
  has_same_ground(legs(longer), legs(points), width)
}

// Legs with the same ground as a route's. Each has its ends in order, so going back over one gives
// an equal one. Staying at a point adds none, unless the route never leaves it.
//
// The spec's `legs` judges this, so neither may be built on the other.
pub fn moves_of(points: [Point]) -> List<Segment> {
  proved require not points.is_empty()
  claim retraces(result, legs(points)) and retraces(legs(points), result)

  var moves = List<Segment>()
  for at in 1..points.size {
    // Until the first move it's still at the start, and after that it's at the end of a move.
    invariant if moves.is_empty() {
      every done in 0..at { points[done] == points[0] }
    } else {
      retraces(legs(points)[..at - 1], moves) and any move in moves { move.ends_at(points[at - 1]) }
    }

    prove legs(points)[at - 1] == Segment { from: points[at - 1], to: points[at] }
    leg = Segment { from: points[at - 1], to: points[at] }
    if leg.from != leg.to { moves.push(leg.in_order()) }
  }

  if moves.is_empty() { [Segment { from: points[0], to: points[0] }] } else { moves }
}

// Keeps the first of each set of equal items, in their order.
pub fn distinct<T: Key + Copy>(take items: List<T>) -> List<T> { Set.of(items).into_list() }

// All of an outline's passes between two points. `times` is how often it runs along the line, less
// how often it runs back, so for a slit or a spike it's 0.
pub data Edge { line: Segment, times: Times }
pub type Times = Int where -(1 << 56) <= it <= 1 << 56

// Gives one edge for all the sides between the same two points, so that a tile only tests it once.
pub fn edges_of(ring: [Segment]) -> List<Edge> {
  claim stand_for(result, ring)

  var passes = Map<Segment, Times>()
  passes.reserve(ring.size)
  for at, side in ring {
    // The prover can find this one by itself, but it's what the loop is for.
    invariant stand_for(as_edges(passes), ring[..at])
    invariant every _, times in passes { -at <= times <= at }

    spec before = as_edges(passes)
    spec place = passes.position(side.in_order()) else passes.size
    passes.get_or_insert(side.in_order(), 0) += heading(side)
    proof counts_one_more(before, as_edges(passes), ring[..at], side, place)
  }

  passes.map((line, times) => Edge { line, times })
}

// 1 if the side's ends are in order, -1 if they aren't, and 0 if it goes nowhere.
fn heading(side: Segment) -> Int {
  if side.from == side.to { 0 } else if side == side.in_order() { 1 } else { -1 }
}
