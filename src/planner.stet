// Chooses the tiles for a set of shapes.
import ./cover { Cover, bare, listed }
import ./fewest { Fewest }
import ./gap { Gap }
import ./greedy
import ./ground { Ground, Shape }
import ./held { Held, are_replaced }
import ./position { Position }
import ./strip { Strip }
import ./tile { Level, Levels, Tile, area_at }
import ./usual_strips

part proofs/planner

pub data Plan {
  tiles: List<Tile>,
  area: Int,
  dropped: List<Tile>,  // the held tiles that the listed ones replace
  dropped_area: Int,
  strips: ProofOnly<List<Strip>>,  // for claims only: the sides that the lines with no width took
}

// The limit is below the number of tiles that the shapes need at this level, or any finer one.
pub data OverLimit { needed: Int, level: Level }

// Whether the tiles cover each unit square of `area` that's needed.
pub spec fn misses_nothing(tiles: [Tile], requested: Ground, area: Tile) -> Bool {
  every square: Tile {
    if square.level == 0 and area.contains(square) and requested.needs(square) {
      cover.covers(tiles, square)
    }
  }
}

pub spec fn are_all_needed(tiles: [Tile], requested: Ground) -> Bool {
  every tile in tiles { requested.needs(tile) }
}

// Whether each of the finest tiles that this one divides into is needed.
pub spec fn is_needed_throughout(tile: Tile, requested: Ground, finest: Level) -> Bool {
  decreases tile.level

  if tile.level <= finest { return requested.needs(tile) }
  every at in 0..4 { is_needed_throughout(tile.quarter(at), requested, finest) }
}

// Whether some tiles, however they were chosen, would do as a list if there were no limit.
pub spec fn is_acceptable(tiles: [Tile], requested: Ground, levels: Levels) -> Bool {
  misses_nothing(tiles, requested, requested.map) and every tile in tiles {
    tile.is_on_grid() and levels.finest <= tile.level <= levels.coarsest
  }
}

// Whether every such list is this long, if the lines with no width keep to the ground's strips.
pub spec fn takes_at_least_on_these_sides(count: Int, requested: Ground, levels: Levels) -> Bool {
  every tiles: List<Tile> {
    if is_acceptable(tiles, requested, levels) { tiles.size >= count }
  }
}

pub spec fn is_greedy_list(tiles: [Tile], requested: Ground, levels: Levels, limit: Int?) -> Bool {
  map = requested.map
  exact = greedy.exact(requested, map, levels)

  // The tiles are the map's own, with allowed sizes. They miss nothing, and each one is needed.
  requested.is_valid()
    and is_acceptable(tiles, requested, levels)
    and are_all_needed(tiles, requested)
    and match limit {
      // The list is the exact cover, after the merges that the limit forces, least waste first.
      some(most) => tiles == listed(greedy.merged(exact, map, levels, most), map)

      // With no limit, a larger tile is only listed if all of the finest ones in it are needed.
      none => {
        tiles == listed(exact, map)
          and every tile in tiles { is_needed_throughout(tile, requested, levels.finest) }
      }
    }
}

// The claims are in the order of NOTES.md's rules, and have their numbers.
pub fn plan(shapes: [Shape], map: Tile, held: [Tile], levels: Levels, limit: Int?) -> Plan {
  spec asked = Ground { shapes, map, held }

  require levels.coarsest <= map.level
  proved require ground.are_valid(shapes, map) and ground.are_map_tiles(held, map, map.level)

  // 1. Every requested point lies in a listed or a held tile, even if its coordinates aren't whole.
  // It still does once the dropped tiles are deleted.
  claim if succeeds { asked.is_covered_by(result.tiles) }
  claim if succeeds {
    asked.is_covered_after(fetching: result.tiles, deleting: result.dropped)
  }

  // 2. No two tiles share any ground, so none contains another.
  claim if succeeds { cover.are_apart(result.tiles) }

  // 3. The list never exceeds the limit, and without one there's always a list. Every tile is one
  // of the map's, and has an allowed size.
  claim if limit is some(most) { fails or result.tiles.size <= most } else { succeeds }
  claim if succeeds { ground.are_map_tiles(result.tiles, map, map.level) }
  claim if succeeds {
    every tile in result.tiles { levels.finest <= tile.level <= levels.coarsest }
  }

  // 4. A limit is only refused if no list that has every missing point could meet it, whichever
  // side of a border it takes. At the level that's named, none is shorter than `needed`.
  claim if fails OverLimit { needed, .. } { limit is some(most) and needed > most }
  claim if fails OverLimit { needed, level } {
    levels.coarsest <= level <= map.level and asked.takes_at_least_on_any_sides(needed, level)
  }

  // 5 and 8. Each listed tile brings a requested point that isn't held, and isn't just one of its
  // corners. The rest of rule 8 is `second_run_lists_nothing`.
  claim if succeeds {
    every tile in result.tiles { asked.touches_more_than_a_corner(tile) }
  }

  // 6. The list is the one that merging gives, for the sides that were chosen. Those are the usual
  // ones, unless no list could meet the limit with them.
  claim if succeeds {
    is_greedy_list(result.tiles, Ground { ..asked, strips: result.strips }, levels, limit)
  }

  claim if succeeds {
    strip.are_usual(result.strips, map)
      or (limit is some(most)
        and takes_at_least_on_these_sides(
          most + 1,
          Ground { ..asked, strips: usual_strips.find(shapes, Held.new(held, map)) },
          levels,
        ))
  }

  // 7. The areas are those of the listed tiles, and of the dropped ones, none of which comes twice.
  claim if succeeds { result.area == cover.area_of(result.tiles) }
  claim if succeeds {
    cover.are_apart(result.dropped) and result.dropped_area == cover.area_of(result.dropped)
  }

  // 9. The dropped tiles are just the held ones inside a listed tile, and inside no other held one.
  claim if succeeds { are_replaced(result.dropped, held, result.tiles) }

  // 10. It always gets as far as a list or a refusal, given the memory.
  claim terminates
  claim never panics except ["deep recursion"]

  holdings = Held.new(held, map)
  (found, strips) = choose_cover(shapes, holdings, levels, limit)

  spec requested = Ground { ..asked, strips }
  var tiles = List<Tile>()
  found.add_tiles_to(edit tiles, map)
  proof cover.never_overlaps(found, map)
  proof cover.has_allowed_sizes(found, map, levels)
  proof cover.ignores_totals(found, map, levels)
  proof cover.stays_on_grid(found, map)
  proof covers_each_point(tiles, requested)
  proof touches_more_than_corners(found, requested)
  proof cover.stays_inside(found, map)
  (dropped, dropped_area) = replaced_by(found, holdings)
  proof dropping_loses_nothing(tiles, dropped, asked)
  Plan { tiles, area: found.totals(map).area, dropped, dropped_area, strips }
}

// Rule 8. Once a run's list is fetched, another run lists nothing, at any zooms and with any limit.
// That's so whichever of the `deletable` tiles are gone by then.
pub proof fn second_run_lists_nothing(
  shapes: [Shape],
  map: Tile,
  held: [Tile],
  fetched: [Tile],
  deletable: [Tile],
  after: [Tile],
  levels: Levels,
  limit: Int?,
) {
  require ground.are_valid(shapes, map), ground.are_map_tiles(after, map, map.level)
  require levels.coarsest <= map.level, (limit else 0) >= 0

  // `plan` claims this of the dropped tiles, and `spare.find` of those and the spare ones together.
  require Ground { shapes, map, held }.is_covered_after(fetching: fetched, deleting: deletable)

  require every tile in fetched { after.has(tile) }
  require every tile in held { after.has(tile) or cover.covers(deletable, tile) }

  claim plan(shapes, map, after, levels, limit).tiles.is_empty()

  spec again = Ground { shapes, map, held: after }
  prove every p: Position { not again.lacks(p) }
  prove ground.are_map_tiles([], map, 0) and again.is_covered_by([])
}

// The cover of what's missing, and the sides that it gives the lines with no width. Those are the
// usual sides, or if they can't meet the limit, the ones that need the fewest tiles.
fn choose_cover(
  shapes: [Shape],
  holdings: Held,
  levels: Levels,
  limit: Int?,
) -> (Cover, ProofOnly<List<Strip>>) {
  spec map = holdings.area

  proved require ground.are_valid(shapes, map) and levels.coarsest <= map.level
  proved require ground.are_map_tiles(holdings.tiles, map, map.level)

  usual = usual_strips.find(shapes, holdings)
  gap = Gap.new(shapes, holdings, usual)
  most = limit else return (survey(gap, levels, detail: levels.finest), proof_only(usual))
  found = cover_within_limit(gap, levels, most) catch over {
    best = sides_within_limit(gap, usual, over.level, levels.coarsest, most)
    return (cover_on_sides(best, shapes, holdings, levels, most), proof_only(best.strips))
  }

  (found, proof_only(usual))
}

// Starts again with sides that are known to meet the limit.
fn cover_on_sides(best: Fewest, shapes: [Shape], held: Held, levels: Levels, limit: Int) -> Cover {
  spec asked = Ground { shapes, map: held.area, held: held.tiles }

  proved require best.is_enough_for(asked, levels.coarsest) and best.tiles.size <= limit
  proved require levels.coarsest <= held.area.level
  claim listed(result, held.area).size <= limit

  gap = Gap.new(shapes, held, best.strips)
  prove is_acceptable(best.tiles, Ground { ..asked, strips: best.strips }, levels)
  cover_within_limit(gap, levels, limit) catch _ { panic("the chosen sides meet the limit") }
}

// The outermost held tiles that are inside listed ones, and their area.
fn replaced_by(found: Cover, holdings: Held) -> (List<Tile>, Int) {
  claim are_replaced(result.0, holdings.tiles, listed(found, holdings.area))
  claim cover.are_apart(result.0) and result.1 == cover.area_of(result.0)

  outermost = holdings.outermost()
  dropped = outermost.filter(tile => found.has(holdings.area, tile))
  proof cover.stays_inside(found, holdings.area)
  prove cover.area_of(dropped) <= cover.area_of(outermost)
  (dropped, dropped.sum(tile => tile.area()))
}

// Chooses the sides that need the fewest tiles of the level `coarsest`. It counts larger tiles
// first, from the level where the usual sides needed too many, so no count gets far past the limit.
// It takes the gap, so that its memory is free before the one for the new sides is surveyed.
fn sides_within_limit(
  take gap: Gap,
  usual: [Strip],
  from: Level,
  coarsest: Level,
  limit: Int,
) -> Fewest {
  proved require gap.view.tile == gap.view.ground.map and usual == gap.view.ground.strips
  proved require coarsest <= from <= gap.view.tile.level

  spec asked = Ground { ..(old gap).view.ground, strips: [] }
  claim if succeeds {
    result.is_enough_for(asked, coarsest) and result.tiles.size <= limit
  }

  claim if fails OverLimit { needed, level } {
    needed > limit
      and coarsest <= level <= from
      and asked.takes_at_least_on_any_sides(needed, level)
  }

  var level = from
  loop {
    decreases level

    best = fewest.at_level(gap, usual, level)
    if best.tiles.size > limit { fail OverLimit { needed: best.tiles.size, level } }
    if level == coarsest { return best }
    level -= 1
  }
}

// Each survey looks this many levels deeper than the last, and so costs about four times as much.
const detail_step = 2

// Gives what merging the exact cover would, but seldom has to find that, which may be huge.
//
// A rough survey has already made the merges inside each tile of its detail, and those all waste
// less than such a tile's area. So if the limit forces every merge that wastes less than that, they
// would all have been made anyway.
fn cover_within_limit(gap: Gap, levels: Levels, limit: Int) -> Cover {
  proved require levels.coarsest <= gap.view.tile.level and gap.view.tile == gap.view.ground.map

  spec map = gap.view.tile
  spec requested = gap.view.ground
  claim if fails OverLimit { needed, .. } {
    needed > limit and takes_at_least_on_these_sides(needed, requested, levels)
  }

  claim if fails OverLimit { level, .. } { levels.coarsest <= level <= map.level }

  claim if succeeds { cover.is_sound(result, map, levels) }
  claim if succeeds { misses_nothing(listed(result, map), requested, map) }
  claim if succeeds { are_all_needed(listed(result, map), requested) }
  claim if succeeds { listed(result, map).size <= limit }
  claim if succeeds {
    bare(result) == greedy.merged(greedy.exact(requested, map, levels), map, levels, limit)
  }

  refuse_hopeless_limit(gap, levels, limit)
  var detail = levels.coarsest
  loop {
    decreases detail

    var found = survey(gap, levels, detail)
    spec surveyed = found
    proof merges_to_fewest(surveyed, requested, levels)
    forced_below = merge_to_limit(edit found, gap.view.tile, levels, limit)
    proof greedy.rough_ends_alike(bare(surveyed), requested, map, levels, limit, detail)
    if detail == levels.finest or forced_below >= area_at(detail) { return found }
    detail = max(detail - detail_step, levels.finest)
  }
}

// Even the coarsest allowed tiles may be too many to count. So this counts larger ones first, from
// the whole map down, and no count gets past four times the limit.
fn refuse_hopeless_limit(gap: Gap, levels: Levels, limit: Int) {
  proved require gap.view.tile == gap.view.ground.map
  claim if fails OverLimit { needed, .. } {
    needed > limit and takes_at_least_on_these_sides(needed, gap.view.ground, levels)
  }

  claim if fails OverLimit { level, .. } { levels.coarsest <= level <= gap.view.tile.level }

  for level in reverse levels.coarsest + 1..gap.view.tile.level + 1 {
    one_size = Levels { finest: level, coarsest: level }
    found = survey(gap, one_size, detail: level)
    needed = found.totals(gap.view.tile).count
    proof cover.has_no_merges(found, gap.view.tile, one_size)
    proof has_fewest_tiles(found, gap.view.ground, one_size, levels)
    if needed > limit { fail OverLimit { needed, level } }
  }
}

// Returns an area such that the limit forces every merge that wastes less.
fn merge_to_limit(edit found: Cover, map: Tile, levels: Levels, limit: Int) -> Int {
  proved require cover.is_sound(found, map, levels)
  claim cover.is_sound(found, map, levels)
  claim succeeds == (listed(found, map).size <= limit)

  // It only gives up when nothing more can be merged, and leaves alone a list that fits.
  claim if fails { cover.wastes(found, map, levels).is_empty() }
  claim if fails OverLimit { needed, level } {
    needed == listed(found, map).size and level == levels.coarsest
  }

  claim if listed(old found, map).size <= limit { found == old found }

  // Whatever was covered still is.
  claim every piece: Tile {
    if cover.covers(listed(old found, map), piece) { cover.covers(listed(found, map), piece) }
  }

  claim cover.grew_from(listed(found, map), listed(old found, map))

  // It follows the rule, and the area that it returns is never too large.
  spec start = bare(old found)
  claim bare(found) == greedy.merged(start, map, levels, limit)
  claim if succeeds {
    every bound: Int {
      if 0 < bound <= result { greedy.forces_merges(start, map, levels, limit, bound) }
    }
  }

  var greatest_waste = 0
  loop {
    invariant greedy.merged(bare(found), map, levels, limit)
      == greedy.merged(start, map, levels, limit)

    // Merges that waste less than some bound are all made before any that wastes more.
    invariant greedy.is_on_the_way(start, bare(found), map, levels, limit, greatest_waste)
    decreases listed(found, map).size

    proof cover.ignores_totals(found, map, levels)
    totals = found.totals(map)
    if totals.count < limit { return greatest_waste }

    // The list only just fits, so it would be too long without any of the merges before the next.
    if totals.count == limit {
      return max(greatest_waste, totals.least_waste else map.area())
    }

    waste = totals.least_waste else fail OverLimit { needed: totals.count, level: levels.coarsest }
    proof greedy.merges_once(bare(found), map, levels, limit, waste)
    proof greedy.stays_on_the_way(start, bare(found), map, levels, limit, greatest_waste, waste)
    greatest_waste = max(greatest_waste, waste)
    found = replace(edit found, :empty).merge_cheapest(map, levels)
  }
}

// Finds the ground of the finest tiles that are needed, in as few tiles as are allowed. But
// all that's in one tile of the level `detail` is replaced by the smallest tile that contains it.
fn survey(gap: Gap, levels: Levels, detail: Level) -> Cover {
  proved require gap.view.tile.level >= levels.finest and detail <= levels.coarsest
  claim cover.is_sound(result, gap.view.tile, levels)
  claim misses_nothing(listed(result, gap.view.tile), gap.view.ground, gap.view.tile)
  claim are_all_needed(listed(result, gap.view.tile), gap.view.ground)
  claim if detail == levels.finest {
    every tile in listed(result, gap.view.tile) {
      is_needed_throughout(tile, gap.view.ground, levels.finest)
    }
  }

  claim if detail == levels.finest {
    bare(result) == greedy.exact(gap.view.ground, gap.view.tile, levels)
  }

  claim greedy.is_rough(bare(result), gap.view.ground, gap.view.tile, levels, detail)
  decreases gap.view.tile.level

  level = gap.view.tile.level
  proof ground.needs_just_if_a_square_is(gap.view.ground, gap.view.tile)
  if gap.is_empty() {
    proof greedy.exact_is_empty(gap.view.ground, gap.view.tile, levels)
    return :empty
  }

  if level == levels.finest { return :whole }
  if level <= levels.coarsest and gap.is_filled() {
    proof is_full_if_all_needed(gap.view.tile, gap.view.ground, levels.finest)
    proof greedy.exact_is_whole(gap.view.ground, gap.view.tile, levels)
    return :whole
  }

  parts = [gap.quarter(0), gap.quarter(1), gap.quarter(2), gap.quarter(3)]
  if level <= detail and parts.count(part => not part.is_empty()) >= 2 {
    proof greedy.whole_is_rough(gap.view.ground, gap.view.tile, levels, detail)
    return :whole
  }

  quarters = [
    survey(parts[0], levels, detail),
    survey(parts[1], levels, detail),
    survey(parts[2], levels, detail),
    survey(parts[3], levels, detail),
  ]

  proof greedy.joins_rough(cover.all_bare(quarters), gap.view.ground, gap.view.tile, levels, detail)
  Cover.join(quarters, gap.view.tile, levels)
}
