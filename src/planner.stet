// Chooses the tiles for a set of shapes.
import ./cover { Cover }
import ./tile { Level, Levels, Tile }
import ./view { Shape, View }

pub data Plan { tiles: List<Tile>, area: Int }

// The limit is below the number of tiles that the shapes need at this level, or any finer one.
pub data OverLimit { needed: Int, level: Level }

pub fn plan(shapes: [Shape], map: Tile, levels: Levels, limit: Int?) -> Plan {
  require levels.coarsest <= map.level

  // The list never exceeds the limit, and without one there's always a list.
  claim if limit is some(most) { fails or result.tiles.size <= most } else { succeeds }

  // No two tiles share any ground, so none contains another.
  claim if succeeds { cover.are_apart(result.tiles) }

  // Every tile has an allowed size.
  claim if succeeds {
    every tile in result.tiles { levels.finest <= tile.level <= levels.coarsest }
  }

  // The area is that of the tiles.
  claim if succeeds { result.area == cover.area_of(result.tiles) }

  var found = survey(View.new(shapes, map), levels)
  if limit is some(most) { merge_to_limit(edit found, map, levels, most) }
  var tiles = List<Tile>()
  found.add_tiles_to(edit tiles, map)
  proof cover.never_overlaps(found, map)
  proof cover.has_allowed_sizes(found, map, levels)
  Plan { tiles, area: found.totals(map).area }
}

fn merge_to_limit(edit found: Cover, map: Tile, levels: Levels, limit: Int) {
  proved require cover.is_sound(found, map, levels)
  claim cover.is_sound(found, map, levels)
  claim succeeds == (cover.listed(found, map).size <= limit)

  // It only gives up when nothing more can be merged, and leaves alone a list that fits.
  claim if fails { cover.wastes(found, map, levels).is_empty() }
  claim if cover.listed(old found, map).size <= limit { found == old found }

  // Whatever was covered still is.
  claim every piece: Tile {
    if cover.covers(cover.listed(old found, map), piece) {
      cover.covers(cover.listed(found, map), piece)
    }
  }

  loop {
    totals = found.totals(map)
    if totals.count <= limit { return }
    if totals.least_waste is none {
      fail OverLimit { needed: totals.count, level: levels.coarsest }
    }

    found = replace(edit found, :empty).merge_cheapest(map, levels)
  }
}

// Finds the ground of the finest tiles that the shapes enter, in as few tiles as are allowed.
fn survey(view: View, levels: Levels) -> Cover {
  proved require view.tile.level >= levels.finest
  claim cover.is_sound(result, view.tile, levels)

  level = view.tile.level
  if view.is_empty() { return :empty }
  if level == levels.finest or (level <= levels.coarsest and view.is_filled()) { return :whole }

  quarters = [
    survey(view.quarter(0), levels),
    survey(view.quarter(1), levels),
    survey(view.quarter(2), levels),
    survey(view.quarter(3), levels),
  ]

  Cover.join(quarters, view.tile, levels)
}
