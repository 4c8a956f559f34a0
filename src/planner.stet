// Chooses the tiles for a set of shapes.
import ./cover { Cover }
import ./tile { Levels, Tile }
import ./view { Shape, View }

pub data Plan { tiles: List<Tile>, area: Int }

pub fn plan(shapes: [Shape], map: Tile, levels: Levels) -> Plan {
  require levels.coarsest <= map.level

  // No two tiles share any ground, so none contains another.
  claim cover.are_apart(result.tiles)

  // Every tile has an allowed size.
  claim every tile in result.tiles { levels.finest <= tile.level <= levels.coarsest }

  // The area is that of the tiles.
  claim result.area == cover.area_of(result.tiles)

  found = survey(View.new(shapes, map), levels)
  var tiles = List<Tile>()
  found.add_tiles_to(edit tiles, map)
  proof cover.never_overlaps(found, map)
  proof cover.has_allowed_sizes(found, map, levels)
  Plan { tiles, area: found.totals(map).area }
}

// Finds the ground of the finest tiles that the shapes enter, in as few tiles as are allowed.
fn survey(view: View, levels: Levels) -> Cover {
  proved require view.tile.level >= levels.finest
  claim cover.is_sound(result, view.tile, levels)

  level = view.tile.level
  if view.is_empty() { return :empty }
  if level == levels.finest or (level <= levels.coarsest and view.is_filled()) { return :whole }

  quarters = [
    survey(view.quarter(0), levels),
    survey(view.quarter(1), levels),
    survey(view.quarter(2), levels),
    survey(view.quarter(3), levels),
  ]

  Cover.join(quarters, view.tile, levels)
}
