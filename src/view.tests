import ./held { Held }
import ./model { World }
import ./strip
import ./worlds { random_world, shapes_of, tangled_world, vast_world }

// How many things the whole map's view has to test its quarters against, or cut into pieces.
fn work_for(world: World) -> Int {
  (shapes, map) = (shapes_of(world), Tile.whole_map(world.depth))
  strips = strip.usual_strips(shapes, Held.new([], map))
  view = View.new(shapes, map, proof_only([]), strips)
  view.outlines.size + view.corridors.size + strips.size
}

test "repeated points and passes add no work" (seed: u64) {
  world = each(random_world(seed), tangled_world(seed), vast_world(seed))
  expect work_for(worlds.with_repeats(world, seed)) == work_for(world)
}
