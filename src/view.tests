import ./model { Spot, World }
import ./real
import ./worlds { random_world, tangled_world, vast_world }

// How many things the whole map's view has to test its quarters against, or cut into pieces.
fn work_for(world: World) -> Int {
  input = real.input(world)
  view = input.gap().view
  view.outlines.size + view.corridors.size + input.strips().size
}

test "repeated points and passes add no work" (seed: u64) {
  world = each(random_world(seed), tangled_world(seed), vast_world(seed))
  expect work_for(worlds.with_repeats(world, seed)) == work_for(world)
}

test "a polygon's repeated point doesn't cut a spike that passes it in two" {
  ring = [(4, 0), (4, 4), (8, 0), (0, 0), (8, 0), (4, 4)].map(((x, y)) => Spot { x, y })
  world = World { depth: 3, figures: [:polygon(ring)], min_zoom: 0, max_zoom: 3 }
  expect work_for(World { ..world, figures: [:polygon(ring + [ring[0]])] }) == work_for(world)
}
