// Designs that have been worked on with every tool, for the tests that need more than a scribble.
import random
import ./bridge { Width }
import ./brush { Brush }
import ./design { Design }
import ./geometry { Point }
import ./helpers { scribble, width_for }
import ./pieces { Pieces }
import ./span
import ./weak_spots { WeakSpot }

pub data Session {
  placed: Design,  // A scribble, with bridges and braces wherever some clicks fell.
  widened: Design,  // In the middle of a stroke, which has widened the cuts under some of those.
  spots: List<WeakSpot>,  // The weak spots after that stroke.
  mended: Design,  // Once they've been strengthened.
  beaded: Design,  // The first of these, with a small patch on the middle of each placed bridge.
}

pub fn session(seed: Int, width: Width) -> Session {
  var rng = random.new(seed), design = Design { sheet: scribble(seed) }
  pieces = Pieces.of(design.sheet)
  for _ in 0..16 {
    click = Point { x: rng.below(9000), y: rng.below(8000) }
    if span.bridge_at(pieces, click) is some(bridge) { design.place(pieces, bridge) }
  }

  design.tidy()
  placed = copy design
  for i in 0..placed.pins.size by 2 {
    bridge = placed.pins[i].bridge
    wider = Brush { effect: :cut, width: bridge.length() + 100 + rng.below(300) }
    design.draw(wider, [[bridge.middle()]])
  }

  widened = copy design
  design.tidy()
  spots = weak_spots.weak_spots_of(design.stencil(width))
  weak_spots.strengthen(edit design, spots, width)

  var beaded = copy placed
  beaded.draw(Brush { effect: :patch, width: 300 }, placed.pins.map(pin => [pin.bridge.middle()]))
  Session { placed, widened, spots, mended: design, beaded }
}

pub fn Session.designs(self) -> List<Design> { [@placed, @widened, @mended, @beaded] }

// The tests that use sessions take their seeds from 0 to 17, which has every width twice.
pub const session_count = 18

test "the sessions have every kind of bridge and repair" {
  set_time_limit(120s)
  var (holding, braces, stretched, dropped, automatic, necks, tongues) = (0, 0, 0, 0, 0, 0, 0)
  for seed in 0..session_count {
    worked = session(seed, width_for(seed))
    after = worked.widened.stencil(width_for(seed))
    holding += worked.placed.pins.count(pin => not pin.is_brace)
    braces += worked.placed.pins.count(pin => pin.is_brace)
    stretched += after.placed.count(bridge => worked.placed.pins.all(pin => pin.bridge != bridge))
    dropped += worked.placed.pins.size - after.placed.size
    automatic += after.automatic.size
    necks += worked.spots.count(spot => spot is :neck(_))
    tongues += worked.spots.count(spot => spot is :tongue(_))
  }

  expect [holding, braces, stretched, dropped, automatic, necks, tongues].all(count => count >= 10)
}
