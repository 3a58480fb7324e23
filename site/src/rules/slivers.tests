import ./bridge { Width }
import ./design { Design }
import ./geometry { Point }
import ./helpers { doodle, hairs, scribble }
import ./thin_parts { ThinPart, thin_parts }
import ./weak_spots { WeakSpot, weak_spots_of }

// The part's root is in a neck, or it shares some edge with a tongue.
fn is_flagged_by(spot: WeakSpot, part: ThinPart) -> Bool {
  match spot {
    :neck(neck) => neck.middles.any(middle => middle.distance(part.root) <= 150)
    :tongue(tongue) => part.edge.any(point => tongue.edge.has(point))
  }
}

// Returns how many of the model's parts were checked.
fn expect_the_models_slivers(design: Design, width: Width) -> Int {
  stencil = design.stencil(width)
  spots = weak_spots_of(stencil)
  parts = thin_parts(stencil.sheet)
  missed = parts.first_where(part => not spots.any(spot => is_flagged_by(spot, part)))
  expect missed.map(part => part.root) == none
  parts.size
}

test "every sliver is flagged, as a sliver or as part of a neck or a tongue, at every width" {
  set_time_limit(4m)
  seed = each(0..18)
  sheets = [hairs(seed), doodle(seed), scribble(seed)]
  expect sheets.sum(sheet => expect_the_models_slivers(Design { sheet }, 200 + seed % 9 * 50)) > 0
}
