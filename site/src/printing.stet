// The test print. Paint is dabbed over the stencil, which then lifts to show what got through.
import ./rules/geometry { Point }
import ./rules/sponge { Dab, Paint }

pub var paint = Paint.rainbow
pub var dabs = List<Dab>()
pub var is_lifted = false

pub fn set_paint(paint: Paint) { @paint = paint }

// Leaves clean paper, with the stencil lying on it.
pub fn clear() {
  hold_down()
  @dabs = []
}

pub fn hold_down() {
  dab_all_over.stop()
  lift_soon.stop()
  @is_lifted = false
}

pub fn dab_at(center: Point) {
  sponge.add(edit @dabs, Dab { center, paint: @paint, turn: Random.below(360) })
}

// A sponge that's dragged hops along, so it only lands again once it has gone some way.
pub fn drag_to(point: Point) {
  last = @dabs.last() else return
  hop = sponge.radius / 2
  if last.center.distance(point) < hop { return }
  for center in geometry.dots_between(last.center, point, 2 * hop)[1..] { dab_at(center) }
}

pub action dab_all_over() {
  restart if running

  lift_soon.stop()
  @is_lifted = false
  @dabs = []
  for handful in sponge.all_over().chunks(4) {
    await sleep(35ms)
    for center in handful { dab_at(center) }
  }

  lift_soon()
}

// The pause leaves time for another dab before the stencil comes away.
pub action lift_soon() {
  restart if running

  await sleep(600ms)
  @is_lifted = true
}
