// What the person has made. It's what Undo steps through, and what the browser keeps.
import json { Json }
import ./bridge { Bridge, Width }
import ./brush { Brush }
import ./geometry { Point }
import ./pieces { Pieces }
import ./pins { Pin }
import ./sheet { Sheet }
import ./stencil { Stencil }

pub data Design is Json { sheet: Sheet = Sheet(), pins: List<Pin> = [] }

pub fn Design.stencil(self, width: Width) -> Stencil {
  // However the sheet has been cut, there is a stencil for it.
  claim never panics
  claim terminates
  claim result.pieces.sheet == @sheet and result.width == width

  // A bridge that the person placed is used, just where it is, for as long as it holds an island or
  // braces a cut.
  claim every pin in @pins {
    if pin.must_stay(result.pieces) { result.placed.has(pin.bridge) }
  }

  // Every placed bridge is one that the person placed, and still has something to do.
  claim every bridge in result.placed {
    any pin in @pins { pin.may_become(result.pieces, bridge) }
  }

  // No pin is laid twice, and one that has found a new edge isn't lost.
  claim result.placed == @pins.filter_map(pin => pin.refitted(result.pieces)).map(pin => pin.bridge)
  claim result.placed.size <= @pins.size

  pieces = Pieces.of(@sheet)
  placed = @pins.filter_map(pin => pin.refitted(pieces)).map(pin => pin.bridge)
  Stencil(pieces, placed, width)
}

pub fn Design.draw(edit self, with_brush: Brush, lines: [List<Point>]) {
  for line in lines { with_brush.draw(edit @sheet, line) }
  brush.sweep_crumbs(edit @sheet)
}

// Forgets the pins that have nothing left to do, so that a later cut can't bring them back.
pub fn Design.tidy(edit self) {
  if @pins.is_empty() { return }
  pieces = Pieces.of(@sheet)
  @pins = @pins.filter_map(pin => pin.refitted(pieces))
}

pub fn Design.place(edit self, pieces: Pieces, bridge: Bridge) {
  if not @pins.any(pin => pin.bridge == bridge) { @pins.push(Pin(pieces, bridge)) }
}

pub fn Design.take_off(edit self, bridge: Bridge) { @pins.retain(pin => pin.bridge != bridge) }
