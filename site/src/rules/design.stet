// What the person has made. It's what Undo steps through, and what the browser keeps.
import json { Json }
import ./bridge { Bridge, Width }
import ./brush { Brush }
import ./geometry { Point }
import ./grid { Node }
import ./outline
import ./pieces { Pieces }
import ./pins { Pin }
import ./sheet { Sheet, is_in_frame }
import ./stencil { Stencil }

pub data Design is Json { sheet: Sheet = Sheet(), pins: List<Pin> = [] }

pub fn Design.stencil(self, width: Width) -> Stencil {
  // However the sheet has been cut, there is a stencil for it.
  claim never panics
  claim terminates
  claim result.pieces.sheet == @sheet and result.width == width

  // A bridge that the person placed is used, just where it is, for as long as it holds an island or
  // braces a cut.
  claim every pin in @pins {
    if pin.must_stay(@sheet) { result.placed.has(pin.bridge) }
  }

  // Every placed bridge is one that the person placed, and still has something to do.
  claim every bridge in result.placed {
    any pin in @pins { pin.may_become(@sheet, bridge) }
  }

  // Each pin is laid once at most, and one that has found a new edge isn't lost.
  claim result.placed == @pins.filter_map(pin => pin.refitted(result.pieces)).map(pin => pin.bridge)
  claim result.placed.size <= @pins.size

  // A tidy design shows all of its pins.
  claim if @is_tidy() { result.placed == @pins.map(pin => pin.bridge) }

  pieces = Pieces.of(@sheet)
  placed = @pins.filter_map(pin => pin.refitted(pieces)).map(pin => pin.bridge)
  Stencil(pieces, placed, width)
}

pub fn Design.draw(edit self, with_brush: Brush, lines: [List<Point>]) {
  claim @pins == old @pins

  // A cut takes all that's under it, apart from the frame.
  claim every node: Node {
    if with_brush.effect == :cut
        and not is_in_frame(node)
        and any line in lines { with_brush.covers(line, node) } {
      not @sheet.has(node)
    }
  }

  for line in lines { with_brush.draw(edit @sheet, line) }

  brush.sweep_crumbs(edit @sheet)
}

// A brush that only comes near an edge changes the sheet's levels, but nothing that's cut.
pub fn Design.differs_from(self, other: Design) -> Bool {
  @pins != other.pins or outline.outlines_of(@sheet) != outline.outlines_of(other.sheet)
}

// Every pin is in use just as it is, so none lies hidden for a later cut to bring back.
pub spec fn Design.is_tidy(self) -> Bool {
  every pin in @pins { pin.is_settled(@sheet) }
}

// Forgets the pins that have nothing left to do, and keeps the rest as the stencil lays them.
pub fn Design.tidy(edit self) {
  claim @is_tidy() and @sheet == old @sheet
  claim every pin in old @pins {
    if pin.must_stay(@sheet) { @pins.has(pin) }
  }

  claim every pin in @pins {
    any before in old @pins {
      pin.is_brace == before.is_brace and before.may_become(@sheet, pin.bridge)
    }
  }

  if @pins.is_empty() { return }
  pieces = Pieces.of(@sheet)
  @pins = @pins.filter_map(pin => pin.refitted(pieces))
}

pub fn Design.place(edit self, pieces: Pieces, bridge: Bridge) {
  claim @sheet == old @sheet
  claim if (old @pins).any(pin => pin.bridge == bridge) {
    @pins == old @pins
  } else {
    @pins == old @pins + [Pin(pieces, bridge)]
  }

  if not @pins.any(pin => pin.bridge == bridge) { @pins.push(Pin(pieces, bridge)) }
}

pub fn Design.take_off(edit self, bridge: Bridge) {
  claim @sheet == old @sheet
  claim every pin: Pin {
    @pins.has(pin) == ((old @pins).has(pin) and pin.bridge != bridge)
  }

  @pins.retain(pin => pin.bridge != bridge)
}
