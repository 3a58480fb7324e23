# Reviews

## 2027-01-09, at aa769e9

Three bugs, none of which breaks the stencil's rules, and three things for the owner to decide. Each was seen on the released page in Chromium. Points are millimeters from the sheet's top left corner. The code hasn't changed since the review below, so its two bugs are still open.

### Bugs

**1. A double click on Keep it cuts a hole in the design that was to be kept.**

- **Input:** In a window of 1300 by 850 px, on a blank sheet, cut a ring of radius 20 round (60, 60). Cut a dot at (150, 30), and Undo. Press Blank sheet, and double-click Keep it.
- **Right answer:** Only the ring, and Redo brings back the dot. README.md says that Keep it changes nothing, and its ticket adds "not the design, the tool, Undo or Redo".
- **What it did:** It cut a 6 mm hole at (155.3, 78.5), where the button had been, and the hole was still there after a reload. Undo can take it back until then, but Redo was disabled, so the undone dot was lost. It was the same with 50, 150 or 300 ms between the clicks.
- **Replace does it too,** leaving a "blank" sheet with a hole at (174.5, 78.5), and so does Close in Help.

**2. A click of Bridge at the end of a thin cut can fill the whole cut.**

- **Input:** On a blank sheet, with a 3 mm brush, 3 mm bridges and a height of 100, cut the letters `HI`. Choose Bridge, and click the top of the I, at (134.5, 25).
- **Right answer:** A short bridge across the I, or none. SPEC.md's bridges are little, and a click 1 mm higher gives one that's 4 mm long.
- **What it did:** It laid a bridge 100 mm long, from (135, 25) to (135, 125), which covers all of the I. The saved file had only the H. Undo brings the I back, and with a mouse the long bridge is previewed first.
- **It doesn't take Letters.** Round the ends of three straight 3 mm cuts, 5 to 11 of about 105 places offered such a bridge. I didn't see it with a 4 or 6 mm brush.

**3. On a phone, a tap that slips by 2 px doesn't take a bridge off.** This one is minor, and was seen in Chromium's emulation.

- **Input:** On a touch screen of 390 by 800 px, cut a ring of radius 30 round (100, 75), and place a bridge at (70, 75). Tap that bridge, with the finger moving 2 px before it lifts.
- **Right answer:** The bridge comes off, as the hint says. That's about a third of a millimeter of glass, and the browser itself reports a click.
- **What it did:** The bridge stayed. After a slip to the right nothing happened, and after a slip down it had moved by about 1 mm. With a slip of 1 px it came off.

### For the owner to decide

- **Should a pinch on the sheet cut?** On a phone the sheet is under 2 px to the millimeter, so it's natural to try to zoom. Spreading two fingers on it didn't zoom, and cut along the first finger's path. Undo takes that back.
- **Should a speck of a hole count as a hole?** Cut a 24 mm dot at (100, 75), and patch a 24 mm dot at (104, 76), to make a moon. Beyond one horn, the outlines have a second hole of 0.007 mm², so the page flags "Thin neck, 0.3 mm wide". That happened with 6 of 78 moons. Crumbs of sheet are swept away, but specks of hole aren't.
- **Should Strengthen all say when it stops short?** With a 3 mm brush, cut a square spiral that fills the sheet, with its turns 4.5 mm apart. Strengthen all took 5 seconds, placed 12 braces, and left "Floppy tongue, 134 mm long". The row stays in the list, so it isn't hidden.

### What else was tried, and held

- **Placed bridges among repairs:** 75 random designs of cuts and patches, with 569 clicks of Bridge and 263 repairs. Each click placed the bridge that was previewed, each repair changed the sheet, Strengthen all left no spot, and a reload changed nothing.
- **Moving bridges:** dragging one off the sheet and onto another, widening its cut up to 24 mm, and placing, moving and removing one by keyboard.
- **Tongues with wide roots:** 123 large discs that hang by up to 12 mm, between the sharp tips of a cut. All were flagged but three, whose roots were within 0.6 mm of that limit.
- **Limits:** 205 strokes and then all 200 steps of Undo and Redo, 200 characters at 120 mm across or down, and drawing quickly among 28 islands.
- **The rest of the page:** blocked storage, which is reported, shortcuts after the focused button is disabled, a stroke that ends off the sheet, a click on the sheet to close the menu, the test dab, dark mode, and Help on a phone.

## 2027-01-09, at 8678992

Two bugs, and three things for the owner to decide. Each was seen on the released page in Chromium. Points are millimeters from the sheet's top left corner.

### Bugs

**1. A long floppy tongue gets "No weak spots found", and is saved with no warning.**

- **Input:** On a blank sheet, cut away all but the frame, so that 17.8% is left. Set the bridges to 6 mm. Choose Letters, set the height to 15, type `..` and press Patch letters.
- **Right answer:** A Floppy tongue of about 70 mm, with Brace, and a warning on saving. The dots hang from the top of the frame by one strip, from (94.5, 8) to (94.5, 74), that's 6 mm wide. README.md's tongue needs only 36 mm from such a root, and SPEC.md has the page find them. With 5.5 mm bridges, this design does get "Floppy tongue, 70 mm long".
- **What it did:** It showed the green tick and "No weak spots found." Save outlines said only "Saved stencil.svg. Cut or print it at 100%."
- **It doesn't take Letters.** In the same hole, with 6 mm bridges, one click of a 3 mm Patch brush at (100.3, 74.1) does it too. So did 4 of 40 clicks at random places near the middle.
- **It can hide much more.** In the same hole, with 2 mm bridges, patch six lines of 32 colons, Tight, at a height of 15, and then set the bridges to 6 mm. Twelve strips, each 150 mm long, hang from the frame by one bridge, and there are "No weak spots found."

**2. On a small phone, the page is wider than the screen.** This one is minor.

- **Input:** Open the page on a touch screen that's 360 or 320 px wide. This was Chromium's emulation, and other fonts may move the numbers a little.
- **Right answer:** Nothing runs off the side. The last two tickets ask that their work fit a phone, and the test "the page fits a phone" holds the whole page to that at 360 px, though with no touch screen.
- **What it did:** The page is 376 px wide, with Help from 332 to 376. So Help is cut off at 360 px, and is out of sight at 320 until you scroll sideways. At 390 px it all fits.

### For the owner to decide

- **Should wide bridges and repairs be allowed to spoil small letters?** "No character is clipped" holds for the cut, but bridges are laid afterwards, and the preview doesn't show them. Their round ends reach past the orange mark, into other strokes. At a height of 15 with 6 mm bridges, cut `ABDOPQR`, `046 89` and `BAD 48 ROAD` as three lines. The last B looks like an E. Strengthen all then leaves only a hairline of the last 8, and scraps of the last A, with a green tick. With 3 mm bridges they all read well.
- **Should the page say when the bridges override Spacing?** The ticket has Tight leave a fourteenth of the height, but no gap is narrower than the bridges. At the starting 30 mm and 3 mm, Tight leaves 3.1 mm and not 2.1. At a height of 20 with 6 mm bridges, all three spacings cut the same `II`. README.md gives the rule, but on the page the buttons just seem not to work.
- **Should Save outlines still say "aren't cut yet" of letters that are?** Cut `HI`, cut a dot with the Cut tool, Undo the dot, choose Letters and save. It says so, since any Undo brings the preview back. It also does after cutting `HI` and pressing Undo, Wide, Redo and Normal. Both follow README.md, but it's the message that the last ticket complained of.

### What else was tried, and held

- **The stencil's rules:** 300 random steps on the page, with strokes, symmetry, placed bridges, widths, repairs, letters, Undo, Redo and reloads. After each, a separate script found no loose piece or thin bridge in the outlines, and the counter agreed with them. Each of the ten saved files matched the page.
- **Weak spots:** every character, cut at six sizes and patched at four, 270 new scribbles, and the examples at each width. Each repair mended its spot, and Strengthen all left none. The project's slow models found no missed neck or tongue on the cut characters or on 120 of the scribbles.
- **Letters:** the middles of 3,000 characters at random heights, brushes and places, the gaps with each spacing, and odd text such as invisible characters, loose accents, emoji and markup.
- **Keeping work:** two tabs, Back after the other tab's change, a change while the question is open, shortcuts in a dialog and in the box, a reload in mid-stroke, Replace and then Undo, full storage, and a saved design that's cut short.
- **Size:** Strengthen all took under 2 seconds on a lattice of 776 islands.
