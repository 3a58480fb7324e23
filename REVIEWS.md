# Reviews

## 2027-01-09, at 8678992

Two bugs, and three things for the owner to decide. Each was seen on the released page in Chromium. Points are millimeters from the sheet's top left corner.

### Bugs

**1. A long floppy tongue gets "No weak spots found", and is saved with no warning.**

- **Input:** On a blank sheet, cut away all but the frame, so that 17.8% is left. Set the bridges to 6 mm. Choose Letters, set the height to 15, type `..` and press Patch letters.
- **Right answer:** A Floppy tongue of about 70 mm, with Brace, and a warning on saving. The dots hang from the top of the frame by one strip, from (94.5, 8) to (94.5, 74), that's 6 mm wide. README.md's tongue needs only 36 mm from such a root, and SPEC.md has the page find them. With 5.5 mm bridges, this design does get "Floppy tongue, 70 mm long".
- **What it did:** It showed the green tick and "No weak spots found." Save outlines said only "Saved stencil.svg. Cut or print it at 100%."
- **It doesn't take Letters.** In the same hole, with 6 mm bridges, one click of a 3 mm Patch brush at (100.3, 74.1) does it too. So did 4 of 40 clicks at random places near the middle.
- **It can hide much more.** In the same hole, with 2 mm bridges, patch six lines of 32 colons, Tight, at a height of 15, and then set the bridges to 6 mm. Twelve strips, each 150 mm long, hang from the frame by one bridge, and there are "No weak spots found."

**2. On a small phone, the page is wider than the screen.** This one is minor.

- **Input:** Open the page on a touch screen that's 360 or 320 px wide. This was Chromium's emulation, and other fonts may move the numbers a little.
- **Right answer:** Nothing runs off the side. The last two tickets ask that their work fit a phone, and the test "the page fits a phone" holds the whole page to that at 360 px, though with no touch screen.
- **What it did:** The page is 376 px wide, with Help from 332 to 376. So Help is cut off at 360 px, and is out of sight at 320 until you scroll sideways. At 390 px it all fits.

### For the owner to decide

- **Should wide bridges and repairs be allowed to spoil small letters?** "No character is clipped" holds for the cut, but bridges are laid afterwards, and the preview doesn't show them. Their round ends reach past the orange mark, into other strokes. At a height of 15 with 6 mm bridges, cut `ABDOPQR`, `046 89` and `BAD 48 ROAD` as three lines. The last B looks like an E. Strengthen all then leaves only a hairline of the last 8, and scraps of the last A, with a green tick. With 3 mm bridges they all read well.
- **Should the page say when the bridges override Spacing?** The ticket has Tight leave a fourteenth of the height, but no gap is narrower than the bridges. At the starting 30 mm and 3 mm, Tight leaves 3.1 mm and not 2.1. At a height of 20 with 6 mm bridges, all three spacings cut the same `II`. README.md gives the rule, but on the page the buttons just seem not to work.
- **Should Save outlines still say "aren't cut yet" of letters that are?** Cut `HI`, cut a dot with the Cut tool, Undo the dot, choose Letters and save. It says so, since any Undo brings the preview back. It also does after cutting `HI` and pressing Undo, Wide, Redo and Normal. Both follow README.md, but it's the message that the last ticket complained of.

### What else was tried, and held

- **The stencil's rules:** 300 random steps on the page, with strokes, symmetry, placed bridges, widths, repairs, letters, Undo, Redo and reloads. After each, a separate script found no loose piece or thin bridge in the outlines, and the counter agreed with them. Each of the ten saved files matched the page.
- **Weak spots:** every character, cut at six sizes and patched at four, 270 new scribbles, and the examples at each width. Each repair mended its spot, and Strengthen all left none. The project's slow models found no missed neck or tongue on the cut characters or on 120 of the scribbles.
- **Letters:** the middles of 3,000 characters at random heights, brushes and places, the gaps with each spacing, and odd text such as invisible characters, loose accents, emoji and markup.
- **Keeping work:** two tabs, Back after the other tab's change, a change while the question is open, shortcuts in a dialog and in the box, a reload in mid-stroke, Replace and then Undo, full storage, and a saved design that's cut short.
- **Size:** Strengthen all took under 2 seconds on a lattice of 776 islands.
