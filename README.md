# Holes That Hold Together

A page for making stencils. Cut freehand holes in a sheet, and it leaves just enough little bridges to keep the sheet in one piece.

- **Cut** with the brush. Close a loop, as in a letter O, and an orange bridge appears to hold its middle. **Patch** puts sheet back. Both can be mirrored, or repeated six times round.
- **Bridge** places a blue bridge of your own. Drag it to move it, or click it to take it off.
- **Letters** cuts what you type, or patches it into a hole.
- **Weak spots** flags thin necks, floppy tongues and thin slivers. Point at one to see its repair, and press to make it.
- **Test dab** sponges paint over the stencil, and lifts it to show the print.
- **Save outlines** gives an SVG at true size, 200 by 150 mm, for a laser, a plotter or a craft knife.

A counter shows how much sheet is left. The design is kept in the browser, and Undo goes back up to 200 steps, until the page is reloaded. A stroke that's under way is kept if you save, change tools or leave, and only Escape, Undo, an interrupted touch or a change from another tab drops it. It works by mouse, touch or keyboard, and `?` lists the keys.

**A pinch doesn't cut, and doesn't zoom.** If a second finger lands on the sheet before the first has moved 10 px, the touch counts as interrupted: with any tool, it changes neither the design, Undo nor Redo. That lasts until both have lifted, along with any other that lands meanwhile. A finger or palm that lands later is ignored, and the stroke is kept.

Only one design is kept, so **Blank sheet** and the **Examples** ask before they replace your own work. That's any design whose outlines or placed bridges differ from a blank sheet's and from each example's, counting a stroke that's under way, but not the bridges' width. **Keep it** or Escape changes nothing, and **Replace** is one step for Undo. If another tab changes the design meanwhile, the question closes and nothing is replaced.

When a double click or a double tap closes a dialog, the Examples menu or a notice, its second press does nothing to the sheet, with any tool. That's any press that comes within half a second of the first one's end, and within 10 px of it, or 30 px for a finger or a pen.

If the saved design can't be read, the page opens on the owl and says so. That notice stays until you dismiss it or the design changes, and a reload brings it back only if the design hasn't changed.

It's written in Stet, whose pages are experimental. It has only been tried in Chromium, and no file from it has been through a real cutter.

    stet run --watch                   # serves it at http://127.0.0.1:8080, with Node 22.15 or later
    stet prove --thorough              # proves the claims
    stet test --thorough --scripts     # runs the tests, some of them in Chromium
    stet release                       # writes the site to site/dist

## Letters

Lettering is cut whole or not at all, and changes the design only when you press **Cut letters** or **Patch letters**. On uncut sheet, no character is clipped, loses a middle, or comes nearer to another than the bridges' width.

- **The box** takes up to 200 characters, on several lines: A to Z, 0 to 9, the space and `. , ! ? - ' : /`. Small letters become capitals, and ’ becomes '. Lines are centered on one another. Spaces at a line's ends are ignored, as are empty first and last lines.
- **Height** is the whole height of an I, from 15 to 120 mm. Strokes are as thick as the Brush, but at most a fifth of the height. Mirror and Sixfold don't apply.
- **Spacing** sets the gap between letters: a fourteenth of the height for **Tight**, a seventh for **Normal**, as in the owl's HOOT, and two sevenths for **Wide**. It's Normal at first. Choosing one changes only the preview, and is no step for Undo. The letters' shapes and the distance from line to line are the same with each.
- **No gap is narrower than the bridges,** whatever the spacing. So with 3 mm bridges, Tight leaves 3 mm at any height up to 42 mm, and is the same as Normal up to 21 mm. Narrower bridges let the letters come closer.
- **The gap** is measured on a slant where that's fairer, so a V leans over an A. A space adds another gap and a quarter of the height. An empty line between two others keeps its room.
- **The preview** is no part of the design, and Save outlines says so while it shows. A click or a drag takes its middle to the pointer, and the arrows move it. **Fit** centers it, at the greatest height that keeps it off the frame, or else at 15 mm.
- **Cutting or patching** is one step for Undo. The preview then hides until you undo, or change its words, size, spacing or place, which stay until a reload. A Redo that puts back the very lettering that it shows hides it again, and any other Redo leaves it as it is.
- **Nothing can be cut** while a character is unknown, or a stroke would lie on the frame or beyond it. The page says which.

Where the tickets left room:

- **The preview's middle** is that of the box round its strokes. A stroke that just touches the frame's dashed line doesn't fit. Space and Enter do nothing on the sheet.
- **While the preview is hidden** there's nothing to cut, so both buttons are disabled. Any Undo brings it back, and so does moving the Brush while Letters is in hand, or pressing the spacing that's already chosen. The bridges' width and a new design leave it as it is.
- **The very lettering,** for Redo, is the same letters with the same size, thickness and places, whether they were cut or patched, and whichever tool is in hand. A setting that moves no stroke makes no difference, such as the spacing of a lone letter.
- **An unknown character** is named as it was typed, so é isn't called É, or by its number if it's invisible. The preview has a space in its place.
- **Letters that change nothing,** such as a patch on uncut sheet, leave no step for Undo, as with any other stroke.

## Where the brief left room

- **An island** is any loose piece of at least 16 grid points, which is about 4 mm². Smaller crumbs go out with the waste, or scribbling would leave bridges to specks. An 8 mm frame can't be cut, so there's always a sheet.
- **The shortest bridge** may go to another island, which is then held in turn. It's measured on a grid of 0.5 mm. Among equals, the one on the broadest footing wins, but a shortest bridge can still land on a narrow point, which is then flagged as a neck, as on the owl, and often in an A, a D, a Q or a 4.
- **A bridge holds the pieces that its two ends stand on,** and one of yours also holds any that its center line passes over. A touch by its side doesn't hold an island, since that join could be thinner than the chosen width, and a bridge doesn't land on another bridge. So now and then an orange bridge stays where the sheet would hold without it.
- **A click or a drag of Bridge** lays one across the cut, and never along it. On a straight cut, it's at most three times as long as the cut is wide, so at the very end of a thin one, or on a hairline, there may be none. A wide hole gets as long a bridge as it needs.
- **Your own bridge** stays while it joins two separate pieces, so an O can have two. It goes once its island is joined on, even by a thread or by **Widen**. If you widen its cut, each end stretches by up to 10 mm. One that you place between two parts of the same piece is a brace, and stays until an end is cut away or its gap is patched.
- **A neck** is over 0.3 mm narrower than the bridges, and holds something. It's a wall between two holes, or a stalk that leads to more than 4 mm² which has a head twice as wide as the stalk, or is wider on the whole. What counts as a load doesn't depend on the bridges' width.
- **A tongue** reaches at least 30 mm, and six times the width of its root, which is under 12 mm. The root is measured between two edges that face each other, and across any holes that are in it. A large island on one bridge counts, and so does a speck on a long one. Bracing a tongue makes a loop, and the automatic bridges in that loop become yours too, so that none of them goes.
- **A sliver** reaches at least 10 mm from a root under 1.5 mm wide, whatever the bridges' width. It gets no row of its own if its root is in a neck, or if it's part of a tongue, as a hair on a large island is until that's braced. Slivers are listed after the necks and tongues, longest first. **Widen** makes one as wide as the bridges from root to tip, along with any narrow sheet behind its root, which would otherwise become a neck. It only adds sheet, and rounds off the tip, so a sliver of nearly 30 mm may then be flagged as a tongue.

## Known limits

- A tap that slips may move a bridge, and not take it off.
- A touch screen under 376 px wide scrolls sideways.
- Wide bridges and repairs can spoil small letters.
- The page doesn't say when the bridges override Spacing.
- A speck of a hole can be flagged as a neck.
- Strengthen all can stop short, leaving the spot listed.

## The rules, and what's proved

The sheet is stored as a grid of points 0.5 mm apart. The proofs cover every such sheet, every set of placed bridges and every width from 2 to 6 mm. The main claims are in [stencil.stet](site/src/rules/stencil.stet), [design.stet](site/src/rules/design.stet), [brush.stet](site/src/rules/brush.stet), [lettering.stet](site/src/rules/lettering.stet) and [app.stet](site/src/app.stet).

Four limits apply across the table:

- **The proofs are about the grid.** That the smooth outlines, which you see and save, keep the same rules is only tested.
- **They stop short of the controls.** That the page passes on your strokes, bridges, words and settings correctly is only tested, and so is which key or button does what.
- **Letters are proved as they're cut, before any bridge or repair.** Those then cover parts of them, and 6 mm bridges can make 15 mm letters hard to read.
- **A rule marked † is about what the page's code can call.** Its proof relies on Stet's experimental model of a page.

| Rule | Proved | Only tested |
|-|-|-|
| The sheet is always exactly one piece | It is, and a touch at a corner doesn't count. Bridging always finishes and never crashes. It removes nothing, and adds only the bridges, whose round ends may reach into a nearby cut. | |
| Each island gets the shortest bridge, unless you've placed one | Each island, and each group of islands, has either one of your bridges leading off it or through it, or an automatic one that's as short as any could be. | That the automatic bridges' total length is the least possible |
| Your bridges stay | One that joins two separate pieces stays just where it is. So does a brace that has both of its ends, and a cut under its center line. An end moves only if it's cut away, and a check in the code holds that to 10 mm at a time. A brace never moves. | That an end which is cut away finds the new edge, along the bridge's own line |
| No bridge is thinner than the chosen width | Each bridge is straight, and is sheet for half that width on each side, from end to end. What it lands on may be narrower. | |
| Bridges that aren't needed disappear | Each automatic bridge is all that holds some island, if a touch by a bridge's side isn't counted. Each blue one was placed by you or by a repair. It joins two separate pieces, or else is a brace with a cut within a grid step of its center line. | |
| A bridge that has gone doesn't come back † | A change that's recorded for Undo leaves no hidden bridge in the design. | That every change is recorded, and that Undo and Redo restore what was kept |
| Only crumbs are swept away | Sweeping takes every loose piece of under 16 grid points, changes nothing else, and never crashes. | That each stroke ends with a sweep |
| A stroke isn't thrown away † | Only the code for Escape, Undo and an interrupted touch calls the function that drops a stroke. | That nothing loses one in some other way, what counts as a pinch, and that another tab's change drops it |
| Your work is never replaced unless you press Replace † | The function that puts in a blank sheet or an example runs only after a check has found no work of yours, or after a yes to a question. | What counts as your work, that the yes is the Replace button, and that another tab's change closes the question |
| Closing a dialog or pinching never cuts the design | | All of it, with every tool |
| A bridge that you place crosses a straight cut, and never runs along it | | All of it |
| Lettering is cut whole or not at all, and no character is clipped | If the page finds an unknown character, or finds that the letters don't fit, nothing changes. Otherwise all that's under the strokes is cut, and the frame clips none of it. | Finding the unknown characters, that letters which keep off the frame are accepted, that the strokes spell your words and match the preview, and that a patch is whole |
| No character comes nearer to another than the bridges' width | Characters that are cut together are at least that far apart, within a line and between lines, for any words, height, brush and spacing. This doesn't cover earlier cuts, or widening the bridges afterwards. | That the gaps are even, and of the chosen size |
| No character loses a middle | | All of it |
| Lettering changes the design only when you press its buttons † | Only the part of the page that holds those two buttons can call the function that gives the strokes to cut. | That it takes a press, and that the counter, the weak spots, Undo, the saved file and the question ignore the preview |
| Choosing a spacing never changes the design † | Nothing that the three buttons call can save a design. | That the outlines stay as they were, and that there's no step for Undo |
| Normal gives the outlines that lettering gave before there was a choice | | All of it, on four samples that have every character between them |
| Fit sets the greatest height that keeps off the frame | The page accepts the height that Fit sets, unless that's 15 mm. It refuses 1 mm more, unless Fit set 120. | That no still greater height fits |
| Weak spots are flagged, and can be mended | Each part that the page measures as floppy shares some of its edge with a tongue that's flagged, whether or not it finds a brace. After a repair, as with any design, the sheet is one piece and its bridges have their full width. | Finding and measuring necks, tongues and slivers, that each has a repair which mends it, and that Widen only adds sheet |

Everything else is only tested, including where a click puts a bridge, the counter, the test dab, the saved file, the notice of a design that can't be read, and when Redo hides the preview. No rule is left to a `tested claim`, or to a check that panics.

The tests that stand in for proofs use scribbles from fixed seeds, at every width that the slider offers:

- **The saved file** is read back from designs that have automatic, placed and stretched bridges, braces and mended necks. Its lines have to free only waste, agree with every grid point, and keep half the width clear of each bridge and repair.
- **The automatic bridges** are compared with a brute-force search, with and without placed ones.
- **Clicks of Bridge** are tried all over straight cuts from 1.5 to 12 mm wide, which lie any way round and end in four ways.
- **The necks** are compared with a slow model, which tries every pair of points on the outlines. Each wall, and each stalk with a head twice its width, has to be flagged.
- **The tongues** have a slow model too. Each part that's a tenth past the limits has to overlap a tongue that's flagged, with or without holes in it, and even if it's all bridges and specks.
- **The slivers** have one that tries a root between every two points of an outline, with no margin. Each part that it finds has to be flagged in some way, and each sliver that's flagged has to be one of them, to within 0.5 mm of length and 0.05 mm of root. Widen is measured on hairs that lie every way round.
- **The middles** of every character are counted at heights of 15, 30 and 100 mm with the thinnest and thickest strokes, and at 49 places on the grid at 15 mm, where they're smallest.
- **The gaps** have a slow model that measures from point to line, on every pair of characters and on jumbles of several lines. **Fit** is compared with trying every height. Both are tried with each spacing.

That nothing else is flagged as a neck or a tongue is tested on shapes made by hand. Weak spots are a rule of thumb about shape, and know nothing of your material.

The page tests read the drawing back and compare it with sizes that were worked out by hand.

## The code

site/src/rules/ has no vars or views. From the bottom up:

| Files | What they do |
|-|-|
| geometry, grid, sheet, brush, symmetry | The material, and cutting it |
| joined, pieces | What "one piece" means, and finding the islands |
| bridge, shore, shortest, joining, stencil | Choosing and laying the bridges |
| fewest | The proof that no automatic bridge could be shorter, or left out |
| span, pins, design, patterns | Placed bridges, the saved design and the examples |
| font, words, direction, letter, lettering | The characters' shapes, reading what's typed, and spacing and cutting it |
| outline, cutting_file, sponge | The outlines, the file and the sponge's marks |
| chords, necks, tongues, slivers, weak_spots | Finding and mending weak spots |

In site/src/, workbench, hand, printing, typesetting, commands, overlays and pinches hold the state, and the rest are views.

The page uses Stet's look, icons, menus, dialog, toasts, tooltips, shortcuts and undo. It leaves out extra/zoomable and extra/gestures, because they take a drag to mean panning, and here a drag cuts. It leaves out tabs, because the tools share one sheet, and only their settings change.
