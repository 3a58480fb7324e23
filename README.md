# Holes That Hold Together

This is a web page for making stencils for sponge painting. You cut holes in a sheet, freehand or as letters. Whenever a cut would free an island, such as the middle of an O, the page leaves a little bridge to hold it, so the sheet stays in one piece. It also finds the places that would tear or flap, and saves the outlines for a laser, a plotter or a craft knife.

It's written in Stet, whose pages are experimental. It has only been tried in Chromium, and no file from it has been through a real cutter.

## Make a stencil

You need Stet, and Node 22.15 or later. Run this in the project's folder, and then open http://127.0.0.1:8080.

    stet run --watch

On your first visit, the page shows an example of an owl. These steps make a sign that says OPEN.

1. Press **Blank sheet**. The counter says that 100.0% of the sheet is left.
2. Draw a loop on the sheet. As soon as it closes, an orange bridge appears to hold its middle. Press **Undo** to get the blank sheet back.
3. Choose **Letters**, type `OPEN` and press **Fit**. A purple preview, 64 mm high, stretches across the sheet.
4. Press **Cut letters**. Now 87.9% is left, and the middles of the O and the P each hang by one orange bridge. **Weak spots** lists them as floppy tongues, 52 and 33 mm long.
5. Press **Strengthen all**. Each middle now has two blue bridges, and the list says "No weak spots found."
6. Choose **Test dab**. The page sponges paint over the stencil, and lifts it to show the print.
7. Press **Save outlines**. Your browser downloads stencil.svg, which is 200 by 150 mm. Cut or print it at 100%.

For a design of your own, **Cut** takes sheet away and **Patch** puts it back. Both can be mirrored, or repeated six times round. **Bridge** places a blue bridge where you click, which you can drag to move it, or click to take it off. It all works by mouse, touch or keyboard, and `?` lists the keys.

## What is proved, and what is only tested

The page stores the sheet as a grid of points 0.5 mm apart. These rules are proved for every such sheet, every set of placed bridges and every width of bridge from 2 to 6 mm.

- **The sheet is always exactly one piece,** and a touch at a corner doesn't count. Adding the bridges always finishes, never crashes and changes nothing else.
- **Each island gets the shortest bridge there is,** unless one of yours leads off it or through it. The same goes for each group of islands. That the bridges' total length is the least possible is only tested.
- **No bridge is thinner than the width that you chose.** Each is straight, and has that width from end to end, though what it lands on may be narrower.
- **No bridge stays without a job.** Each automatic one is all that holds some island, if a touch by a bridge's side isn't counted. Each blue one was placed by you or by a repair, and either joins two separate pieces or is a brace within a grid step of a cut.
- **Your bridges stay where you put them,** while they join two separate pieces, or are braces with both ends and a cut under their center line. A brace never moves. Any other end moves only if it's cut away, and a check in the code holds that to 10 mm at a time. That it finds the new edge along its own line is only tested.
- **Sweeping up crumbs** takes every loose piece of under 16 grid points, changes nothing else and never crashes. That each stroke ends with a sweep is only tested.
- **Lettering is cut whole or not at all.** If the page finds an unknown character, or finds that the letters don't fit, nothing changes. Otherwise all that's under the strokes is cut, though bridges and repairs may then cover parts of it. It's only tested that it finds the unknown characters, accepts letters that keep off the frame, spells your words as previewed, keeps their middles and patches them whole.
- **Letters that are cut together are at least the bridges' width apart,** for any words, height, brush and spacing. That's as they're cut, before any bridge, repair or change of width, and it doesn't cover earlier cuts. That the gaps are even, and of the chosen size, is only tested.
- **Fit sets a height that fits, where 1 mm more wouldn't,** except that 15 mm may not fit and 120 mm is the most. That no still greater height fits is only tested.
- **The search for tongues loses none that it measures as floppy.** Each such part shares some of its edge with a tongue that it reports, whether or not it finds a brace. Finding, measuring, listing and mending weak spots is only tested, though the rules above still hold after a repair.

These rules are proved only as far as what the page's code can call, and the proofs rely on Stet's experimental model of a page.

- **Only the code for Escape, Undo and an interrupted touch calls the function that drops a stroke.** That nothing loses one in another way is only tested, as is dropping it when another tab changes the design.
- **A blank sheet or an example goes in only after a check has found no work of yours, or after a yes to a question.** What counts as your work, and that the yes is the Replace button, are only tested.
- **Only the part of the page that holds Cut letters and Patch letters can get the strokes to cut,** and nothing that the Spacing buttons call can save a design. That it takes a press, and that the rest of the page ignores the preview, are only tested.
- **A change that's recorded for Undo leaves no hidden bridge** for a later cut to bring back. That every change is recorded, and that Undo and Redo restore it, are only tested.

Everything else is only tested. Above all, the proofs are about the grid, so it's only tested that the smooth outlines, which you see and save, keep the same rules. They also stop short of the controls, so it's only tested that your strokes, words and settings reach the rules as you gave them, that a pinch or a double click on a dialog cuts nothing, and that a click puts a bridge in the right place.

## The rules in detail

### The sheet and its bridges

- **The frame,** which is 8 mm wide, can't be cut, so there's always a sheet.
- **An island** is any loose piece of at least 16 grid points, which is about 4 mm². Smaller crumbs go out with the waste, or scribbling would leave bridges to specks.
- **The shortest bridge** is measured on the grid, and may go to another island, which is then held in turn. Among equals, the one on the broadest footing wins.
- **A bridge holds the pieces that its two ends stand on,** and one of yours also holds any that its center line passes over. A touch by its side doesn't hold an island, since that join could be thinner than the chosen width, and a bridge doesn't land on another bridge. So now and then an orange bridge stays where the sheet would hold without it.
- **A click or a drag of Bridge** lays one across the cut, and never along it. On a straight cut, it's at most three times as long as the cut is wide, so at the very end of a thin one, or on a hairline, there may be none. A wide hole gets as long a bridge as it needs.
- **Your own bridge** stays while it joins two separate pieces, so an O can have two. It goes once its island is joined on, even by a thread or by **Widen**. If you widen its cut, each end stretches by up to 10 mm.
- **A brace** is a bridge that's placed between two parts of the same piece. It stays until an end is cut away or its gap is patched.

### Weak spots

Necks are listed first, narrowest at the top, and then tongues and then slivers, each longest first. Point at a row to see its repair, and press its button to make it.

- **A neck** is over 0.3 mm narrower than the bridges, and holds something. It's a wall between two holes, or a stalk that leads to more than 4 mm² which has a head twice as wide as the stalk, or is wider on the whole. What counts as a load doesn't depend on the bridges' width.
- **A tongue** reaches at least 30 mm, and six times the width of its root, which is under 12 mm. The root is measured between two edges that face each other, and across any holes that are in it. A large island on one bridge counts, and so does a speck on a long one.
- **A sliver** reaches at least 10 mm from a root under 1.5 mm wide, whatever the bridges' width. It gets no row of its own if its root is in a neck, or if it's part of a tongue, as a hair on a large island is until that's braced.
- **Brace** ties down a tongue's far end. That makes a loop, and the automatic bridges in the loop become yours too, so that none of them goes.
- **Widen** makes a neck as wide as the bridges, and only adds sheet. It does the same for a sliver from root to tip, along with any narrow sheet behind the root, which would otherwise become a neck. It rounds off the tip, so a sliver of nearly 30 mm may then be flagged as a tongue.

### Letters

- **The box** takes up to 200 characters, on several lines: A to Z, 0 to 9, the space and `. , ! ? - ' : /`. Small letters become capitals, and ’ becomes '. Spaces at a line's ends are ignored, as are empty first and last lines. Lines are centered on one another, and an empty one between two others keeps its room.
- **Height** is the whole height of an I, from 15 to 120 mm. Strokes are as thick as the Brush, but at most a fifth of the height. Mirror and Sixfold don't apply.
- **Spacing** sets the gap between letters to a fourteenth of the height for **Tight**, a seventh for **Normal**, and two sevenths for **Wide**. It's Normal at first, and changes neither the letters' shapes nor the distance from line to line. The gap is measured on a slant where that's fairer, so a V leans over an A. A space adds another gap and a quarter of the height.
- **No gap is narrower than the bridges,** whatever the spacing. So with 3 mm bridges, Tight leaves 3 mm at any height up to 42 mm, and is the same as Normal up to 21 mm.
- **The preview** is no part of the design, so changing it is no step for Undo, and Save outlines says that it isn't saved while it shows. Its words, size, spacing and place stay until a reload.
- **A click or a drag** takes the preview's middle, which is that of the box round its strokes, to the pointer. The arrows move it too, and Space and Enter do nothing on the sheet. **Fit** centers it, at the greatest height that keeps it off the frame, or else at 15 mm.
- **Cut letters and Patch letters** are the only ways to put the preview into the design, and each is one step for Undo. On uncut sheet, no character is clipped or loses a middle.
- **Nothing can be cut or patched** while a character is unknown, or a stroke would so much as touch the frame's dashed line, and the page says which. An unknown character is named as it was typed, or by its number if it's invisible, and the preview has a space in its place.
- **The preview hides** once it's cut or patched, and both buttons are then disabled. It comes back with any Undo, or when you set its words, height, spacing or place, even by pressing the spacing that's already chosen. Moving the Brush brings it back only while Letters is in hand. The bridges' width and a new design leave it as it is.
- **Redo hides the preview again** if it puts back the same letters with the same size, thickness and places, whether they were cut or patched, and whichever tool is in hand. A setting that moves no stroke makes no difference, such as the spacing of a lone letter. Any other Redo leaves the preview as it is.

### Keeping your work

- **The design is kept in the browser.** If it can't be read, the page opens on the owl and says so. That notice stays until you dismiss it or the design changes, and a reload brings it back only if the design hasn't changed.
- **Undo** goes back up to 200 steps, until the page is reloaded. A stroke or lettering that changes nothing, such as a patch on uncut sheet, leaves no step.
- **A stroke that's under way** is kept if you save, change tools or leave. Only Escape, Undo, an interrupted touch or a change from another tab drops it.
- **Blank sheet and the Examples ask before they replace your own work,** since only one design is kept. Your work is any design whose outlines or placed bridges differ from a blank sheet's and from each example's, counting a stroke that's under way, but not the bridges' width. **Keep it** or Escape changes nothing, and **Replace** is one step for Undo. If another tab changes the design meanwhile, the question closes and nothing is replaced.

### Pinches and double clicks

- **A pinch doesn't cut, and doesn't zoom.** If a second finger lands on the sheet before the first has moved 10 px, the touch counts as interrupted, and with any tool it changes neither the design, Undo nor Redo. That lasts until both have lifted, along with any other that lands meanwhile. A finger or palm that lands later is ignored, and the stroke is kept.
- **A double click or tap that closes a dialog, the Examples menu or a notice** does nothing to the sheet with its second press, with any tool. That's any press that comes within half a second of the first one's end, and within 10 px of it, or 30 px for a finger or a pen.

## Known limits

**Bridges**

- A bridge's round ends may reach into a nearby cut.
- A shortest bridge can land on a narrow point, which is then flagged as a neck. That happens on the owl, and often in an A, a D, a Q or a 4.

**Weak spots**

- They are a rule of thumb about shape, and know nothing of your material.
- A speck of a hole can be flagged as a neck.
- Strengthen all can stop short, leaving the spot listed.

**Letters**

- Wide bridges and repairs can spoil small letters, so 6 mm bridges can make 15 mm letters hard to read.
- The page doesn't say when the bridges override Spacing.

**Touch screens**

- A tap that slips may move a bridge, and not take it off.
- A touch screen under 376 px wide scrolls sideways.

## The code

    stet prove --thorough              # proves the claims
    stet test --thorough --scripts     # runs the tests, some of them in Chromium
    stet release                       # writes the site to site/dist

The main claims are in [stencil.stet](site/src/rules/stencil.stet), [design.stet](site/src/rules/design.stet), [brush.stet](site/src/rules/brush.stet), [lettering.stet](site/src/rules/lettering.stet) and [app.stet](site/src/app.stet). No rule is left to a `tested claim`, or to a check that panics.

site/src/rules/ has no vars or views. These are its files, from the bottom up.

| Files | What they do |
|-|-|
| geometry, grid, sheet, brush, symmetry | The material, and cutting it |
| joined, pieces | What "one piece" means, and finding the islands |
| bridge, links, shore, shortest, joining, stencil | Choosing and laying the bridges, and what each one holds together |
| fewest | The proof that no automatic bridge could be shorter, or left out |
| span, pins, design, patterns | Placed bridges, the saved design and the examples |
| font, words, direction, letter, lettering | The characters' shapes, reading what's typed, and spacing and cutting it |
| outline, cutting_file, sponge | The outlines, the file and the sponge's marks |
| lobes, chords, necks, tongues, braces, slivers, weak_spots | Finding and mending weak spots |

site/src/ has the page.

| Files | What they do |
|-|-|
| workbench | The design, its draft, saving it in the browser, and Undo |
| toolbox, typesetting, printing | The tool that's chosen and its settings, the preview of the letters, and the test print |
| input, hand | A press on the sheet. input decides which pointer or key counts, and hand does what the tool does |
| commands | The shortcuts, and the controls that do the same |
| app, board, toolbar, letters, print, panel, repairs | The views |

The page uses Stet's look, icons, menus, dialog, toasts, tooltips, shortcuts and undo. It leaves out extra/zoomable and extra/gestures, because they take a drag to mean panning, and here a drag cuts. It leaves out tabs, because the tools share one sheet, and only their settings change.

### The tests

A file of tests is named for the module that it tests, or else for its subject, as saving.tests is. The page's tests read the drawing back, and compare it with sizes that were worked out by hand. walkthrough.tests follows the steps for the OPEN sign.

The rules' tests stand in for proofs, mostly on scribbles from fixed seeds, at every width that the slider offers. A slow model must share no code and no limit with what it checks, or one slip would change both.

- **The saved file** is read back from designs that have every kind of bridge and repair. Its lines have to free only waste, agree with every grid point, and keep half the width clear of each bridge and repair.
- **The automatic bridges** are compared with a brute-force search, with and without placed ones. **Clicks of Bridge** are tried all over straight cuts from 1.5 to 12 mm wide.
- **Necks, tongues and slivers** have slow models in neck_model.tests, tongue_model.tests and sliver_model.tests, and all that those find has to be flagged. The model of tongues only finds parts that are a tenth past the limits. Each sliver that's flagged also has to be one of the model's, to within 0.5 mm of length and 0.05 mm of root. That nothing else is flagged as a neck or a tongue is tested on shapes made by hand.
- **The middles** of every character are counted at three heights, with the thinnest and thickest strokes, and at 49 places on the grid. **The gaps** are compared with a slow model on every pair of characters, and **Fit** with trying every height.
