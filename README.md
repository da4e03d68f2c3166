# A Slice of Stone

A polarizing microscope in a web page. It grows a paper-thin slice of rock from invented minerals, and you turn it between two crossed filters, where gray grains blaze with color and go dark by turns.

- **Look.** Drag the slice to move it and the rim to turn it, and scroll or pinch to zoom.
- **Identify.** Click a grain and turn the stage. The notebook records its color, its stripes and the angle at which it goes dark, and you pick its name from the guide. "Check my labels" says which test a wrong one fails. Once three grains of a mineral are right, it offers to label the rest.
- **Map.** Your labels color in a mineral map, with each mineral's share of the area.
- **History.** Put the minerals in the order in which they grew, and then watch the melt freeze.
- **Poster.** Download the view, the map and the order as one picture, large enough to print.

There are 9,999 slices. The number is in the address, so a link shows a friend the same rock. Your work on each is kept in your browser. The ? button lists the keys.

It's written in Stet, whose pages are experimental, and it has been tried only in Chromium.

    stet run --watch       # serves it at http://127.0.0.1:8080, with Node 22.15 or later
    stet prove             # proves the claims
    stet test              # runs the tests, of which the page's need Chromium
    slow/every_slice.sh    # grows and checks all 9,999 slices, in about two minutes

## The rules

**Each grain looks exactly the same after every quarter turn between the crossed filters.**
- Proved: every part of every grain is given the same color at any angle and a quarter turn later (rock/optics.stet).
- Only tested: that the canvas shows those colors, and that a grain does brighten and darken in between.

**Every point belongs to one grain.**
- Proved: each cell of a finished slice has a grain (rock/slice.stet). A cell has room for only one.
- Only tested: that the smooth outlines which are drawn and clicked leave no gaps and don't overlap. They may stray from the cells by about a cell and a half.

**Later crystals never displace earlier ones.**
- Proved: no step of growth takes a cell from a grain or changes a grain that has begun (rock/melt.stet, front.stet and slice.stet).
- Only tested: that the minerals grow in the order that the page calls right, that early ones come out neater, and that each grain is in one piece.

**Minerals share a slice only if the tests can tell them apart.** The catalog has pairs that they can't.
- Proved: any two of a slice's minerals differ in hue, in stripes, or by more than 12° in darkening angle, and every grain is of one of them. No reading fits two, and a reading whose angle is up to 3° off still fits the true one (rock/suite.stet and grain.stet).
- Proved: at the angle where a grain or its twin is darkest, its cleavage has the tilt that the notebook's reading gives, and a striped grain's other stripes are at least 18° from their own darkest (rock/optics.stet).
- Only tested: that six minerals are always found, that the hues look different, and that stripes and cleavage lines are drawn on the grains.

**The page's verdicts are fair.**
- Proved: the check of a label passes it just when it's right. Labels that are offered for filling in are right, and are only for unlabeled grains. An order is accepted just when it's the slice's own (study/).
- Only tested: gathering the wrong labels, the three that earn the rest, the evidence against a wrong order, the notebook, the map's figures, the poster, saving and the gestures.

It's also proved that no gesture can take the crosshairs off the slice, or the zoom past its limits.

## Choices where the brief was silent

- A slice has six minerals in five hues, so one pair needs the stripes or the angle.
- A slice is grown again if a grain is too small to examine, or if two of its minerals hardly touch, since their order couldn't be read. That's checked each time one is grown.
- A last pocket of melt that's too small to be a grain joins its youngest neighbor.
- The darkening angle is measured from a grain's cleavage lines to the nearer crosshair, so it's from 0° to 45°.
- The map and the poster show your labels and your order, even where they're wrong.
- Saved labels refer to grains by number. A change to the catalog or to growth changes every slice, so it needs a new storage key in survey.stet.

## The code

In site/src, rock/ has the minerals, growth and light, and study/ has the notebook's, labels' and order's rules. Neither has any vars or views. draw/ turns a slice into pictures, and the files beside these folders are the page's state and views.

It uses Stet's look, icons, gestures, sortable, data_table, tabs, dialog, toasts, tooltips and shortcuts. It leaves out extra/zoomable, which moves markup in an upright frame, whereas this view turns and is repainted at each zoom. It leaves out extra/undo too, since a second click takes a label off, and clearing them all asks first.
