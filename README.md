# A Slice of Stone

This page is a polarizing microscope. It grows a paper-thin slice of rock from invented minerals, and you turn the slice between two crossed filters, where gray grains blaze with color and go dark by turns. You name the grains by their color, their stripes and the angle at which they go dark, and work out the order in which the minerals grew. Your labels become a map and a poster.

## From a first grain to a poster

The page is written in Stet, and needs Node 22.15 or later. Run this, and open http://127.0.0.1:8080.

    stet run --watch

It opens on slice 26. Drag the rock to move it, drag the rim to turn it, and scroll or pinch to zoom. You can click any grain, but this example uses the keys, which the ? button lists.

1. Press N to go to the largest grain, and Q to give it a quarter turn. When the turn ends, the notebook says "Gold", "No stripes" and "36°".
2. In the guide, only Orielite is gold, has no stripes and goes dark near that angle. Press 4 to label the grain Orielite.
3. Press N five times, and then Q. This grain is gold too, and dark at 38°, so press 4. Press N, Q and 4 again for a third, which is dark at 37°.
4. Press "Check my labels". It says "All 3 labels are right.", and offers "Label 11 more like them". Press that.
5. Open Map. Orielite is colored in, with 14 grains and 19.1% of the area. The other minerals are done in the same way.
6. Open History. Drag Fernspar to the top, drag Tarnite above it, and press "Check my order". It says "That's the order in which they grew." "Watch it grow" then replays the melt as it freezes.
7. Press "Poster", type a title and your name, and press "Download". You get slice-of-stone-26.jpg, which is large enough to print.

For a harder game, turn on "Measure it myself" under Identify, and take the notes yourself. That's *the switch* below.

## The rules

A rule that's marked *Proved* holds for every input, by claims in the files that it names, which are in site/src. One that's marked *Tested* is only tested. The proofs have three gaps:

- They stop at the rock's model and the rules. That the page gives them the right values and shows their answers is only tested, and what's painted is read back on just a few slices.
- A proved color is the grain's own. The canvas adds clouding, lines and a shade round the edge of the view, so a spot on the screen can be darker or lighter.
- A proof about words on a canvas says only what's sent to be written. It rests on Stet's experimental model of a page, as the proof about the melt does.

A slice is a grid of 512 by 512 *cells*. A *part* of a grain is one of its growth rings or sets of stripes. A color's *level* is the greatest of its red, green and blue, from 0 to 255, and *black* is a level of at most 20. The *darkening angle* runs from a grain's cleavage lines to the nearer crosshair, so it's from 0° to 45°.

### From the brief

**Each grain looks the same after every quarter turn between the crossed filters.**
- Proved: Every part has the same color at any angle and a quarter turn later. Within any quarter turn it goes black, and 45° later it has the whole of its own color, if the lamp is at full (rock/optics.stet).
- Tested: The canvas shows those colors and repeats at every zoom, and grains are gray in plain light. A tartan's stripes are see-through, so they only darken, and the ground between them goes black.

**Every point belongs to one grain.**
- Proved: Each cell of a finished slice has a grain, and it has room for only one (rock/slice.stet).
- Tested: The smooth outlines have no gap or overlap in any slice, and stray from the cells by at most a cell and a half. A click chooses the grain under it.

**Later crystals never displace earlier ones.**
- Proved: No step of growth takes a cell from a grain, changes when a cell froze, or changes a grain that has begun. Every grain of an earlier mineral began before any grain of a later one (rock/melt.stet, front.stet and slice.stet).
- Tested: Each mineral stops before the next begins, apart from the last pockets. Early ones come out neater, and each grain is in one piece.

**Minerals share a slice only if the tests can tell them apart,** though the catalog has pairs that they can't.
- Proved: Six minerals are always chosen, and every grain is of one of them. Any two differ in hue, in stripes, or by more than 12° in darkening angle. No reading fits two, and one whose angle is up to 3° off still fits the true mineral (rock/suite.stet and grain.stet).
- Proved: Whenever any part of a grain is black, the protractor's angle fits its true mineral, and at the very darkest it's the notebook's angle. While one set of stripes is black, the other has a level of at least 70, even with the lamp dimmed (rock/optics.stet, rock/lamp.stet and draw/marks.stet).
- Tested: The six have five hues, so one pair needs the stripes or the angle. The hues look different, and the cleavage lines run the way that the protractor measures.
- Tested: Every grain of every slice has the stripes that it's judged by, and the canvas shows each kind. Fine stripes number at least four, two of each set, each at least a third of a cell wide. A sliver that would have fewer is cut into five even ones. A tartan has stripes both ways, though a thin one may have just one along its length.

### Slices and saved work

- Tested: There are 9,999 slices, and a number always gives the same one, so saved labels stay on their grains. The number is in the address, so a link shows a friend the same rock. A link to one that doesn't exist opens no. 26, and says so.
- Checked each time: A slice is grown again until every grain has at least 30 cells, and every two minerals share enough border to show their order. That every number ends with such a rock is only tested.
- Tested: Your labels, notes, order and title are kept in your browser with their slice. The switch starts off and the lamp at full, and each is remembered across slices and reloads, apart from your work. Changing or clearing labels leaves your notes alone, as turning the switch off does.
- Proved: Once saved work has been read, the only labels left out are those for a grain or a mineral that the slice doesn't have. The only notes left out are those that are empty, or for such a grain. Clearing takes off just the labels that it's given, and making or erasing a note changes no other (study/labels.stet and notes.stet).
- Tested: Damage to what's saved for one slice never destroys the work on another, though the damaged entry may open blank. When saved text can't be read, the page says so, and copies all of it to the key "surveys.unread", or to "surveys.unread.2" and so on if that has another. Until there's room for the copy, it saves nothing, and says why. If two entries have one number, it opens the one whose labels, order and notes suit that rock better, or the first if they tie.

### The notebook and the guide

- Proved: The notebook gives the stripes and the angle only once it has recorded an angle at which part of the grain is black. It does give them once it has recorded the darkest degree, which for a striped grain is that of its main set (study/observation.stet). The recording and the rest of the notebook are only tested.
- Proved: "Next grain" finds an unlabeled grain if there is one (study/labels.stet).
- Tested: With the switch on, the notebook has no findings and no curve, and neither it nor the guide gives away a grain's color, stripes, darkening angle or name. You pick the color and the stripes, and press one again to erase it. "Mark it dark", or M, notes the protractor's number, dark or not, but only between crossed filters.
- Proved: The test that rules a mineral out follows from your notes and the guide's entry alone. It's the first to fail of color, stripes, and an angle within 6° of the guide's. A missing note rules out nothing (study/notes.stet).
- Tested: With the switch on, the guide dims each mineral that's ruled out and names that test, but you can still pick it.
- Proved: Careful work is never punished. An angle that's marked while any part is black is right, with the lamp at full or dimmed. Right notes never rule out the true mineral, and three of them rule out all the others (study/notes.stet).

### Checking and filling in

- Proved: "Check my labels" finds every wrong label and no right one, each with a test that it fails. With the switch on it also counts every wrong note. A note is wrong just when its color or stripes aren't the grain's, or its angle is more than 3° from the notebook's whole number, so a missing one isn't (study/answers.stet and notes.stet).
- Proved: If anything is wrong, the check picks a grain that has something wrong, and otherwise it picks none. The tests to do again there are those of its wrong notes, and one that its label fails, even if your note of that test is right (study/answers.stet). That it's the first to fail of color, stripes and angle is only tested.
- Proved: An unlabeled grain is offered, with its true name, just when nothing is wrong and three grains of its mineral have the right label. With the switch on, each of those also needs three right notes. Filling in never replaces a saved label (study/answers.stet and labels.stet). That it adds no notes is only tested.
- Tested: With the switch off, the page goes to the first wrong label that you made, and says what that grain shows. With it on, the page goes to the lowest-numbered wrong grain, counts labels and notes separately, and names only the tests to do again.
- Tested: The verdict goes when a label, a note or the switch changes. Undoing the change brings it back only if the switch has stayed off.

### The order and the replay

- Proved: An order is accepted just when it's the one in which the grains began. When it isn't, the two minerals that are named really began the other way round from your guess, and any grains that are given as evidence are of those two, and touch (study/order.stet). That evidence is always found is only tested.
- Proved: In the record that the replay draws from, the cells freeze one at a time, and none before its grain began. The caption's mineral is the latest to have begun (rock/melt.stet and slice.stet).
- Tested: The replay's picture follows that record, and its edges are smooth at any zoom. A flat face is straight, and no cell's middle is on the wrong side of the melt's edge.
- Proved: Whatever you press, a change to your labels or notes is saved only once the page has found that the melt isn't showing (app.stet and study/change.stet). That it finds this rightly, playing or paused, is only tested.
- Tested: While the melt is showing, a number key or M gives a notice that says why it does nothing. You can still change the order, and the poster's title and name.

### Tags, the map and the poster

- Proved: Each tag in the eyepiece, and each symbol on a map, gives your label for the grain that it's on, even a wrong one, and so never gives away the true name (draw/marks.stet and mineral_map.stet). That they're drawn is only tested, as is the rest of the map's picture.
- Proved: No two tags that are kept are too close together. The chosen grain's is kept, and any other is left off only if it's too close to one that is. Turning the stage can't change the choice (draw/tags.stet).
- Tested: No two tags overlap at any angle, none hides the protractor's number, and one that's left off appears when you zoom in. The whole of slice 26 shows 124 of its 146, which is as many as can be. Elsewhere a better choice might fit a few more.
- Proved: In the map's table and the poster's key, each mineral's count and area are those of the grains with its label, and any unlabeled grains have a line of their own. However the switch is set, its measured angle is the mean of your angles on those grains, right or wrong, to the nearest degree with halves up. It comes with their count, and with no angles there's none (study/census.stet). The percentages are only tested.
- Proved: The poster's key is in your saved order. It's headed "In order of growth" only if that's the true one, whether or not you've checked it. Any other is "My guess at the order", and with none it's "Minerals" (draw/poster.stet).
- Proved: The poster's title, subtitle and credit are sent to be written. When the key is drawn, so is its heading, and each line has one mineral's symbol, name, details, share and measured angle (draw/poster.stet). Their wording, and the lines' numbering from the top down, are only tested.
- Tested: The preview and the download both have the view, the map and the key. The tests see their colors, and where the words are and about how long, but can't read the letters.
- Tested: The poster's view is moved, and zoomed in if need be, until rock fills the circle. Whenever that changes it, the dialog says so and offers "Keep my exact view", which is off each time that it opens.

### Moving and turning

- Proved: No gesture can take the crosshairs off the slice, or the zoom past its limits (draw/camera.stet). What each gesture does is only tested.
- Tested: When the page sets off for a grain, for the evidence for an order, or on a zoom by the buttons, it gets there however you turn the stage. Dragging, pinching, scrolling or an arrow key takes over from it.
- Tested: The stage's own spin, or a quarter turn, goes on through a scroll, an arrow key, a zoom or a move to a grain, and turning by hand stops it. Pressing on the rock, or opening the poster, stops both the stage and the view.
- Tested: When the page moves to a grain, it keeps the grain off center and zooms in if need be, so that rock fills the view. It doesn't if even the closest zoom would cut off the protractor, as it does within 9 cells of an edge, for about one grain in twenty. The evidence for an order also keeps three quarters of the two grains' border in view. The page stays put for a grain that's already in a view of nothing but rock, or in one that's wider than the slice.

### The lamp

- Tested: "Dim the lamp", or L, dims the rock, the glass and the melt, and another press brings back just the colors that their light gives. The rim, the outlines, the protractor, the tags, the panel, the map and the poster aren't dimmed. Nor are the crosshairs, or the hairline of rock under them, which helps them to stand out. The lamp never changes your work.
- Proved: A dimmed pixel has a level of at most 140, and no channel brighter than it was. A level of 190 or more, such as that of silver or gold at its brightest, ends at 110 or more (rock/lamp.stet). That bare glass in plain light does too is only tested.
- Proved: A color of level 70 or less is unchanged, so a part is black just when it's black at full (rock/lamp.stet). Halving those too would make a violet grain look black 5° from its angle, where a mark is wrong.
- Proved: Red, green and blue keep their proportions to within 1, so the hue stays. As a grain brightens, its dimmed level rises no faster than at full, and at least a third as fast, rounded down (rock/lamp.stet).

### Screens

- Tested: On a phone the view stays in sight, and a grain can be measured by touch. In a window of up to 1024 by 512 pixels that's at least half again as wide as it's tall, the view is beside the panel, and at least three quarters as tall as the window. That's tried from 568 by 320 to 932 by 430.
- Tested: In a high-contrast theme, dark or light, what you've picked has the theme's highlight behind it. Its words have a contrast of at least 4.5 to 1, even on a mineral that's ruled out, and swatches keep their colors.
- Tested: After a reset of the GPU, every picture comes back by itself once the browser can draw again. Later replays and downloads are as if there had been none.

## Limits

- Stet's pages are experimental, and this one has been tried only in Chromium, with emulated themes and no real GPU.
- A pocket that's too small to be a grain joins its youngest neighbor. So earlier minerals gain about 360 cells of a slice (0.14%) while the replay's caption names the last. At worst that's a third of a grain, on slice 9308.
- Now and then a grain is a sliver, as on slice 308.
- The evidence for an order may not show what its caption says, as on slice 4799, where Damaskite and Tealine meet only at their tips.
- A grain in the shade at the view's edge can look black too soon, so judge it nearer the middle. Some of a violet one can be black there 4° from its angle, and the allowance is 3°.
- The notebook records the chosen grain whenever the stage turns between crossed filters, even out of view or with the switch on, so turning the switch off shows its findings. It forgets them on a reload or a change of slice.
- Dimmed, in plain light, the crosshairs can vanish on a small eyepiece, such as one of 350 pixels at a pixel ratio of 1.
- With the lamp dimmed, each frame is read back and dimmed a pixel at a time. Without a GPU that adds about 4 ms on a phone-sized canvas, and 25 to 35 ms on the largest.
- In a light high-contrast theme, the drag handles under History are almost invisible.
- A browser that's killed may lose its last minute of work.
- Damage to a saved entry's number can hide another slice's work, which is then in the kept copy.
- Damage that leaves the saved text readable, such as one mineral's name or an unused slice's number in place of another, isn't noticed.

## Working on it

    stet prove             # proves the claims
    stet test              # runs the tests, of which the page's need Chromium
    stet test --scripts    # also runs test/, which resets the GPU and forces the themes
    slow/every_slice.sh    # grows and checks all 9,999 slices, in about two minutes

In site/src, rock/ has the minerals, growth and light, and study/ has the rules for your work. Neither has any vars or views. draw/ turns a slice into pictures, and for_tests/ has code that only the tests use. The files beside these folders are the page's state and views, and x.tests has the tests of x.stet.

The ordinary tests compare eleven slices cell for cell, and only the texture and minerals of the rest. So run slow/every_slice.sh after any change to rock/, or to the shapes in draw/. It compares every cell, and looks at every outline and stripe. Saved labels refer to grains by number, so a change to the catalog or to growth needs a new storage key in archive.stet, and new fingerprints.

The page uses Stet's look, icons, gestures, sortable, data_table, tabs, dialog, toasts, tooltips and shortcuts. It leaves out extra/zoomable, which moves markup in an upright frame, whereas this view turns and is repainted at each zoom. It leaves out extra/undo too, since a second click takes a label off, and clearing them all asks first.
