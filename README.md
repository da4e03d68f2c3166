# A Slice of Stone

A polarizing microscope in a web page. It grows a paper-thin slice of rock from invented minerals, and you turn it between two crossed filters, where gray grains blaze with color and go dark by turns.

- **Look.** Drag the slice to move it and the rim to turn it, and scroll or pinch to zoom.
- **Dim the lamp.** In a dark room, press the sun under the view, or L. See below.
- **Identify.** Click a grain and turn the stage. The notebook records its color, its stripes and the angle at which it goes dark, and you pick its name from the guide. "Check my labels" says which test a wrong one fails. Once three grains of a mineral are right, and no label is wrong, it offers to label the rest.
- **Measure it myself.** With this switch on, you take the notes, and the page checks them. See below.
- **Map.** Your labels color in a mineral map, with each mineral's share of the area, and its angle if you've measured that.
- **History.** Put the minerals in the order in which they grew, and then watch the melt freeze.
- **Poster.** Download the view, the map and the order as one picture, large enough to print.

There are 9,999 slices. The number is in the address, so a link shows a friend the same rock. A link to one that doesn't exist opens no. 26, and says so. Your work on each is kept in your browser. The ? button lists the keys.

It's written in Stet, whose pages are experimental, and it has been tried only in Chromium.

    stet run --watch       # serves it at http://127.0.0.1:8080, with Node 22.15 or later
    stet prove             # proves the claims
    stet test              # runs the tests, of which the page's need Chromium
    stet test --scripts    # also runs test/, which drives the built page through DevTools
    slow/every_slice.sh    # grows and checks all 9,999 slices, in about two minutes

## Measuring it yourself

The switch is under Identify. It starts off, and is remembered across slices and reloads. Turning it off keeps your notes. With it on:

- **You take the notes.** The notebook has no findings and no curve. Pick the chosen grain's color and stripes, and press one again to erase it. "Mark it dark", or M, notes the protractor's number, dark or not, but only between crossed filters.
- **The guide follows them.** It dims each mineral that they rule out, and names the first test that does: color, stripes, or an angle more than 6° from the guide's. A missing note rules out nothing, and you can still pick a dimmed mineral.
- **"Check my labels" checks them too.** A color or stripes must be the grain's own, and an angle within 3° of the notebook's whole number. A missing note isn't wrong. It counts wrong labels and wrong notes separately, goes to one such grain, and names the tests to do again. The verdict goes when a label, a note or the switch changes.
- **Filling in is earned by measuring.** Only a grain with a right label and three right notes counts toward its mineral's three, and nothing is offered while any label or note is wrong. It adds labels, never notes.

However the switch is set, the map's table and the poster's key give each mineral's measured angle. That's the mean of your angles, right or wrong, on the grains with that label, to the nearest degree, with halves rounded up. Notes are saved with their slice, and changing or clearing labels leaves them alone.

## The lamp

"Dim the lamp", or L, dims it, and another press brings it back to full. It starts at full, and is remembered across slices and reloads. A color's level is the greatest of its red, green and blue, from 0 to 255. With the lamp dimmed:

- **The brightest things are about half as bright.** A silver or gold grain at its brightest, and bare glass in plain light, have a level from 110 to 140. No grain, glass or melt is above 140, and nothing is brighter than at full.
- **Dark things stay as they are,** up to a level of 70. Halving those too would make a violet grain look black 5° from its angle, where a mark is wrong.
- **Each grain keeps its hue,** and still brightens and darkens smoothly as the stage turns.
- **Only what's on the stage is dimmed.** The rim, the crosshairs, the outlines, the protractor, the tags, the panel, the map and the poster stay as bright as they are.

At full, the rock has just the colors that its light gives. The lamp never changes your labels, notes, order or poster.

## The rules

A slice is a grid of 512 by 512 *cells*. A *part* of a grain is one of its growth rings or sets of stripes. *Black* means a level of at most 20. Three gaps apply to all that follows:

- **The proofs stop at the rock's model and the rules.** That the page gives them the right values and shows their answers is only tested. What's painted is tested by reading pixels back, on a few slices, in Chromium.
- **A proved color is the grain's own.** The canvas adds clouding, lines and a shade round the edge of the view, so a spot on the screen can be darker or lighter.
- **A proof about words on a canvas says only what's sent to be written,** and rests on Stet's experimental model of a page.

**Each grain looks exactly the same after every quarter turn between the crossed filters.**
- Proved: every part of every grain is given the same color at any angle and a quarter turn later. Within any quarter turn it goes black, and 45° later it has the whole of its own color, if the lamp is at full (rock/optics.stet). A tartan's stripes are painted see-through, so on the canvas they only darken, and it's the ground between them that goes black.
- Only tested: that the canvas shows those colors and repeats, from the widest zoom to the closest, and that grains are gray in plain light (draw/plate.tests, against the model in painting.tests).

**Every point belongs to one grain.**
- Proved: each cell of a finished slice has a grain (rock/slice.stet). A cell has room for only one.
- Only tested: that the smooth outlines which are drawn and clicked leave no gaps, don't overlap, and stray from the cells by at most a cell and a half, and that a click chooses the grain under it. slow/every_slice.sh looks for gaps and overlaps in every slice (for_tests/tiling.stet).

**Later crystals never displace earlier ones.**
- Proved: no step of growth takes a cell from a grain, changes when a cell froze, or changes a grain that has begun (rock/melt.stet, front.stet and slice.stet).
- Proved: every grain of an earlier mineral began before any grain of a later one. In the record that the replay draws from, the cells freeze one at a time, and none before its grain began. The mineral that's picked for the replay's caption is the latest to have begun (rock/melt.stet and slice.stet).
- Only tested: that each mineral stops before the next begins, apart from the last pockets, that early ones come out neater, that each grain is in one piece, and that the replay's picture follows the record.

**Minerals share a slice only if the tests can tell them apart.** The catalog has pairs that they can't.
- Proved: six minerals are always chosen. Any two of them differ in hue, in stripes, or by more than 12° in darkening angle, and every grain is of one of them. No reading fits two, and a reading whose angle is up to 3° off still fits the true one (rock/suite.stet and grain.stet).
- Proved: whenever any part of a grain is black, the angle on the protractor fits its true mineral, and at the very darkest it's the notebook's angle. While one set of stripes is black, the other has a level of at least 70 (rock/optics.stet and draw/marks.stet).
- Proved: the notebook gives the stripes and the angle only once it has recorded an angle at which part of the grain is black. It does give them once it has recorded the darkest degree, which for a striped grain is that of its main set of stripes (study/observation.stet). Recording the angles is only tested.
- Checked each time that a slice is grown: every grain has at least 30 cells, and every two of the six minerals share a border. That every number ends with such a rock is only tested, by slow/every_slice.sh.
- Only tested: that the six have five hues, that the hues look different, that the canvas shows each kind of stripes, and that a grain's cleavage lines run the way that the protractor measures.

**Every grain shows the stripes that it's judged by.** One with fine stripes shows at least four, two of each set, each at least a third of a cell wide. A sliver that would have fewer is cut into five even ones. A tartan always has stripes both ways, though a thin one may have just one along its length.
- Only tested: the shapes of every grain of every slice, by slow/every_slice.sh (for_tests/striping.stet), and three slivers on the canvas (draw/plate.tests).

**With the switch on, the notebook and the guide never give away a grain's color, stripes, darkening angle or name.**
- Proved: which test dims a mineral follows from the notes and the guide's entry alone (study/notes.stet).
- Only tested: that the page shows nothing more. With the same notes, the notebook and the guide read the same on a grain of each mineral, apart from the present lean, and the verdicts have no answers in them (guide.tests and checking.tests).

**Careful work is never punished.** An angle that's marked while any part of the grain is black, by its own color, is right. Right notes never dim the true mineral, and three right notes dim all the others.
- Proved: all three, for every grain of every slice, with the lamp at full or dimmed (study/notes.stet).

**A check of your measuring finds just what's wrong, and filling in has to be earned.**
- Proved: a note is wrong just when its color or stripes aren't the grain's, or its angle is more than 3° from the notebook's. Every wrong note is counted. If any label or note is wrong, the check picks a grain that has a wrong one, and otherwise it picks none. The tests that are named are those of its wrong notes, and the first that its label fails (study/notes.stet and answers.stet).
- Proved: an unlabeled grain is offered, with its true name, just when no label or note is wrong and three grains of its mineral have their label and three right notes (study/answers.stet).
- Proved: a mineral's measured angle is the mean of the angles on the grains with its label, to the nearest degree with halves up, and its count is theirs. With no angles there's none (study/census.stet).
- Proved: making or erasing a note changes no other. Once saved notes have been read, the only ones left out are those that are empty, or for a grain that the slice doesn't have (study/notes.stet).
- Only tested: when the verdict goes, and that notes and the switch are saved and outlast changes to labels.

**The dimmed lamp takes off the glare, and spoils no test.**
- Proved: each pixel that's dimmed ends with a level of at most 140, and no channel brighter than it was. Red, green and blue keep their proportions to within 1, so the hue stays. A level of 190 or more, such as that of silver or gold at its brightest, ends at 110 or more, and a color of level 70 or less is unchanged. As a grain brightens, its dimmed level rises no faster than at full, and at least a third as fast, rounded down (rock/lamp.stet).
- Proved: a part of a grain is black just when it's black at full, and while one set of stripes is black, the other still has a level of at least 70 (rock/lamp.stet).
- Only tested: that the rock, the glass and the melt are dimmed and nothing else is, that the eyepiece comes back as it was, the button, the key and touch, and that the setting is saved apart from your work (draw/eyepiece.tests, and the tests of the poster, the keys, the survey and the app). The canvases are compared at a few hundred points each, and the download byte for byte.

**The page's verdicts are fair.**
- Proved: every wrong label is found, with a test that it fails, and no right one is (study/answers.stet). "Next grain" finds an unlabeled grain if there is one (study/labels.stet).
- Proved: with the switch off, an unlabeled grain qualifies for filling in just when no label is wrong and three of its mineral are right, and is given its true name (study/answers.stet).
- Proved: an order is accepted just when it's the slice's own, in which the grains began. When it isn't, the two minerals that are named really began the other way round from the guess, and any grains that are given as evidence are of those two, and touch (study/order.stet).
- Proved: each mineral's count and area on the map are those of the grains with its label, and any unlabeled grains have a line of their own (study/census.stet).
- Only tested: that evidence is always found, the rest of the notebook, the percentages, the map's picture and the gestures.

**A number always gives the same slice,** so saved labels stay on their grains and a link shows the same rock.
- Proved: once saved labels have been read, the only ones left out are those for a grain or a mineral that the slice doesn't have. Filling in never replaces a saved label. Clearing takes off just the labels that it's given (study/labels.stet).
- Only tested: that eleven slices, with every texture and mineral, are cell for cell as published, and that all 9,999 have the same texture and minerals (for_tests/fingerprint.tests). slow/every_slice.sh compares every cell of them all, so run it after any change to rock/, or to the shapes in draw/. Saving, and opening work that was saved earlier, are only tested too.

**Damage to what's saved for one slice never destroys the work on another.** Whenever some saved text can't be read, the page says so, and copies the whole text to the key "surveys.unread", or to "surveys.unread.2" and so on if that has another. The damaged entry itself may open blank. Until there's room for the copy, the page saves nothing, and says why. If damage gives two entries one number, the one whose labels, order and notes suit that rock better is opened, or the first if they suit it equally.
- Only tested: all of this. The reading is tried with a slip at every character of an entry, with drawn heavier damage, and with the text cut at every length (study/work.tests).

**The poster says "In order of growth" only over the true order,** whether or not you've checked it. Any other saved order is headed "My guess at the order", and with none it's "Minerals".
- Proved: the heading is chosen in just that way, and the key's lines are listed in the saved order (draw/poster.stet).
- Only tested: that the lines are numbered from 1 to 6, and run from the top down.

**The poster has the view, the map and the key,** in the download as in the preview. The view is moved, and zoomed in if need be, until rock fills the circle. Whenever that changes it, the dialog says so and offers "Keep my exact view", which is off each time that it opens.
- Proved: the title, the subtitle and the credit are sent to be written. When the key is drawn, so is its heading, and each line is about one mineral: its symbol, name, details, share and measured angle all go on that line (draw/poster.stet). How these are worded isn't proved, and no test checks the wording of the subtitle or the details.
- Only tested: that the key is drawn, which view the poster has, the colors of both views, the map and the key, in the preview and in the downloaded file, and that the title, the credit and the key's names, shares and measured angles are there and of about the right length. No test reads their letters, but one sees that a mineral's symbol and share move with it in the download when the order changes.

**The eyepiece and the maps show your label, and never give away the true name.**
- Proved: each tag in the eyepiece, and each symbol on a map, gives the label of the grain that it's on (draw/marks.stet and mineral_map.stet).
- Only tested: that they're drawn, by telling a T from an H on one grain in all three places.

**No two label tags in the eyepiece overlap.** Where they would at some angle of the stage, some are left off until you zoom in, but never the chosen grain's. The protractor's number is drawn over them all.
- Proved: no two tags that are kept are too close together. The chosen grain's is kept, and any other is left off only if it's too close to one that is (draw/tags.stet). The choice doesn't look at the stage's angle, so turning can't change it.
- Only tested: that "too close" takes in every overlap, that the canvas shows just the tags that are kept, that none hides the protractor's number, and that they're as many as can be on the whole of slice 26, which is 124 of 146. Elsewhere a better choice might fit a few more.

**When the page goes to a grain, it gets there, however you turn the stage.** So does a move to the evidence for an order, or a zoom by the buttons. Dragging, pinching or scrolling the rock, or moving it by the arrow keys, takes over from the page. A click on the rock, or opening the poster, also stops it.
- Only tested: five ways of setting off, each with six ways of turning, and the four ways of taking over (viewpoint.tests).

**When the page moves to a grain, rock fills the view,** unless the grain is too near an edge to be examined that way. The grain is kept off center, and the view is zoomed in if need be. "Too near" means that even the closest zoom would cut off its protractor, as it does within 9 cells of an edge, for about one grain in twenty. The evidence for an order must also keep three quarters of the two grains' border in view. The page stays put for a grain that's already in a view of nothing but rock, or in one that's wider than the slice.
- Only tested (draw/camera.stet, camera.tests and viewpoint.tests).

**Your labels and notes never change while the melt is showing,** playing or paused. A number key or M then gives a notice that says so. You can still change the order, and the poster's title and name.
- Proved: whatever is pressed, the function that saves your work is called only once the page has found that the melt isn't showing, or else to set the order, the title or the name (app.stet). Setting those changes no label or note (study/change.stet).
- Only tested: that it finds that rightly, that no key changes what's stored meanwhile, the notice, and that the keys work again once the rock is back (replay.tests).

**The replay's edges are smooth at any zoom.**
- Only tested: that a flat face is drawn straight, and that no cell's middle is on the wrong side of the melt's edge (draw/shore.tests and replay.tests).

**After a reset of the GPU, every picture comes back by itself,** once the browser can draw again. Later replays and downloads are as if there had been none.
- Only tested, by crashing Chromium's GPU process: every canvas on every tab and the poster, pixel for pixel, and the download, byte for byte. The eyepiece, the map and the melt are also tried on an emulated GPU, and nothing on a real one (test/gpu_reset.mjs).

**In a high-contrast theme, what you've picked can be read.** It has the theme's highlight behind it, and its words have a contrast of at least 4.5 to 1, even on a mineral that's ruled out. Swatches keep their colors.
- Only tested, by the screen's pixels, in the dark and light themes that Chromium emulates (test/high_contrast.mjs).

**On a phone the view stays in sight.** Held sideways, it's beside the panel, and at least three quarters as tall as the window. That layout is for windows of up to 1024 by 512 pixels that are at least half again as wide as they're tall.
- Only tested, at sizes from 568 by 320 to 932 by 430, as is measuring a grain by touch, held either way (app.tests).

It's also proved that no gesture can take the crosshairs off the slice, or the zoom past its limits.

## Limits

- A pocket that's too small to be a grain joins its youngest neighbor. So earlier minerals gain about 360 cells of a slice (0.14%) while the replay's caption names the last. At worst that's a third of a grain, on slice 9308.
- Now and then a grain is a sliver, as on slice 308.
- The evidence for an order may not show what its caption says, as on slice 4799, where Damaskite and Tealine meet only at their tips.
- A grain in the shade at the view's edge can look black too soon, so judge it nearer the middle. Some of a violet one can be black there 4° from its angle, and the allowance is 3°.
- Dimmed, in plain light, the crosshairs can vanish on a small eyepiece, such as one of 350 pixels at a pixel ratio of 1.
- In a light high-contrast theme, the drag handles under History are almost invisible.
- The notebook records the chosen grain whenever the stage turns between crossed filters, even out of view or while you're measuring, so turning the switch off shows its findings. It forgets its findings on a reload or a change of slice.
- With the lamp dimmed, each frame is read back from the canvas and dimmed a pixel at a time. Without a GPU that adds about 4 ms on a phone-sized canvas, and 25 to 35 ms on the largest. It hasn't been timed with a GPU.
- A browser that's killed may lose its last minute of work.
- Damage to a saved entry's number can hide another slice's work, which is then in the kept copy.
- Damage that leaves the saved text readable, such as one mineral's name or an unused slice's number in place of another, isn't noticed.

## Choices where the brief was silent

- A slice has six minerals in five hues, so one pair needs the stripes or the angle.
- A slice is grown again if a grain is too small to examine, or if two of its minerals hardly touch, since their order couldn't be read. That's checked each time one is grown.
- The darkening angle is measured from a grain's cleavage lines to the nearer crosshair, so it's from 0° to 45°.
- While you're measuring, a wrong label sends you back to the first test that it fails, even if your note of that test is right.
- The crosshairs are see-through, so the hairline of rock under them isn't dimmed, which helps them to stand out.
- The map and the poster show your labels and your order, even where they're wrong.
- Saved labels refer to grains by number. A change to the catalog or to growth changes every slice, so it needs a new storage key in archive.stet, and new fingerprints.

## The code

In site/src, rock/ has the minerals, growth and light, and study/ has the rules for the notebook, the labels, your notes, the order and saved work. Neither has any vars or views. draw/ turns a slice into pictures, and the files beside these folders are the page's state and views.

It uses Stet's look, icons, gestures, sortable, data_table, tabs, dialog, toasts, tooltips and shortcuts. It leaves out extra/zoomable, which moves markup in an upright frame, whereas this view turns and is repainted at each zoom. It leaves out extra/undo too, since a second click takes a label off, and clearing them all asks first.
