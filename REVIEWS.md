# Reviews

## 2027-01-09, of fda4c6a

I drove the built page in headless Chromium, with a mouse, keys and touch, with motion on and off. I tried:

- whole games on slices 1, 308 and 9999, going by the notebook alone, up to the table and the poster's preview
- keys in dialogs and on the slider, drags that end off the canvas, a second finger while the rim is held, and Back with a question open
- two tabs, full storage, 1,000 saved slices with and without damage, odd titles and odd addresses
- the dimmed view, pixel by pixel, at eight sizes, and the canvas at angles just too far from dark on slice 26's violet grains

### Bugs

**1. Turning the stage just after "Next grain" leaves the chosen grain out of sight.**
- Input: slice 26 at 1280 by 800, with nothing saved and motion on. Press N eight times, letting the view settle each time. Press N again, and D 0.2 seconds later.
- Right answer: the view arrives at the chosen grain, no. 116, as it does if she presses Q there, or nothing. She asked to go to a grain and test it, and N and then D is how that's done by keys. README.md has the page move to the grain and keep its protractor in view.
- What it did: the view stopped partway, for good, with none of grain 116 in it. The notebook still gave that grain's findings, and pressing 1 saved a label on it unseen. Another N goes on to a different grain. In 30 rounds of N and D, the grain was wholly out of sight 14 times with 0.15 seconds between the keys, 11 times with 0.2, once with 0.25, and never with 0.3.

**2. Dimming the lamp makes the crosshairs vanish on a small eyepiece.**
- Input: a window of 1100 by 480 at a pixel ratio of 1, where the eyepiece is 350 pixels wide. Press "Plain light", and then L.
- Right answer: the crosshairs stay as bright as they were, as README.md says under "The lamp".
- What it did: they can't be seen. The upright one's median red fell from 168 to 109, beside rock of 110. It's the same in windows of 800 by 600, 640 by 400 and 640 by 360. With an eyepiece of 351 or 362 pixels they stay as they were, as they did in the phone sizes that I tried at ratios of 2 and 3.

### For the owner to decide

- **A mark can be wrong while some of the grain is black on the screen.** "Careful work is never punished" is proved for a grain's own color, and the shade round the edge of the view darkens that. On slice 26, with the switch on, click the violet grain at the lower left edge of the opening view (no. 118, at cell 120, 439). Turn to 21° and press M. Its darker half has a median level of 26, and about a tenth of it is 20 or less, which README.md calls black. A check says "1 note is wrong", since it's darkest at 25°. Should she be told to judge a grain away from the edge, or be allowed more?
- **Damage to one entry's number can hide another slice's work.** With `{"by_slice":[[26,{"labels":[[0,"tarnite"],[1,"tarnite"]]}],[26,{"title":"Mine"}]]}`, where the first entry was slice 2's, slice 26 opens with those two labels and without its title. The page warns and keeps a copy, and README.md gives this rule, but it's an exception to "never costs the work on another". If the damaged number is an unused slice's, there's no warning at all. Is that enough?

## 2027-01-09, second review, of aefc157

I looked where the review above didn't, again in headless Chromium. I tried:

- the drawn shapes of all 9,999 slices, for stripes that look like another kind, grains in pieces, and evidence whose border is out of view
- the downloaded poster and the map's table, sorted by each column, against slice 7's own counts, areas and angles
- blocked storage, coming Back to the page after another tab's changes, odd numbers in the drawer, and other keyboard layouts
- ordering by keys and by touch, double clicks, high-contrast themes, a reset of the GPU, and about 3,400 random presses and gestures, which gave no panic

### Bugs

**1. A grain with "fine stripes" can be drawn as two halves, and then the note of what she sees is called wrong.**
- Input: slice 2669, with "Measure it myself" on. Click the map at cell 386, 264 to choose the silver sliver, no. 142. Zoom all the way in, and turn to 3°. It has one black half and one bright half, with one straight line between them. Note "Two halves", and press "Check my labels".
- Right answer: the grain shows the stripes that it's judged by. SPEC.md has her identify grains by their stripes, and README.md says that careful work is never punished. It admits slivers, but not that one can give a wrong reading.
- What it did: the guide dimmed the true mineral, Rimespar, as "Ruled out by stripes". The check said "1 note is wrong. Test this grain's stripes again", though no angle or zoom shows more stripes.
- It's rare. Five other grains are drawn that way and get that verdict: no. 145 of slice 2605, 133 of 3009, 159 of 3460, 166 of 3499 and 159 of 3583. I didn't count those that have a third stripe too thin to see.

**2. After the GPU is reset, the canvases stay blank, and the replay has no melt until a reload.**
- Input: start Chromium with a GPU canvas (`--enable-gpu --use-angle=swiftshader --enable-unsafe-swiftshader --ignore-gpu-blocklist --enable-gpu-rasterization`). On slice 26, drag the replay to 20%, and open Map. Send the DevTools command `Browser.crashGpuProcess`, which stands in for a driver's reset. Then drag the replay to 20% again.
- Right answer: the pictures come back once the browser has restored the canvases, and the replay shows the melt as before, when it covered 79% of the middle of the view.
- What it did: the eyepiece and the map were still wholly empty 8 seconds later. The eyepiece came back with the next change to it, but the replay then showed the finished rock, with no melt at all, beside a caption that said it was a fifth solid. On a new slice it was the same, even at "The melt is 0% solid". There was no warning. A reload cured it.

**3. In a high-contrast theme, whatever she has picked can't be read.**
- Input: slice 26 with `forced-colors: active` emulated, as under Windows' contrast themes. Press N and 4, turn the switch on, and pick "Gold" and "No stripes".
- Right answer: the picked name and notes are as readable as the others, as the picked tab and "Crossed filters" are.
- What it did: "Orielite", "Gold" and "No stripes" were black on near black in the dark theme, and white on near white in the light one.

### For the owner to decide

- **A number key changes a label unseen during the replay.** On slice 26 press N and 4, open History, drag the replay to 5%, and press 1. Grain 110's saved label goes from Orielite to Ashlarine, while the eyepiece and the panel's words stay just as they were. Should labeling wait while the melt is showing?
- **The evidence for an order can contradict its caption.** README.md admits that it may show little. On slice 4799, check the order Tealine, Weftstone, Damaskite, Honeyspar, Sedgeite, Jaystone. The page says that the dashed grain "fits around" the outlined one, but the two meet only at their tips, for 5 cells, and both keep their flat faces there. No other evidence, in any slice, has a border of under 8 cells. Should the caption say less in such a case?
