# Reviews

## 2027-01-09, of fda4c6a

I drove the built page in headless Chromium, with a mouse, keys and touch, with motion on and off. I tried:

- whole games on slices 1, 308 and 9999, going by the notebook alone, up to the table and the poster's preview
- keys in dialogs and on the slider, drags that end off the canvas, a second finger while the rim is held, and Back with a question open
- two tabs, full storage, 1,000 saved slices with and without damage, odd titles and odd addresses
- the dimmed view, pixel by pixel, at eight sizes, and the canvas at angles just too far from dark on slice 26's violet grains

### Bugs

**1. Turning the stage just after "Next grain" leaves the chosen grain out of sight.**
- Input: slice 26 at 1280 by 800, with nothing saved and motion on. Press N eight times, letting the view settle each time. Press N again, and D 0.2 seconds later.
- Right answer: the view arrives at the chosen grain, no. 116, as it does if she presses Q there, or nothing. She asked to go to a grain and test it, and N and then D is how that's done by keys. README.md has the page move to the grain and keep its protractor in view.
- What it did: the view stopped partway, for good, with none of grain 116 in it. The notebook still gave that grain's findings, and pressing 1 saved a label on it unseen. Another N goes on to a different grain. In 30 rounds of N and D, the grain was wholly out of sight 14 times with 0.15 seconds between the keys, 11 times with 0.2, once with 0.25, and never with 0.3.

**2. Dimming the lamp makes the crosshairs vanish on a small eyepiece.**
- Input: a window of 1100 by 480 at a pixel ratio of 1, where the eyepiece is 350 pixels wide. Press "Plain light", and then L.
- Right answer: the crosshairs stay as bright as they were, as README.md says under "The lamp".
- What it did: they can't be seen. The upright one's median red fell from 168 to 109, beside rock of 110. It's the same in windows of 800 by 600, 640 by 400 and 640 by 360. With an eyepiece of 351 or 362 pixels they stay as they were, as they did in the phone sizes that I tried at ratios of 2 and 3.

### For the owner to decide

- **A mark can be wrong while some of the grain is black on the screen.** "Careful work is never punished" is proved for a grain's own color, and the shade round the edge of the view darkens that. On slice 26, with the switch on, click the violet grain at the lower left edge of the opening view (no. 118, at cell 120, 439). Turn to 21° and press M. Its darker half has a median level of 26, and about a tenth of it is 20 or less, which README.md calls black. A check says "1 note is wrong", since it's darkest at 25°. Should she be told to judge a grain away from the edge, or be allowed more?
- **Damage to one entry's number can hide another slice's work.** With `{"by_slice":[[26,{"labels":[[0,"tarnite"],[1,"tarnite"]]}],[26,{"title":"Mine"}]]}`, where the first entry was slice 2's, slice 26 opens with those two labels and without its title. The page warns and keeps a copy, and README.md gives this rule, but it's an exception to "never costs the work on another". If the damaged number is an unused slice's, there's no warning at all. Is that enough?
