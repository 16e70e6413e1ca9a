# Reviews

## 2027-01-09, of 8035b21

**Tried,** on the built page in Chromium: Put back by mouse, touch and key, twice, under each dialog
and across a reload; a second tab; damaged gardens; refused saves; a killed browser; eight days at
4×; and windows from 320 to 1920 pixels wide. On the rules alone: some 4,000 seeds carried and put
back, and 20,000 random moves in 40 gardens, with no panic and no garden refused. No proved rule
broke. Not tried: other browsers, the sound, and a screen reader.

### Bugs

**1. A seed that's put back just after its tail has sprung loose throws itself across the meadow.**

- Input: on a first visit, choose Fingers and wait about 15 seconds. Take the leftmost seed by the
  neck, hold it in the beam at (400, 120) for 1.5 seconds, and let go. It lands and winds up, and
  some 3 seconds later its tail springs loose. Press Z within about 0.15 seconds of that. In a page
  test, `wait(3s)` between letting go and Z does it.
- Right answer: it stays about where it lay. The ticket and README.md say that it "arrives at rest",
  and README.md allows a hop only for one that overlaps a pebble. When Z came 1.5 seconds after the
  spring, its tip stayed within 35 units.
- What happened: the tip went back to (31, 261), and the seed at once leapt away. In five of six
  tries by the real clock, the tip rose 74 to 87 units and went 150 to 300 away within about a
  second. In the page test it went to x = 182. The step is spent, so Z can't be tried again. In other
  meadows, seeds that overlapped no pebble were thrown as much as 109 units up.

**2. Minor: at a few window sizes, Fingers drop what they hold when the tally gains a digit.**

- Input: a window of 656×375 or 660×375, and a kept garden with 9 "Lost to ants" and an ant hauling
  a tenth. Hold a pebble in the air, moving the mouse slightly, until the ant gets home.
- Right answer: the pebble stays held, as it does from 3 to 4, or at 667×375. README.md has Fingers
  let go only for a scroll or a resize.
- What happened: the picture jumped down 29 pixels, and the pebble fell with the button still down.

### For the owner to decide

README.md admits each of these.

- **The worst slip can't be put back.** Press on a tip that's one notch deep, slip 40 units up and
  let go. The seed is out, and Put back is dimmed. It's dimmed too if a carried seed digs in where it
  was dropped. The ticket makes neither exception, but the brief lets a tip move only by drilling or
  a pull. Should an uprooted seed be laid loose over its old hole?
- **A seed whose bristle now overlaps a pebble hops as it's put back.** Some rose over 40 units, and
  one ended 61 away.
- **A garden that can't be read is overwritten at once,** with a notice but no copy. Cutting five
  characters from its end lost all of it.
- **A killed browser loses recent play without a word.** Killed 45 seconds into a first visit, with
  three seeds buried, it came back 4 seconds in, with none.
- **While saves are refused, a reload undoes notches.** A tip at two came back loose. The page had
  warned that the garden wasn't being kept.

## 2027-01-09, a second review, of ccad0d7

The code is as it was for the review above, so its bugs still stand.

**Tried,** on the built page in Chromium: what a press takes hold of; larger browser fonts at 35
window sizes; the keyboard alone, held keys, and keys under each dialog; two fingers, and turning a
phone; Back, a frozen tab, and three tabs opened at once; blocked storage; that notes play only with
the sound on; the controls' accessible names; and 60 days at 4×, with steady memory. On the rules
alone: 600 gardens left in steady air, and twelve left for an hour of days and nights, with no panic
and no garden refused. No proved rule broke. Not tried: other browsers, listening to the sound, and
a real screen reader.

### Bugs

**1. A press on the middle of a seed's head can take hold of something else, and so uproot a buried
neighbor.**

- Input: on a first visit, choose Fingers and wait 45 seconds. Seed 3 lies loose in the beam, beside
  seed 2, which is two notches deep. Press on the middle of seed 3's head, at (511, 307), and drag
  upward. A page test with `wait(45s)` does it too.
- Right answer: Fingers carry seed 3, as they do if it's pressed at its tip. Only seed 3 is drawn
  under the pointer, and seed 2 is 19 units away. The brief lets a tip back out only if the player
  pulls it, and this player was lifting another seed.
- What happened, in three of three tries: seed 2 was pulled right out, and seed 3 stayed on the
  ground. "Buried" went from 1 to 0, and Put back was dimmed, so the notches were lost.
- It happens with a pebble too. Three or 25 seconds into a first visit, press on the middle of the
  leftmost seed's head, at about (70, 285), and drag upward. The lens turns to the seed, but Fingers
  lift the pebble that's drawn behind it.
- It's common. Fifteen seconds into 200 fresh meadows, such a press on each of 584 loose seeds took
  a pebble 72 times, and another seed that was over 10 units away 51 times. In 22 of those, the
  other seed was buried.

**2. With a larger browser font, Fingers drop a seed as soon as its tail leaves the ground.**

- Input: set Chromium's font size to Large (20 pixels), in a window of 960×950, which is half of a
  common screen. On a first visit, choose Fingers, take the rightmost seed by its head, and carry it
  to the top of the picture.
- Right answer: it stays held, as it does at the usual font size. README.md has Fingers let go only
  for a scroll or a resize.
- What happened, in three of three tries: the lens went from "Tail braced on the soil" to "Tail
  swinging free", the picture moved by just over a pixel, and the seed fell with the button still
  down. At 24 pixels the picture jumped by 15. The seed also fell at 20 pixels in a window of
  1366×650 that was scrolled to its end. This is like bug 2 above, but needs no change in the tally.

### For the owner to decide

- **Seeds that lean on each other can go on twitching in steady air.** README.md allows "a few
  seconds". Run the first visit's meadow for 90 seconds with days and nights on, and switch them
  off. Eleven minutes later, seed 4's tail still swings by up to 50 units, while the lens reads
  "Resting".
- **A garden that's only watched can stall with nothing sprouted.** README.md admits that a seed may
  stall. In one of the twelve (`opening_meadow(5)`), nothing sprouted in 120 days, and its three
  seeds ended at two or four notches. Each of the others sprouted over 200.
- **In a full garden, more than a quarter of the plants that made way had never flung their seeds.**
  README.md admits that this can happen.
