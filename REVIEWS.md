# Reviews

## 2027-01-09, of 8035b21

**Tried,** on the built page in Chromium: Put back by mouse, touch and key, twice, under each dialog
and across a reload; a second tab; damaged gardens; refused saves; a killed browser; eight days at
4×; and windows from 320 to 1920 pixels wide. On the rules alone: some 4,000 seeds carried and put
back, and 20,000 random moves in 40 gardens, with no panic and no garden refused. No proved rule
broke. Not tried: other browsers, the sound, and a screen reader.

### Bugs

**1. A seed that's put back just after its tail has sprung loose throws itself across the meadow.**

- Input: on a first visit, choose Fingers and wait about 15 seconds. Take the leftmost seed by the
  neck, hold it in the beam at (400, 120) for 1.5 seconds, and let go. It lands and winds up, and
  some 3 seconds later its tail springs loose. Press Z within about 0.15 seconds of that. In a page
  test, `wait(3s)` between letting go and Z does it.
- Right answer: it stays about where it lay. The ticket and README.md say that it "arrives at rest",
  and README.md allows a hop only for one that overlaps a pebble. When Z came 1.5 seconds after the
  spring, its tip stayed within 35 units.
- What happened: the tip went back to (31, 261), and the seed at once leapt away. In five of six
  tries by the real clock, the tip rose 74 to 87 units and went 150 to 300 away within about a
  second. In the page test it went to x = 182. The step is spent, so Z can't be tried again. In other
  meadows, seeds that overlapped no pebble were thrown as much as 109 units up.

**2. Minor: at a few window sizes, Fingers drop what they hold when the tally gains a digit.**

- Input: a window of 656×375 or 660×375, and a kept garden with 9 "Lost to ants" and an ant hauling
  a tenth. Hold a pebble in the air, moving the mouse slightly, until the ant gets home.
- Right answer: the pebble stays held, as it does from 3 to 4, or at 667×375. README.md has Fingers
  let go only for a scroll or a resize.
- What happened: the picture jumped down 29 pixels, and the pebble fell with the button still down.

### For the owner to decide

README.md admits each of these.

- **The worst slip can't be put back.** Press on a tip that's one notch deep, slip 40 units up and
  let go. The seed is out, and Put back is dimmed. It's dimmed too if a carried seed digs in where it
  was dropped. The ticket makes neither exception, but the brief lets a tip move only by drilling or
  a pull. Should an uprooted seed be laid loose over its old hole?
- **A seed whose bristle now overlaps a pebble hops as it's put back.** Some rose over 40 units, and
  one ended 61 away.
- **A garden that can't be read is overwritten at once,** with a notice but no copy. Cutting five
  characters from its end lost all of it.
- **A killed browser loses recent play without a word.** Killed 45 seconds into a first visit, with
  three seeds buried, it came back 4 seconds in, with none.
- **While saves are refused, a reload undoes notches.** A tip at two came back loose. The page had
  warned that the garden wasn't being kept.
