# Seeds That Wind Themselves

This is a web page for anyone who'd like to see how a seed plants itself. Stork's-bill seeds lie
outside an ants' nest, and each has a bristle that winds into a corkscrew as it dries and
straightens when it's wet. Work them with mist and sunlight, and they hop, kick each other and screw
themselves into the soil. A sown seed sprouts, flowers and flings seeds of its own. The ants carry
off the loose ones that they can reach.

## Start it

The page is HTML and SVG, written in Stet. You need Stet, and Node 22.15 or later. Run this in the
project's folder, and then open http://127.0.0.1:8080.

    stet run --watch

Stet's pages are experimental, and this one has been tried only in Chromium.

## Sow and sprout a first seed

This takes about half a minute on a first visit, with the Mist tool that's already in your hand.

1. Find the seed in the sunbeam whose bristle has a bright rim. The hand lens shows it close up, as
   "Seed 2".
2. Wait until the lens reads "Wound up: wet it now". The sun has dried the seed's corkscrew, and its
   tip has begun to dig in.
3. Press on the middle of that corkscrew, and hold the mist there until the lens reads "Unwound: dry
   it now". Then let go, so that the sun dries it again.
4. Repeat steps 2 and 3 while the lens counts the notches. At the eighth, it reads "Sown: water it".
5. Hold the mist on the seed for two seconds more. A plant comes up, and "Sprouted" goes to 1.

From there, the hint over the picture says what to try next, and the field notes explain the rest.

| Control | Key | What it does |
|-|-|-|
| Mist | 1 | Hold it to wet what's under the cloud. |
| Sunlight | 2 | Drag the beam to dry what's in it. It stays where you leave it. |
| Seeds | 3 | Tap to scatter a seed. |
| Fingers | 4 | Carry a seed or a pebble, or drag upward to pull a buried seed out. |
| Put back | Z | Return what Fingers last moved to where it lay. |
| Next seed | N | Turn the lens to another seed. |
| Days and nights | D | Let daylight and dew work the seeds for you. |

Without a pointer, Tab to the meadow, aim with the arrow keys and hold Space.

## The rules, what's proved and what's only tested

The three rules of [the brief](SPEC.md) come first, and then the page's own, by subject. Distances
are in the meadow's units, and it's 1,000 wide. It moves in ticks, 60 to each of its seconds, and
seconds are the meadow's unless they're called real.

Most proofs are about what one step does to the meadow, such as a tick or a move of the fingers, and
they hold under any sky. That the page takes the step when it should, and draws the result, is only
tested. Anything below that isn't called proved or checked is at most tested.

### Each section coils by its own moisture

It's proved that in each tick, every section of every seed moves toward the humidity of the air at
its own place, whatever the others do. Nothing else changes its moisture. Its coil is none when it's
soaked and full when it's dry, and a drier section is never looser than a damper one.

Where a section's middle is, and the shape that a coil gives the bristle, are only tested.

### A buried tip advances in whole notches, and only while its tail is braced

It's proved that:

- A tick moves a tip down one notch or not at all, and nothing else moves one down.
- A tail is braced just when it touches one of the meadow's pebbles, another of its seeds or the
  soil.
- The twist that a braced tail stores is the change in its corkscrew's coil. A free tail never
  stores more than it had.
- A tip gains a notch just when its braced tail has stored enough twist in either direction, unless
  the tail is springing loose or the seed is sown, at eight notches. A loose seed also has to be tip
  down on the soil, and not held by the player or an ant.
- A buried tip always lies straight below its hole, at a fixed depth for each notch.

It's only tested that the first notch is hardest, and that a pebble holds a tail best, even in the
air, then a neighbor, then bare soil. So is what counts as "touches" and "tip down". A tail feels
only at its five joints, so a neighbor that crosses it between two may not brace it.

A seed may stall at any depth until it's given something to push on, so a garden that's only watched
may never sprout.

### A tip never backs out unless the player pulls it

It's proved that:

- Time, kicks, ants, pebbles, plants, new seeds and Put back leave every buried seed in its hole,
  with at least as many notches.
- A buried seed leaves the meadow only by becoming a plant on the same spot, at full depth.
- Moving the fingers changes no seed but the one that they hold. That keeps its hole and its
  bristle, and comes up only once they're more than 24 units above where they took hold.
- No change to the page's meadow lowers the counts of seeds scattered, sprouted or lost, brings back
  a seed that had gone, or lifts a tip that isn't in the fingers.

The two exceptions replace the whole meadow. One is starting over, and the other is taking up a kept
garden, which can be an older one if saving failed or the browser crashed.

The compiler checks that only the meadow's picture, and no button or clock, can take hold or move
the fingers. It also checks that only current.stet can change the page's meadow, and
test/meadow_claims.sh fails if a function there lacks the last claim in that list. It's only tested
that the fingers move just while Fingers is pressed, and how much rise each further notch takes.

### How seeds move

How seeds fall, lever and kick is only tested. The motion is a flat model of a bristle that really
turns in three dimensions, and it's far faster than life. Seeds pass through each other in mid-air.
They can also go on twitching in steady air, with no end to it. Two that lean together may rear up,
ants may tug again and again at one that's snagged, and one at the beam's edge may sway in and out.

### The air, and days and nights

| Air | Where | A section goes toward | A sown seed sprouts in | A plant grows |
|-|-|-|-|-|
| Mist | Under the cloud, at any hour | 100% | 2 seconds | Fast |
| The beam | Elsewhere in the beam, except at night | 0% | | Fast, and flings |
| Daylight | Everywhere else by day | 0%, at ⅔ of the beam's rate | | Fast, and flings |
| Dew | Everywhere else at night | 100%, at half of the mist's rate | 8 seconds | Slowly |
| Shade | Everywhere else with the switch off | 60%, slowly | | Slowly |

It's proved that:

- With the "Days and nights" switch on, each 30 seconds of the sky's time is 18 of day and then 12
  of night.
- Each tick of the page moves the sky on by one tick if the switch is on, and by none if it's off.
- The air at night is mist or dew, and there's dew only then.

The rest of the table is only tested, and so are these rules:

- A first visit has the switch off, at dawn of day 1. The hour shows only while it's on.
- The picture fades for two seconds on each side of dawn and dusk, but the air changes at once.
- At night an outline shows where the beam will return, and it can still be dragged. The Sunlight
  tool then says "Back at dawn".
- The mist hangs for 0.4 seconds after it's let go, so a tap wets as much at any speed.

### Sprouting, plants and the tally

It's proved that the tally's four figures add up to the seeds that have been scattered, and that
there are never more than eight seeds or twelve plants. A plant goes only as the oldest of twelve,
to make way for another, and it does so even if it hasn't flung its seeds.

These rules are only tested:

- A sown seed's seconds of mist and of dew add up. Pulling it up a notch loses them, and a plant
  can't be pulled up.
- A ripe plant flings two seeds, once. With one place left it flings one and is spent, and with none
  it waits.

### The ants

It's proved that:

- A loose seed goes only if an ant was hauling it.
- An ant starts to flee only if it's in the mist.
- In a tick at night, an ant that's indoors stays just as it was, so its wait stands still. None is
  left foraging, and none has a seed that it didn't have before.

The rest of what they do is only tested:

- Mist makes an ant drop its seed and run home.
- At dusk a hauling ant carries on. An empty one walks all the way home, even if dawn comes or the
  switch goes off, and it comes out again by day.
- They needn't get every loose seed, since pebbles are fair shelter. They give up on one that snags
  on a pebble or lies on top of it, and don't search the far edges.

### What a press takes

A seed is as near as the nearest place anywhere along it, from its tip to its tail's end. A seed
that's exactly at a reach is within it.

It's proved that a press with Fingers within 12 units of a seed takes hold of a seed, that none is
taken while another is nearer, and that a tie goes to the lower number. The lens's search is proved
to find the same seed. It's also proved that whatever the fingers hold is still in the meadow.

How a distance is measured is only tested, against a separate measurement. So are these rules:

- With no seed that near, Fingers take a pebble under the pointer, or else the nearest seed within
  26 units. They hold a seed by its nearest joint.
- A pebble counts as under the pointer to 4 units beyond its circle. Of two, it's the one in front.
- With any tool, a press turns the lens to the nearest seed within 90 units. A seed that's scattered
  then has the lens instead.

### Put back

Put back returns the seed or pebble that Fingers last took hold of to where it lay when they took
hold. It's proved that:

- It goes back one step, once. A press that takes hold of nothing isn't a step, and neither is a
  move of the fingers, a new seed or time.
- It never works while the fingers hold something. Otherwise it always works for a pebble, and for a
  seed that was loose and still is.
- At that instant the pebble, or both ends of the seed's head, are where they lay, and it has no
  speed. An ant that was hauling the seed turns for home, empty.
- The seed keeps the moisture, watering and depth that it has now. A buried one keeps its stored
  twist, and a loose one loses it, as it would in the fingers.
- It turns back no time. Every other seed, pebble and ant, the plants, the tally and the sky are
  just as they were.

These rules are only tested:

- It works with any tool, and leaves that tool chosen. The lens turns to a seed that's put back, and
  a phone pans to show the thing.
- It's dimmed whenever it wouldn't work. That goes for a seed that has sprouted, or that the ants
  have got home. Since the brief outranks putting back, it also goes for one that has dug in or gone
  deeper since Fingers took hold, or that they pulled up or out. An uprooted seed isn't laid loose
  over its old hole.
- A buried seed that Fingers only bent is in its place already, so it's just stilled.
- A loose seed arrives coiled as its moisture says. If that hasn't changed it lies just as it did,
  unless it was caught with its bristle flexed, and then it arrives relaxed. If its bristle would be
  in the soil, it's rolled over or bent at the neck until that's clear.
- A seed on clear ground isn't thrown, whenever it was taken and whenever it's put back. For half a
  second it gathers no upward speed unless it's kicked or springs, so a bent neck eases straight.
- The thing then meets whatever is there, and changing air still works any seed. One that was caught
  in the air falls from there, and a seed that was caught on end topples. A seed that overlaps a
  pebble is pushed out of it, and may hop.
- The result is kept at once. The step is forgotten on a reload, on Start over, and when the tab
  stops for another.

### The lens and the hint

The hand lens shows one seed's head and corkscrew, with its moisture, stored twist and depth.

Its reading is proved to be "Sown" at eight notches. Otherwise it's "Wound up" if the corkscrew's
average moisture is 5% or less, and "Unwound" at 95% or more. In between, "Winding", "Unwinding" and
"Resting" say just what the next tick will do to that average, if the air stays as it is.

These rules are only tested:

- The reading goes on to say whether to wet the seed, dry it or wait. At night it's "Unwound: wait
  for dawn" in place of "Unwound: dry it now", and no hint suggests sunlight.
- At every speed, the words for the tail change at most twice in a real second, and are at most half
  of one behind. They're right at once when the lens turns to another seed.
- The first hint is a welcome. A press, a change of tool or a flip of the switch dismisses it for
  good.

### Speed and waiting

The compiler checks that only the page's clock calls for a tick, and that a tick never reads the
real time. These rules are only tested:

- The meadow runs at ¼×, 1× or 4×, and that changes only how long you wait. The tests play one
  garden at each speed, both untouched and with every tool, and compare all that's kept.
- A machine that can't keep up runs slower, and skips nothing.
- No time passes for the meadow or its sky in the field notes, or in a hidden, stopped or closed
  tab.
- So that nothing flashes at 4×, springs and notches then have no flourish, apart from "Sown!".

The twist's bar and glow are also smoothed at 4×. A frame stops ticking after 25 ms of work, so that
a slow machine goes on answering, which has only been tried by hand.

### The picture stays put

Fingers let go if the player scrolls or resizes the picture from under the pointer, so that this
doesn't pass for a pull. They keep their hold, and the picture stays put, whatever the page's words
and figures do. That goes for fonts of 16 to 24 pixels, windows 320 to 1920 wide, and counts up to
9,999. So the tally, the hour and the lens always take up the room that their longest words need.
Where the tally is short of room, each figure is above its label.

This is only tested. A page test can't set the browser's font, so two scripts in test/ drive
Chromium. One lifts a seed with a large font. The other tries the page's scenes with their shortest,
longest and absurd words, at 483 settings of font and window.

### Keeping the garden

A garden is the meadow and its setting, and it's kept in the browser. The meadow is the seeds with
their watering, and the pebbles, plants, ants and tally. The setting is the beam, the switch, the
sky's time, the seed under the lens, and whether the welcome has been dismissed.

It's proved that:

- If a garden that was written is read back at all, it's the same in every detail, except that the
  fingers are empty and there's nothing to put back.
- Whatever the text, a garden that's read has a tally that adds up, no more seeds or plants than
  there's room for, whole seeds, and each buried tip at its notches' depth.
- What's saved is the meadow and the sky as they stand, and only after the tab has checked that it's
  still its turn. A stopped tab fails that check until it takes over again.
- What's taken up is the meadow that's in storage at that moment, or a first visit's if that can't
  be read.

None of that proves that a garden does come back. These rules are only tested:

- A reload, or closing the page and coming back, brings back the whole garden. It may be as it stood
  up to a second earlier, but never from before a notch was gained or pulled, the tally changed or
  the switch was flipped. It comes back with the mist off, the tool Mist, the sound off and the
  speed 1×.
- A garden from real play, or from an older page, is never refused. One from before there were days
  and nights opens with the switch off, at dawn of day 1.
- If what was kept can't be read, or has a count or a number out of range, the page opens as on a
  first visit and overwrites it. A notice says so until it's dismissed. An edit that stays in range
  isn't noticed.
- One tab plays at a time. A new tab takes the garden over, and any other stops and offers "Play
  here". That takes up the latest garden, or goes on with the tab's own if no other has saved since,
  so a tab never goes back to its own last save. The tab keeps its own tool, sound and speed.
- If the browser won't save, play goes on, and the page says that the garden isn't being kept for as
  long as that's so. Meanwhile a reload or a new tab gets the last garden that was saved, or a first
  visit's if none was, so tips and the tally can go back.

A browser writes to disk late. If it crashes or is killed, it can lose about the last minute of
play, notches and Start over included. Clearing the site's data while the page is closed, or ending
a private session, loses the whole garden.

### Starting over

It's proved that the page starts over only after the player has agreed to. It's only tested that
this replaces the kept garden at once, returns to dawn of day 1, and leaves the switch and the
speed.

### What the proofs and tests leave out

The proofs are about steps that finish. Moving the fingers in the meadow is proved not to panic, but
elsewhere indexes and sums are checked at run time, and that none fails is only tested. What's said
of the whole page rests on Stet's experimental model of one.

The tests work the page by pointer, touch and keys. They play whole games in the opening meadow,
including the steps for a first seed above, and in four others. Twenty meadows are left alone for
ten days and nights. No test listens to the sound, or judges the colors.

## The code

    stet test --scripts    # runs the tests, which need Chromium
    stet prove             # proves the claims
    stet release           # writes the site to site/dist

It's all in site/src, apart from the scripts in test/.

**The rules** have no vars or views. To find the brief's three, start at meadow/rules.stet.

| Files | What they hold |
|-|-|
| bristle, drill | A section's moisture and coil, and a tip's twist and notches, in whole numbers |
| shape, body, terrain, vector | The physics |
| seed | One seed, which joins its bristle and its drill to its body |
| ant, plant | One ant, and one plant |
| meadow | The meadow. Its parts in meadow/ are rules, tick, ants, plants, scattering, fingers, put_back and snapshot |
| grasp, origin, pose | What a press takes, where that lay, and how a seed lies when it's put back |
| sky, weather | The count of days and nights, and which air is where |
| rhythm, progress | What the lens advises, and the tally and the hints |
| garden, opening | What a garden is, and how one opens |
| garden_text | How a garden is written as text, and checked when it's read. saved/ records that layout, so run `stet accept` after changing it |

**The state** is in these files.

| Files | What they hold |
|-|-|
| current | The page's meadow |
| elements, watching, hints | The sky, beam and mist, the seed under the lens, and the hint |
| play | The garden's setting as a whole, which it gathers, restores and starts over |
| clock | The speed, and the ticks that move everything on |
| hands | The tool, and what the player does with it or with Put back |
| camera, effects | The part of the meadow that's showing, and the flourishes and sounds |
| saving, turn | When the garden is saved and taken up, and which tab plays |

**The views** start at app.stet, which also has the claims about who may call what. The drawings are
in picture/.

**The tests** are beside the files that they're about, except for put_back.tests, scrolling.tests
and whole_games.tests, which span the page. The helpers that they share are in helpers/. One that
needs a type's private fields is at the top of that type's tests, and so meadow.tests has the
meadows that tests start from.

The page uses Stet's look, icons, dialogs, toasts, tooltips and shortcuts. It leaves out
extra/zoomable, which pans by dragging, because here a drag works the tool. A phone pans by a
slider. It also leaves out `storage.slot`, which gives every tab each new value, where only one may
play.
