# Seeds That Wind Themselves

Stork's-bill seeds lie outside an ants' nest. Each has a bristle that winds into a corkscrew as it
dries and straightens when it's wet. Work them with mist and sunlight, and they hop, kick each other
and screw themselves into the soil. A sown seed sprouts, flowers and flings seeds of its own. The
ants carry off the loose ones that they can reach.

| Tool | Key | What it does |
|-|-|-|
| Mist | 1 | Hold it to wet what's under the cloud. It also sends ants home. |
| Sunlight | 2 | Drag the beam to dry what's in it. It stays where you leave it. |
| Seeds | 3 | Tap to scatter a seed. |
| Fingers | 4 | Carry a seed or a pebble, or drag upward to pull a buried seed out. |

The hand lens shows one seed's head and corkscrew, with its moisture, stored twist and depth, and
says when to wet it, dry it or wait. Press near a seed, or press N, to look at another. Without a
pointer, Tab to the meadow, aim with the arrow keys and hold Space.

At every speed, the lens's words for the tail change at most twice a second by the real clock, and
are at most half a second behind. They're right at once when it turns to another seed.

The page is HTML and SVG, written in Stet. Stet's pages are experimental, and this one has been
tried only in Chromium.

    stet run --watch       # serves it at http://127.0.0.1:8080
    stet test --scripts    # needs Node 22.15 or later, and Chromium
    stet prove
    stet release           # writes the site to site/dist

## Taking hold

A seed is as near as the nearest place anywhere along it, from its tip to its tail's end. Distances
are in the meadow's units, and it's 1,000 wide.

- Fingers take the nearest seed within 12 units, or else a pebble under the pointer, or else the
  nearest seed within 26. They hold a seed by its nearest joint.
- With any tool, a press turns the lens to the nearest seed within 90 units. So it turns to the seed
  that Fingers take. A seed that's scattered then has the lens instead.
- **A tie** between seeds goes to the one with the lower number. A seed at exactly 12, 26 or 90 is
  within reach.
- A pebble counts as under the pointer to 4 units beyond its circle. Of two, it's the one in front.

Fingers keep their hold, and the picture stays put, whatever the page's words and figures do. That
goes for fonts of 16 to 24 pixels, windows 320 to 1920 wide, and counts up to 9,999. They let go if
the player scrolls or resizes the picture from under the pointer.

## Putting back

"Put back" (key Z) returns the seed or pebble that Fingers last took hold of to where it lay when
they took hold. It moves nothing else, and turns back no time.

- A seed's tip goes back to the same spot, with its head pointing the same way. It keeps the
  moisture that it has now. The lens turns to it, and an ant that's hauling it walks home empty.
- A loose seed loses its stored twist, as it would in the fingers. A buried one keeps its twist.
- The thing arrives at rest, and meets whatever is there. A phone pans to show it.
- It works with any tool, and leaves that tool chosen.
- It goes back one step, once. A press that takes hold of nothing isn't a step.
- It's dimmed while Fingers hold something, and when there's nothing that can be put back. A seed
  that has sprouted, or that the ants have got home, can't be.
- **It never moves a tip into the soil or out of it.** The brief lets a tip go down only by
  drilling, and come up only by a pull, and that outranks putting back. So it's dimmed for a seed
  that has dug in or gone deeper since Fingers took hold, and for one that they pulled up or out.
  An uprooted seed isn't laid loose over its old hole.
- The result is kept at once. The step is forgotten on a reload, on Start over, and when the tab
  stops for another.

## Days and nights, and speed

With the "Days and nights" switch on (key D), 18 seconds of daylight alternate with 12 of night,
from dawn of day 1. It's off on a first visit, and while it's off the sky's clock waits.

| Air | Where | A section goes toward | A sown seed sprouts in | A plant grows |
|-|-|-|-|-|
| Mist | Under the cloud, at any hour | 100% | 2 seconds | Fast |
| The beam | Elsewhere in the beam, except at night | 0% | | Fast, and flings |
| Daylight | Everywhere else by day | 0%, at ⅔ of the beam's rate | | Fast, and flings |
| Dew | Everywhere else at night | 100%, at half of the mist's rate | 8 seconds | Slowly |
| Shade | Everywhere else with the switch off | 60%, slowly | | Slowly |

- A sown seed's seconds of mist and of dew add up.
- At night an outline shows where the beam will return, and it can still be dragged. No hint
  suggests sunlight, and the lens reads "Unwound: wait for dawn" in place of "Unwound: dry it now".
- Flipping the switch dismisses the welcome.
- At night an empty ant walks home and takes nothing, a hauling one carries on, and the wait of one
  indoors stands still. Only mist makes an ant flee.
- The meadow runs at ¼×, 1× or 4×, and all of these seconds are the meadow's. Speed changes only how
  long you wait. A machine that can't keep up runs slower, and skips nothing.
- The sky waits whenever the meadow does: in the field notes, and in a hidden, stopped or closed
  tab.
- Start over returns to dawn of day 1, and leaves the switch and the speed.

## Keeping the garden

The garden is kept in the browser. A reload, or closing the page and coming back, brings back the
seeds and their watering, the pebbles, plants, ants, tally and sunbeam, the switch and the sky's
time, and the seed under the lens. The welcome stays away once it has been dismissed.

- The garden may come back as it stood up to a second earlier, but never from before a notch was
  gained or pulled, or the tally changed.
- No time passes while the page is closed. It comes back with the mist off and the fingers empty,
  the tool Mist, the sound off and the speed 1×.
- Agreeing to Start over replaces the kept garden at once, and flipping the switch is kept at once.
- A garden from before there were days and nights opens with the switch off, at dawn of day 1.
- One tab plays at a time. A new tab takes the garden over, and any other stops and offers "Play
  here", which takes up the latest garden. A stopped tab never changes what's kept.
- If what was kept can't be read, or is no garden that the rules allow, the page opens as on a first
  visit and says so.
- If the browser won't save, play goes on, and the page says that the garden isn't being kept for as
  long as that's so. Meanwhile a reload or a new tab gets the last garden that was saved, or a first
  visit's if none was, so tips and the tally can go back.
- A browser writes to disk late. If it crashes or is killed, it can lose about the last minute of
  play, notches and Start over included. Clearing the site's data while the page is closed, or
  ending a private session, loses the whole garden.

## The rules, and what's proved

The meadow moves in ticks, 60 to each of its seconds. The rules about play hold under any sky, but
not across taking up a kept garden, which replaces the whole meadow. If saving failed or the browser
crashed, that garden can be an older one, with shallower tips.

Most of the proofs are about what one step does to the meadow, such as a tick or a move of the
fingers. That the page takes the step when it should, and draws the result, is only tested.

**Each section coils by its own moisture.** It's proved that in each tick of the meadow, every
section of every seed moves toward the humidity of the air at its own place, whatever the others do.
Nothing else changes its moisture. Its coil is none when it's soaked and full when it's dry, and a
drier section is never looser than a damper one.

It's also proved that the air at night is mist or dew, and that there's dew only then. Each air's
humidity and rate, where a section's middle is, and where the mist and the beam fall are only
tested. So is the shape that a coil gives the bristle.

**A buried tip advances in whole notches, and only while its tail is braced.** It's proved that:

- A tick moves a tip down one notch or not at all, and nothing else moves one down.
- A tail is braced just when it touches one of the meadow's pebbles, another of its seeds or the
  soil.
- The twist that a braced tail stores is the change in its corkscrew's coil. A free tail never
  stores more than it had.
- A tip gains a notch just when its braced tail has stored enough, unless the tail is springing
  loose or the seed is at full depth. A loose seed also has to be tip down on the soil, and not held
  by the player or an ant.
- A buried tip always lies straight below its hole, at a fixed depth for each notch.

What counts as "touches" and "tip down" is only tested. A tail feels only at its five joints, so a
neighbor that crosses it between two may not brace it.

**A tip never backs out unless the player pulls it.** It's proved that:

- Time, kicks, ants, pebbles, plants, new seeds and putting back leave every buried seed in its
  hole, with at least as many notches.
- A buried seed leaves the meadow only by becoming a plant on the same spot, at full depth.
- Moving the fingers changes no seed but the one that they hold. That keeps its hole and its
  bristle, and comes up only once they're more than 24 units above where they took hold.
- Whatever the fingers hold is still in the meadow.
- The page starts over only after the player has agreed to.
- Apart from starting over and taking up a kept garden, no change to the page's meadow lowers the
  counts of seeds scattered, sprouted or lost, brings back a seed that had gone, or lifts a tip that
  isn't in the fingers.

The compiler checks that only the meadow's picture, and no button or clock, can take hold or move
the fingers. It also checks that only garden.stet can change the page's meadow, and a script in
test/ fails if a function there lacks the last claim in that list. It's only tested that the fingers
move just while Fingers is pressed, that a scroll or a resize doesn't pass for a pull, how much rise
each further notch takes, and that no time passes in a hidden tab.

**A press takes the seed that it's on.** It's proved that a press within 12 units of a seed takes
hold of a seed, that none is taken while another is nearer, and that the lens's search finds the
same one. A tie goes to the lower number. How a seed's distance is measured is only tested, against
a separate measurement. So are the choice between a pebble, a seed that's farther off and nothing,
the lens's reach, and that the page turns the lens.

**No words move the picture.** This is only tested, by scripts in test/ that drive Chromium, since a
page test can't set the browser's font. One lifts a seed with a large font. The other tries the
page's scenes with their shortest, longest and absurd words, at 483 settings of font and window.

**Put back moves one seed or pebble, and turns back no time.** It's proved that:

- Taking hold notes where the thing lay. A press on nothing, a move of the fingers, a new seed and
  time all leave that note as it was.
- With empty fingers, it always works for a pebble, and for a seed that was loose and still is. It
  never works while they hold something, or twice for one step.
- At that instant the pebble, or both ends of the seed's head, are where they lay. It has no speed,
  and no ant has it.
- Every other seed and pebble, the plants, the tally and the sky are just as they were. So is every
  ant, except that one that was hauling the seed turns for home.
- The seed itself keeps each section's moisture, its watering and its depth. A buried one keeps its
  stored twist, and a loose one has none.

It's only tested that a seed on clear ground isn't thrown, whenever it was taken and whenever it's
put back. One that overlaps a pebble may hop, and changing air still works any seed.

It's only tested that the bristle arrives coiled as its moisture says, and clear of the soil. So are
the button and the key, the lens and the pan, that a buried seed that was only bent can be put back,
that the result is kept at once, and that Start over and a stopped tab forget the step.

**No ant leaves the nest or picks up a seed at night.** It's proved that:

- With the switch on, each 30 seconds of the sky's time is 18 of day and then 12 of night.
- Each tick of the page moves the sky on by one tick if the switch is on, and by none if it's off.
- In a tick at night, an ant that's indoors stays just as it was, none is left foraging, and none
  has a seed that it didn't have before.
- An ant starts to flee only if it's in the mist.

It's only tested that ants get home in the dark and come out again by day.

**Speed changes only how long you wait.** This is only tested, by playing one garden at each speed,
both untouched and with every tool, and comparing all that's kept. The compiler checks that only the
page's clock calls for a tick, and that a tick never reads the real time. A frame stops ticking
after 25 ms of work, so that a slow machine goes on answering, which has only been tried by hand.

**The garden comes back as it was kept.** It's proved that:

- If a garden that was written is read back at all, every seed, section, pebble, plant, ant and
  count is just as it was, the fingers are empty, and there's nothing to put back. Each seed's
  watering, the switch, the sky's time, the beam, the lens's seed and the welcome are as they were
  too.
- Whatever the text, a garden that's read has a tally that adds up, at most eight seeds and twelve
  plants, whole seeds, and each buried tip at its notches' depth.
- What's saved is the meadow and the sky as they stand, and only after the tab has checked that it's
  still its turn. A stopped tab fails that check until it takes over again.
- What's taken up is the meadow that's in storage at that moment, or a first visit's if that can't
  be read.

None of that proves that a garden does come back. It's only tested that:

- The page saves soon enough, and takes the garden up when it opens.
- A garden from real play, or from an older page, is never refused.
- The beam, the lens and the welcome are saved as they stand, and they and the sky are restored.
- Other tabs stop, a tab never goes back to its own last save, and the notices show.
- A garden with any other count or number out of range is refused. An edit that stays in range isn't
  noticed.

**The tally adds up.** It's proved that its four figures add up to the seeds that have been
scattered, and that there are never more than eight seeds or twelve plants. In play, a loose seed
goes only if an ant was hauling it, and a plant only as the oldest of twelve, to make way for
another.

**The lens's reading is right.** It's proved to be "Sown" at eight notches. Otherwise it's "Wound
up" if the corkscrew's average moisture is 5% or less, and "Unwound" at 95% or more. In between,
"Winding", "Unwinding" and "Resting" say just what the next tick will do to that average, if the air
stays as it is. The advice that follows, such as "wait for dawn", is only tested, and so are the
words for the tail.

These proofs are about steps that finish. Moving the fingers in the meadow is proved not to panic,
but elsewhere indexes and sums are checked at run time, and that none fails is only tested. What's
said of the whole page rests on Stet's experimental model of one.

Everything else is only tested: how seeds fall, lever and kick, the rest of what ants do, watering,
the plants, the hints, what the lens and the sky show, and the pointer, touch and keys. Whole games
are played in the opening meadow and in four others, and twenty are left alone for ten days and
nights. No test listens to the sound, or judges the colors.

## Choices that the brief left open

- A seed is sown at eight notches. Twist in either direction drills, and the first notch is hardest.
- So that no words can move the picture, the tally, the hour and the lens always take up the room
  that their longest words need. Where the tally is short of room, each figure is above its label.
- A pebble holds a tail best, then a neighbor, then bare soil. A pebble that's held in the air
  counts too. A seed may stall at any depth, until it's given something to push on, so a garden
  that's only watched may never sprout.
- Pulling a sown seed up a notch loses its watering. A plant can't be pulled up.
- A seed that's put back with the moisture that it had lies just as it did, unless it was caught
  with its bristle flexed. Then it arrives relaxed. If its bristle would be in the soil, it's rolled
  over or bent at the neck until that's clear. One that overlaps a pebble is pushed out of it, and
  may hop.
- A buried seed that Fingers only bent is in its place already, so Put back just stills it.
- A thing that was caught in the air goes back to the air, and falls from there. A seed that was
  caught on end topples.
- For half a second after it's put back, a loose seed gathers no upward speed unless it's kicked. So
  a bent neck eases straight, and doesn't throw it.
- A garden that an older page kept with the switch on and the welcome showing still shows it, until
  a press, a change of tool or a flip of the switch.
- The mist hangs for 0.4 of the meadow's seconds after it's let go, so a tap wets as much at any
  speed.
- At night the Sunlight tool says "Back at dawn".
- An ant that turned for home at dusk goes all the way, even if dawn comes or the switch goes off.
- The hour shows only while the switch is on. The picture fades for two seconds on each side of dawn
  and dusk, but the air changes at once.
- So that nothing flashes at 4×, springs and notches then have no flourish, apart from "Sown!", and
  the twist's bar and glow are smoothed.
- There's room for eight seeds at a time, and twelve plants. A thirteenth plant replaces the oldest,
  even one that hasn't flung its seeds. A plant with one place left flings one seed and is spent.
- The ants needn't get every loose seed, since pebbles are fair shelter. They give up on one that
  snags on a pebble or lies on top of it, and don't search the far edges.
- A garden that can't be restored is overwritten by the new one. The notice stays until it's
  dismissed.
- "Play here" keeps the tab's own tool, sound and speed. If no other tab has saved since this one
  stopped, it goes on with its own garden.
- The motion is a flat model of a bristle that really turns in three dimensions, and it's far faster
  than life. Seeds pass through each other in mid-air, and two that lean together on the ground can
  rear up for a few seconds.
- Seeds can go on twitching in steady air, with no end to it. Two may lean together, ants may tug
  again and again at one that's snagged, and one at the beam's edge may sway in and out of it.

## The code

It's all in site/src, apart from the scripts in test/.

- **The rules** have no vars or views. bristle.stet and drill.stet have the brief's rules, in whole
  numbers. shape.stet, body.stet and terrain.stet have the physics. seed.stet joins the two, and
  meadow.stet adds the ants, the plants and the fingers. grasp.stet says what a press takes,
  origin.stet notes where a thing lay, and pose.stet works out how a seed lies when it's put back.
  sky.stet counts the days and nights, weather.stet says what air is where, and rhythm.stet what the
  lens advises. kept.stet writes a garden as text, and checks one that's read.
- **The state** is in garden.stet, play.stet, hands.stet, camera.stet and effects.stet. keeping.stet
  saves and restores it, and turn.stet decides which tab plays. saved/ records the layout of a kept
  garden, so run `stet accept` after changing that.
- **The views** start at app.stet, and the drawings are in picture/.

The page uses Stet's look, icons, dialogs, toasts, tooltips and shortcuts. It leaves out
extra/zoomable, which pans by dragging, because here a drag works the tool. A phone pans by a
slider. It also leaves out `storage.slot`, which gives every tab each new value, where only one may
play.
