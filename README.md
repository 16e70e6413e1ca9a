# Seeds That Wind Themselves

Stork's-bill seeds lie outside an ants' nest. Each has a bristle that winds into a corkscrew as it
dries and straightens when it's wet. Work them with mist and sunlight, and they hop, kick each other
and screw themselves into the soil. A sown seed sprouts, flowers and flings seeds of its own. The
ants carry off any that stay loose.

| Tool | Key | What it does |
|-|-|-|
| Mist | 1 | Hold it to wet what's under the cloud. It also sends ants home. |
| Sunlight | 2 | Drag the beam to dry what's in it. It stays where you leave it. |
| Seeds | 3 | Tap to scatter a seed. |
| Fingers | 4 | Carry a seed or a pebble, or drag upward to pull a buried seed out. |

The hand lens shows one seed's moisture, stored twist and depth. Press near a seed, or press N, to
look at another. Without a pointer, Tab to the meadow, aim with the arrow keys and hold Space.

The page is HTML and SVG, written in Stet. Stet's pages are experimental, and this one has been
tried only in Chromium.

    stet run --watch    # serves it at http://127.0.0.1:8080
    stet test           # needs Node 22.15 or later, and Chromium
    stet prove
    stet release        # writes the site to site/dist

## The rules, and what's proved

**Each section coils by its own moisture.** It's proved that in each tick a section's moisture moves
toward that of the air at its own place, whatever the other sections do. Its coil is none when it's
soaked and full when it's dry, and a drier section is never looser than a damper one. Where the mist
and the beam fall, and that the drawing shows that coil, are only tested.

**A buried tip advances in whole notches, and only while its tail is braced.** It's proved that a
tick moves a tip down one notch or not at all, and only if a brace was found for its tail. Given a
brace and soil to go into, enough stored twist does give a notch, unless the tail is already
springing loose or the seed is at full depth. Finding the brace is only tested, against a separate
measurement of the tail's distance from the soil, the pebbles and the other seeds.

**A tip never backs out unless the player pulls it.** It's proved that time, kicks, ants, pebbles
and new seeds leave every buried seed in its hole with at least as many notches, and that the
fingers can take notches only from the seed that they hold. A buried seed leaves the meadow only by
becoming a plant on the same spot, at full depth, or when the player starts over. The compiler
checks that nothing else on the page winds or pulls a tip. That the tip is drawn at its notches'
depth is only tested.

It's also proved that the tally's four figures add up to the seeds that have been scattered.
These proofs are about steps that finish. That none of them panics is only tested.

Everything else is only tested: how seeds fall, lever and kick, the ants, the plants, the hints, the
lens's readings, and the pointer, touch and keys. No test listens to the sound.

## Choices that the brief left open

- A seed is sown at eight notches. Twist in either direction drills, and the first notch is hardest.
- A pebble holds a tail best, then a neighbor, then bare soil. A seed on bare soil may stall a few
  notches short, until it's given something to push on.
- Mist wins where it overlaps the sunlight. In the shade, a bristle slowly settles at 60% moisture.
- A sown seed sprouts after two seconds of mist. A plant can't be pulled up.
- There's room for eight seeds at a time. Beyond twelve plants, the oldest makes way.
- The motion is a flat model of a bristle that really turns in three dimensions, and it's far faster
  than life. Nothing is saved between visits.

## The code

It's all in site/src.

- **The rules** have no vars or views. bristle.stet and drill.stet have the brief's rules, in whole
  numbers. shape.stet, body.stet and terrain.stet have the physics. seed.stet joins the two, and
  meadow.stet adds the ants, the plants and the fingers.
- **The state** is in play.stet, hands.stet, camera.stet and effects.stet.
- **The views** start at app.stet, and the drawings are in picture/.

The page uses Stet's look, icons, dialogs, toasts, tooltips and shortcuts. It leaves out
extra/zoomable, which pans by dragging, because here a drag works the tool. A phone pans by a slider.
