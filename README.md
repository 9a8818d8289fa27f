# Setting Down the Salt

A newspaper picture of a salt caravan that is also a step sequencer. Eight camels are eight beats, and a band of evening light rings their slabs as it crosses them. The page draws its own picture and synthesizes its own sound. Its scales and timbres were chosen for it, and aren't traditional music.

- **Click a camel's side** to hang a slab or take one off. A higher slab is a higher note. One behind the hump rings on the beat, and one in front rings a third of a beat later.
- **Touch its head** and it kneels, carrying its notes four steps down the scale.
- **Let the caravan arrive.** On each pass one more camel is unloaded and walks away, and the ink leaves the page. The slabs are left humming your tune, two octaves down and at half its tempo.
- **Call the caravan back** whenever you like.

There are also three scales, a tempo, random loads, Undo, and a link to share. The keys are listed at the foot of the page.

    stet run --watch    # serves it at http://127.0.0.1:8080
    stet test           # needs Node 22.15 or later, and Chromium
    stet prove
    stet release        # writes the site to site/dist

It's written in Stet, whose pages are experimental. This one has only been tried in Chromium.

## The rules that it keeps

| Rule | Proved | Only tested |
|-|-|-|
| What you see is what sounds. | At each step, every slab under the light gives a note, and no other does. That note is the nearest to the slab's height, even in mid-air, so a higher slab never gives a lower note. | That each sounds just once a pass, and that the page draws the slab and the light in those places, makes the slab glow, and sends that pitch to the speaker. |
| Every slab keeps its beat. | A slab sounds at one place, within its own camel's beat, whatever that camel is doing. The light skips no place. | The timing in seconds, and the slowing to half the tempo. |
| Any arrangement is in tune. | No two notes of a scale are a semitone or a tritone apart, in any octave. | Turning a note into hertz, and into samples. |
| A camel kneels front first. | Its front slabs lead for the first half of the way. No slab rises as it goes down, and each ends four notes lower. | The drawing of its body and legs. |
| The ghost is your melody. | Once its camel is unloaded, a slab hums exactly two octaves below the note that it was loaded to play. | That one more camel is unloaded on each pass, and that the page empties. |
| You can always call it back as you loaded it. | Arriving, calling back and the passing of time never change the tune. From anywhere, each step of the light after a call back brings a camel nearer to its place and posture, until it's there. | That it takes at most one pass, that it works while paused too, and that the buttons do this. |

The compiler checks that only one function, which also lights the slab, can play a sound. Links, the kept tune, Undo, the keyboard and the phone's layout are only tested. Tests run the Web Audio code in speaker.stet but can't hear it. Its timing and loudness were measured once in Chromium, and nobody has yet judged it by ear.

## What the brief left open

- The light waits for a first touch, since a browser would keep it silent until then. It also waits while the tab is hidden. A note that has begun still rings out.
- Notes of two scales can clash, so the first note of a new scale damps whatever is still sounding, echo and all. Nothing else cuts a note short.
- A slab that's hung while the light is still is knocked once, and glows, so that you can hear it.
- The leader, on the right, leaves first, so the first beat is the last to sink. Pause holds the arrival too.
- During the arrival you can still load the camels that are waiting, and that counts as how you loaded them. Slabs on the sand can't be touched, and New load, Clear and Undo wait for the call back.
- The slabs of a camel that you left kneeling lie lower on the sand, so the ghost keeps the melody's shape.
- The browser keeps one tune, the last that was changed in any tab. Opening a link doesn't replace it until you change something, and Undo goes back to it.
- On a phone the picture slides sideways, and a strip under it shows every slab.

## The code

It's all in site/src.

| For | Files |
|-|-|
| The rules | caravan (start here), motion, layout, tune, scale |
| Other plain functions | anatomy, timbre, timing, waybill, loads, caption, cursor |
| State and the browser | session, speaker, keeping |
| Views | app, photograph, landscape, camels, salt, handles, overview, controls, story, keys |

The picture is SVG in plain grays, which photograph.css prints as halftone dots.

The page uses Stet's look, icons, toasts, shortcuts and undo. It leaves out extra/zoomable, whose double click and arrow keys would fight with the pegs', and tooltips, since every visible button has its name on it.
