# Setting Down the Salt

This page is a newspaper picture of a salt caravan that you can play as a step sequencer. Eight camels are eight beats, and a band of evening light rings their slabs as it crosses them. When you like your tune, you let the caravan arrive, and the tune sinks into a slow, low ghost of itself.

The page draws its own picture and synthesizes its own sound. Its scales and timbres were chosen for it, and aren't traditional music.

## Run it, and play a tune

It's written in Stet, whose pages are experimental, and it needs Node 22.15 or later. Start it from this folder:

    stet run

1. Open <http://127.0.0.1:8080/#24-dusk-120-1-0-0-0-0-0-0-0>. The first camel has one slab.
2. Press **Play**. The slab rings every four seconds, as the light crosses it.
3. Click another camel's side to hang a second slab. Touch its head, and it kneels and lowers that note.
4. Press **Let the caravan arrive**. On each pass one more camel is unloaded and walks away, and the ink leaves the page.
5. Wait for a little over a minute. The caption then says "Set down. The camels have gone in, and left 2 slabs humming on the sand."
6. Press **Call the caravan back**, and it returns as you loaded it.

The keyboard's shortcuts are listed at the foot of the page.

## What's proved, and what's only tested

The page's rules follow, by subject. Those under **Proved** hold for every input. **All the others are only tested, or are known limits.**

The proofs are about the page's logic, which counts time in small steps and names notes by their place in the scale. So even for a proved rule, these things are only tested:

- The page calls that logic as it should, when you press something and as time passes.
- The drawing is right, and so are all times in seconds.
- A note becomes the right pitch in hertz, and then the right sound or file.
- The browser's storage is read and written correctly.

It isn't proved that the page never stops on an internal error. It has only been tried in Chromium, with imitated devices and themes. Nobody has yet judged its sound by ear, or opened a saved file in a music program.

## Slabs and the light

- A click on a camel's side hangs a slab, or takes one off. If the light is still, a slab is knocked once as it's hung, and glows, so that you can hear it.
- A slab's glow fades with its sound.
- The light waits for your first touch, since a browser would keep it silent until then. It also waits while the tab is hidden, though a note that has begun rings out.

**Proved**

- Each slab that the light reaches gives one note, and no other slab does.
- That note is the nearest to the slab's height, even in mid-air, so a higher slab never gives a lower note.
- Striking a note starts one sound and its slab's glow, or neither if the browser's sound is off.
- The beats are evenly spaced. A slab behind the hump sounds on its camel's beat, and one in front a third of a beat later, whatever that camel is doing.
- The light skips no place, and no edit moves it.
- A camel kneels front first, so its front slabs lead for the first half of the way. No slab rises as it goes down, and each ends four notes lower in the scale.
- Changing a slab, a camel's kneeling or a setting changes nothing else in the tune.

## The arrival

- The light slows to half the tune's tempo, and the page empties. Pause holds the arrival too.
- You can still load the camels that are waiting. That counts as how you loaded them, so it's kept, and can be undone. Slabs on the sand can't be touched.
- The slabs of a camel that you left kneeling lie lower on the sand, so the ghost keeps the melody's shape.
- New load, Clear, Undo and Redo wait for the call back, and then work at once. They can make slabs jump if those are still off their camel.

**Proved**

- The leader, on the right, sets off at once, and one more camel follows on each pass, so the first beat is the last to sink. Each is unloaded in less than a pass, and its slabs only sink.
- A slab hums just when it lies on the sand, exactly two octaves below the note that it was loaded to play.
- Changing a slab, a camel's kneeling, the scale, the key or the tempo never ends the arrival, or changes how many passes it takes.
- Arriving, calling back and playing never change the tune.
- From anywhere, a camel that's called back is as you loaded it in less than a pass, even while the light is paused. Going or coming, neither it nor its slabs jump.

## Scale and key

**Scale** offers three scales. **Key**, beside it, offers A, B♭, B, C, C♯, D, E♭, E, F, F♯, G and A♭, which run from five semitones below D to six above. The opening tune is in D.

- The key is part of the tune, so it's kept, and each change of it is one step of Undo.
- You can change it at any time. It applies from the next ring, hum or knock, and it doesn't start or stop the light.
- While Key or Scale has the focus, a letter picks one of its choices, so A and P aren't shortcuts there. Undo's keys still work.
- Notes of two scales or keys can clash, so the old ones are damped, echo and all. That takes a fiftieth of a second, and the two can overlap for that long.
- The browser stops working on damped notes, so the sound stays unbroken however fast or long you change scales and keys.
- Staying in tune comes before the beat. A change needs a new echo, so one beat may be about 50 ms late. Hunting through the keys over a ghost of all eighty slabs can put a few beats out by up to a tenth of a second.
- Hunting fast through the keys can take about a gigabyte of memory for a while.

**Proved**

- Every ring and hum is in the chosen scale and key. No two notes of a scale are a semitone or a tritone apart, in any octave.
- The first note of a new scale or key asks for the earlier notes to be damped, and no other note does.
- A new key moves every slab's note by the same number of semitones, even in mid-air or on the sand. It moves no slab, turns no ring into a hum or back, and leaves the pace of the light and the camels alone.
- New load and Clear keep the key.

## Sound on your device

- If the browser takes the sound away, as for a phone call, the page pauses. The notes that were sounding end, with their echo and their glow, and Play asks for the sound back.
- If the sound hasn't come in two seconds, the page says so, and the light goes on without striking anything.
- On a slow machine the sound falls about one frame behind the light, to keep its beats even. Below four frames a second, the tune itself slows down.
- The beat is even with a sound buffer of up to 0.2 s, if the browser reports its size, as Chromium does.
- With a buffer of more than 23 ms, the sound comes later by a steady amount. That's one buffer, and up to a quarter of a second more if the page has stalled, as it may at the first Play. That lag may stay.

**Proved**

- The page silences its notes only when the browser has taken the sound away, so Pause lets them ring out.

## Your kept tunes

A tune that you made is lost only if you change that very tune, undo your making of it, or remove it.

- The page opens on the tune that was last changed, in any tab. The rest are listed under the controls as your other tunes, apart from empty camels.
- Each has a small picture of its slabs. One that isn't in D names its key, as in "14 slabs in E♭ Dusk at 100".
- A change replaces the tune that it was made to. New load and Clear begin a new tune instead, with a random load or with none, and leave the old one among your others.
- Remove's offer to put a tune back lasts until you dismiss it, or close or reload the page.
- If your change makes the same notes as a tune that another tab or "Put it back" has kept, that tune is *kept elsewhere*, whichever came first. To go, it has to be removed, or opened and changed. So a tune that two tabs both made may stay listed, though both undo it.
- Once another tab has changed a tune, its earlier form isn't kept, even if it's still on show here when you press New load or Clear.
- Two tabs that save within a few milliseconds can lose one of the saves.

**Proved**

- A change, Undo or Redo can drop only the tune on show, and never one of your others.
- New load and Clear drop it only if it's a random load from this visit that you haven't edited.
- No change, Undo or Redo drops a tune that the page has noted as kept elsewhere. It notes that when a change makes a tune that's already kept, when Undo takes back an edit and finds the earlier tune kept, and when storage shows that something else has kept the tune that you're changing, unless you opened that very tune. That this finds every such tune is only tested.
- Removing a tune, or putting it back, leaves every other.

## Undo and Redo

- Undo goes back one change at a time, and a slide of the tempo is one change. It drops a tune that only the undone change made.
- Redo brings back what Undo took, until you make another change or open another tune.
- Neither outlasts a reload.
- Remove isn't one of their steps. If either brings back a tune of yours that you've removed, it's kept again.

## Links

**Copy link** gives an address such as `#34-dusk-eb-100-9-104-10-88-a-504-1-44`. That has the length of the rest, the scale, the key, the tempo, and a number for each camel. If the browser refuses the clipboard, the link is left in the address bar.

- The key is one of `a bb b c cs eb e f fs g ab`, and D is left out. Any other word there, even `d`, gets a warning.
- A link gets that warning wherever it's cut after the `#`. With nothing left after the `#`, it's just the page's address.
- Older links, which begin with the scale, still open. One that's cut within its last number opens a slightly different tune, with no warning.
- A link or a kept tune from before there were keys opens as the same tune, with the same frequencies.
- Opening a link starts a new caravan, so it moves the light and the camels, and ends an arrival.
- A linked tune isn't kept until you change it, and then stays kept even if you undo the change.
- Back returns to your own tune, and so does one Undo, even after several links.

**Proved**

- A newly copied link that's cut anywhere opens no tune. Whole, it opens just what a kept copy of that tune would. That either opens the tune that you had is only tested.
- A link or a kept tune from before there were keys never opens in any key but D.

## Saving music

**Save music**, beside Copy link, offers three things, each as WAV or MIDI, and says how long each lasts. With no slabs, it's disabled.

- **The piece** is thirteen passes. Two are the tune as loaded, and the rest are the page's arrival, as if you'd asked for it just as the third began. It ends 8 s after its last note starts, by when that note and its echo have died.
- **The tune** is one pass as loaded, as a loop.
- **The ghost** is one pass of hums at half the tempo, as a loop.

Each begins on camel 1's beat, and is named for its link, as in `salt-piece-24-dusk-120-1-0-0-0-0-0-0-0.wav`. A file in another key is the one in D, with every note moved.

- A WAV is 16-bit stereo at 44,100 Hz, and never clips. It has the page's timbres, panning, echo and loudness, whatever rate the device plays at. A loop's length is right to the nearest sample, and whatever rings past its end is heard at its start, with no click.
- In MIDI a beat is a quarter note, and the slowing is written as changes of tempo. The tracks "Rings" and "Hums" are on channels 1 and 2, and name no instrument. A ring lasts one beat and a hum four, unless its track strikes that pitch again first, or its loop ends. MIDI needs no sound from the browser.
- What's saved is the tune as it was loaded when you chose, whatever the page was doing, and whatever you change meanwhile.
- Saving leaves the beat even, and leaves the light, the arrival, Undo and Redo alone. It goes on in a hidden tab.
- One file is made at a time. A line under the controls says which, and offers Cancel. After Cancel, or if the browser can't make it, nothing is downloaded.
- Workers make the files, and their script is fetched when Save music is first opened. If it can't be, as when you've since gone offline, the lengths are left out, and a save says that it couldn't be made.

**Proved**

- The notes that a file is made from depend on the tune alone. They have every slab once in each pass, on its own beat and in the tune's scale and key, and nothing else.
- In the tune, and the piece's first two passes, each slab rings as loaded. In the ghost, each hums two octaves lower. A loop is eight beats long.
- Making a file never uses the page's speaker, the browser's storage or the address.

## Phones and themes

- On a phone, either way up, Play and the arrival button are above the picture, and the lines around the headline move down to the story.
- On an upright phone the picture is large enough for each peg to be 24 px high. It slides sideways, and a strip under it shows every slab.
- The photograph, that strip and the pictures of your other tunes are printed on newsprint in every theme.
- In high contrast, the words and controls take the theme's colors, and the settings don't fade during the arrival. A browser's automatic dark mode changes nothing on the page.

## Working on the code

    stet run --watch      # serves the page, and rebuilds it as you edit
    stet prove            # proves the claims
    stet test             # needs Chromium
    stet test --scripts   # also runs the scripts in test/
    stet build && SITE=site/tmp/site slow/live.mjs   # needs an idle machine, for two minutes
    stet release          # writes the site to site/dist

The page is in site/src. Start with caravan.stet, and read the top of visit.stet for when a kept tune is dropped.

| For | Files |
|-|-|
| The rules | caravan, air, motion, layout, tune, scale, shelf, visit, score |
| Other plain functions | anatomy, timbre, timing, waybill, loads, caption, cursor, midi, wav, mixer, fourier |
| State and the browser | session, clock, audio, speaker, editing, undoing, links, keeping, saving |
| Views | app, photograph, landscape, camels, salt, handles, overview, controls, save_music, others, story, shortcuts |

The claims are in the rules' files, and in waybill, loads, saving and audio. Those in app.stet say which functions may play or silence a sound, start a glow, change the tune on show or write to storage. package.stet lets only speaker.stet use the browser's audio.

The picture is SVG in plain grays, which photograph.css prints as halftone dots.

The browser's storage has the kept tunes under `tunes`, and the latest under `tune`. `makers` says which tab alone has kept a tune, and `tabs` counts out their numbers.

A WAV is panned and given its echo by mixer.stet, in a worker, since building the browser's own echo could make a beat late. It then goes through the same limiter as the page's sound. So a change to the speaker's mix has to be made in mixer.stet too. Both use one echo, which timbre.stet draws at 44,100 Hz and resamples for the device.

### Where the tests are

A file's tests are beside it, so Undo's are in undoing.tests. Two subjects cross many files, and have their own: arrival.tests and scale_and_key.tests. The phone's layout is tested in photograph.tests. session.tests is a plain model of edits, links, kept tunes, Undo and Redo, which the page is compared with on random steps.

The scripts drive the built page in Chromium. Each opens its tab with `openTab` in test/support/chromium.mjs. In the tab, `person` works the controls, and `studio` stands in for time, the sound device and a phone call.

| Script | What it checks |
|-|-|
| test/listen.mjs | Pitch, timing, panning, echo, damping, loudness and phone calls |
| test/hunting.mjs | Fast changes of key, and the work that they leave |
| test/devices.mjs | Large buffers, and a rate of 48,000 Hz |
| test/save.mjs | WAV files, and that they match the page's mix |
| test/longest.mjs | The longest and the loudest files |
| test/meanwhile.mjs | Playing, Clear and Cancel during a save |
| test/refusals.mjs | Browsers that refuse sound, workers or the clipboard |
| test/themes.mjs | Screenshots in imitated themes |
| slow/live.mjs | Buffers and hunting, in real time |
