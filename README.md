# Setting Down the Salt

A newspaper picture of a salt caravan that is also a step sequencer. Eight camels are eight beats, and a band of evening light rings their slabs as it crosses them. The page draws its own picture and synthesizes its own sound. Its scales and timbres were chosen for it, and aren't traditional music.

- **Click a camel's side** to hang a slab or take one off. A higher slab is a higher note. One behind the hump rings on the beat, and one in front rings a third of a beat later.
- **Touch its head** and it kneels, carrying its notes four steps down the scale.
- **Let the caravan arrive.** On each pass one more camel is unloaded and walks away, and the ink leaves the page. The slabs are left humming your tune, two octaves down and at half its tempo.
- **Call the caravan back** whenever you like.

There are also three scales, twelve keys, a tempo, random loads, Undo and Redo, a link to share, and music to save. The keyboard's shortcuts are listed at the foot of the page.

    stet run --watch    # serves it at http://127.0.0.1:8080
    stet test           # needs Node 22.15 or later, and Chromium
    stet test --scripts # also looks at the built page, and listens to it and to what it saves
    stet build && SITE=site/tmp/site slow/live.mjs   # plays it for two minutes
    stet prove
    stet release        # writes the site to site/dist

It's written in Stet, whose pages are experimental. This one has only been tried in Chromium.

## Choosing the key

**Key**, beside Scale, offers A, B♭, B, C, C♯, D, E♭, E, F, F♯, G and A♭. The opening tune is in D. The others move every note by semitones, from five down for A to six up for A♭: rings, hums, the knock of a slab being hung, and saved music. No slab moves in the picture.

It can be changed at any time, and applies from the next note struck. It doesn't start, stop or move the light or the arrival.

The key is part of the tune. It's kept, each change is one step of Undo, and New load and Clear leave it as it is. Among your other tunes, one that isn't in D names its key, as in "14 slabs in E♭ Dusk at 100".

A link has the key after the scale, as one of `a bb b c cs eb e f fs g ab`, as in `#34-dusk-eb-100-9-104-10-88-a-504-1-44`. D is left out, so every link and kept tune from before there were keys opens in D, and sounds as it did. Any other word there, even `d`, gets the warning.

## Saving music

**Save music**, beside Copy link, offers three things, each as WAV or MIDI, and says how long each lasts.

- **The piece** is thirteen passes: two of the tune as loaded, and then the arrival, as if you'd asked for it just as the third began. It ends 8 s after its last note starts, by when that note and its echo have died.
- **The tune** is one pass as loaded, as a loop.
- **The ghost** is one pass of hums at half the tempo, as a loop.

Each begins on camel 1's beat, and is named for its link, as in `salt-piece-24-dusk-120-1-0-0-0-0-0-0-0.wav`.

A WAV is 16-bit stereo at 44,100 Hz, with the page's timbres, panning, echo and loudness, whatever rate the device plays at, and never clips. A loop is eight beats long to the nearest sample, and whatever rings past its end is heard at its start.

In MIDI a beat is a quarter note, every note is on its slab's beat, and the slowing is written as changes of tempo. The tracks "Rings" and "Hums" are on channels 1 and 2, and name no instrument. A ring lasts one beat and a hum four, unless its track strikes that pitch again first, or its loop ends. MIDI needs no sound from the browser.

What's saved is the tune as it was loaded when you chose, whatever the page was doing, and whatever you change meanwhile. Saving isn't a change, makes no sound, and goes on in a hidden tab. One is made at a time, and a line under the controls says which, and offers Cancel. After Cancel, or if the browser can't make it, nothing is downloaded. With no slabs, Save music is disabled.

The work is done by workers, whose script is fetched when Save music is first opened. If it can't be, as on a page that has since gone offline, the lengths are left out, and a save says that it couldn't be made.

## The rules that it keeps

Each rule is partly proved and partly tested. The proofs are about the page's logic, which counts time in small steps and names notes by their place in the scale. So for every rule, these are **only tested**:

- That the page calls that logic as it should, when you press something and as time passes.
- The drawing, and all times in seconds.
- Turning a note into a pitch in hertz, and then into sound or a file.
- Reading and writing the browser's storage.

| Rule | Proved | Also only tested |
|-|-|-|
| What you see is what sounds. | Each slab that the light reaches gives one note, and no other slab does. It's the note nearest to the slab's height, even in mid-air, so a higher slab never gives a lower note. Striking a note starts one sound and its slab's glow, or neither if the browser's sound is off. The page silences its notes only when the browser has taken the sound away, so Pause lets them ring out. | That the glow fades with the sound. That notes, echo and glow all end when the browser takes the sound away. That the pictures are the same in every theme. |
| Every slab keeps its beat. | A slab sounds at one place in its own camel's beat, whatever that camel is doing. The beats are evenly spaced, and a front slab is a third of a beat late. The light skips no place, and no edit moves it. | The slowing to half the tempo. That the beat is even with a sound buffer of up to 0.2 s. |
| Any arrangement is in tune. | Every ring and hum is in the chosen scale and key. No two notes of a scale are a semitone or a tritone apart, in any octave. The first note of a new scale or key asks for the earlier notes to be damped, and no other note does. | The damping itself. It takes a fiftieth of a second, so two scales or keys can overlap for that long. That damped notes leave the browser no work. |
| A tune in another key is the same tune. | A new key moves every slab's note by the same number of semitones, even in mid-air or on the sand. It moves no slab, turns no ring into a hum or back, and leaves the pace of the light and the camels alone. New load and Clear keep the key. | That a change of key is kept, and is one step of Undo. That a saved file is the one in D, moved. |
| Every link and kept tune from before there were keys opens in D, and sounds as it did. | It never opens in another key. | That it opens at all, as the same tune, and that each note has the frequency that it had. |
| A camel kneels front first. | Its front slabs lead for the first half of the way. No slab rises as it goes down, and each ends four notes lower. | |
| The ghost is your melody. | The leader sets off at once, and one more camel on each pass. Each is unloaded in less than a pass, and its slabs only sink. A slab hums just when it lies on the sand, exactly two octaves below the note that it was loaded to play. Changing a slab, a camel's kneeling, the scale, the key or the tempo never ends the arrival, or changes how many passes it takes. | That the page empties. |
| You can always call it back as you loaded it. | Arriving, calling back and playing never change the tune. Changing a slab, a camel's kneeling or a setting changes nothing else in it. From anywhere, a camel that's called back is as you loaded it in less than a pass, even while the light is paused. Going or coming, neither it nor its slabs jump. | That a change during the arrival is kept, and can be undone. |
| A tune that you made is lost only if you change that very tune, undo your making of it, or remove it. | A change, Undo or Redo can drop only the tune on show, and never one of your others. New load and Clear drop it only if it's a random load from this visit that you haven't edited. No step drops a tune once the page has noted that something else kept it too. Undo notes that whenever it takes back an edit, and finds the earlier tune already kept. Removing a tune, or putting it back, leaves every other. | That Undo and Redo go to the right tune, and that a tune that's only listened to isn't kept. That the page notes every other way in which a tune is kept twice, and that Undo drops one that only the undone step made. Once another tab has changed a tune, its earlier form isn't kept, even if it's still on show here. Two tabs that save within a few milliseconds can also lose one of the saves. |
| A newly copied link opens exactly its tune, and never another if it's cut short. | Cut anywhere, it opens no tune. Whole, it opens just what a kept copy of that tune would. | That either opens the tune that you had. That a cut link gets the warning, and that older links open. |
| Saved music has the page's notes, and they depend only on the tune. | The notes that a file is made from depend on the tune alone. They have every slab once in each pass, on its own beat and in the tune's scale and key, and nothing else. In the tune, and the piece's first two passes, each rings as loaded. In the ghost, each hums two octaves lower. A loop is eight beats long. | That the piece has thirteen passes, and that its arrival has the page's pitches, rings and hums. The notes' lengths, the loudness and panning at any rate of the device's, the loop's seam, and that nothing clips. That the tune is saved as it was when you chose. |
| Saving changes nothing that you hear, or that you've loaded or kept. | Making a file never uses the page's speaker, the browser's storage or the address. | That the beat stays even, that the light, the arrival, Undo and Redo are left alone, and that nothing is downloaded after Cancel or a failure. |

**What the proofs leave out.** Opening a link starts a new caravan, so it does move the light and the camels, and ends an arrival. New load, Clear, Undo or Redo during a call back can make slabs jump if they're still off their camel. It isn't proved that the page never stops on an internal error.

**Where they are.** The claims are in the rules' files (see "The code"), waybill.stet, loads.stet, saving.stet, and `strike` and `check_audio` in session.stet. The compiler also checks that only `strike` can play a sound or start a glow, that only `check_audio` can silence the speaker, that only `keep` can save a tune, that only a step or Remove calls it, and that only speaker.stet can use the browser's audio.

The keyboard and the phone's layout are only tested. session.tests compares links, saving, Remove, Undo and Redo with a plain model, on random steps.

test/listen.mjs records the built page through Chromium's Web Audio, and measures its pitch, timing, panning, echo, damping and loudness. It supplies the clock and the frames itself, and only pretends to take a phone call, so it doesn't try a real device. test/save.mjs measures the WAV files that the page saves, and compares two loops with such a recording. test/meanwhile.mjs times the longest piece, and tries Cancel, Clear and browsers that fail. test/devices.mjs imitates large buffers and a rate of 48,000 Hz, and counts the work that hunting through the keys leaves. test/themes.mjs compares screenshots in imitated themes. slow/live.mjs tries the buffers and the hunting in real time, so it needs an idle machine. Nobody has yet tried a real high-contrast theme, judged the sound by ear, or opened a saved file in a music program.

## What the brief left open

- The light waits for a first touch, since a browser would keep it silent until then. It also waits while the tab is hidden. A note that has begun still rings out.
- Notes of two scales, or of two keys, can clash, so the first note of a new scale or key damps whatever is still sounding, echo and all. The browser then stops working on it, so the sound stays unbroken however fast or long you change them. Staying in tune comes first: a new echo has to be built, so one beat may then be about 50 ms late. A new key's notes have to be made too, so hunting through the keys over a ghost of all eighty slabs can put a few beats out by up to a tenth of a second.
- Hunting fast through the keys can take about a gigabyte of memory for a while.
- While Key or Scale has the focus, a letter picks one of its choices, so A there isn't the arrival's shortcut, nor P that of Play. Undo's keys still work.
- If the browser suspends the sound, as for a phone call, the page pauses, and Play asks for the sound back. The notes that were sounding end, with their echo and their glow, though an ordinary Pause lets them ring out. If the sound hasn't come in two seconds, the page says so, and the light goes on without striking anything.
- A browser with no sound shows no glows.
- On a slow machine the sound falls about one frame behind the light, to keep its beats even. Below four frames a second, the tune itself slows down.
- The beat is even with a sound buffer of up to 0.2 s, if the browser reports its size, as Chromium does. With one of more than 23 ms, the sound comes later, by a steady amount: one buffer, and up to a quarter of a second more if the page has stalled, as it may at the first Play. That lag may stay.
- A slab that's hung while the light is still is knocked once, and glows, so that you can hear it.
- The leader, on the right, leaves first, so the first beat is the last to sink. Pause holds the arrival too.
- During the arrival you can still load the camels that are waiting, and that counts as how you loaded them. Slabs on the sand can't be touched, and New load, Clear, Undo and Redo wait for the call back, and then work at once.
- The slabs of a camel that you left kneeling lie lower on the sand, so the ghost keeps the melody's shape.
- The page opens on the tune that was last changed, in any tab. A change replaces only the tune that it was made to. So if you change a friend's tune, or work in two tabs, the rest are listed under the controls as your other tunes. If a change makes the same notes as a tune that's kept some other way, by another tab or by "Put it back", that tune stays when you go on, undo or redo, whichever came first. To go, it has to be removed, or opened and changed. So a tune that two tabs both made may stay listed, though both undo it.
- Each tune in that list has a small picture of its slabs. Remove takes that one tune off. Its offer to put the tune back lasts until you dismiss it, or close or reload the page.
- A copied link begins with the length of the rest, as in `#31-dusk-100-9-104-10-88-a-504-1-44`, so it gets a warning wherever it's cut after the `#`. With nothing left after the `#`, it's just the page's address. Older links, which begin with the scale, still open. Their limit is that one cut within its last number opens a slightly different tune, with no warning.
- A linked tune isn't kept until you change it, and then stays kept even if you undo the change. Back returns to your own, and so does one Undo, even after several links.
- New load and Clear begin a new tune, and leave the one that they were pressed on among your others. They replace only a random load that was drawn since the page opened, and was never changed. Their limit is that once you've changed a tune in another tab, its earlier form isn't kept, even if it's still on show here when you press one. Empty camels aren't listed.
- Redo brings back what Undo took, until you make another change or open another tune. Neither outlasts a reload. Remove isn't one of their steps, but if either brings back a tune of yours that you've removed, it's kept again.
- The photograph, the phone's strip and the small pictures of your other tunes are printed on newsprint in every theme. In high contrast, the words and controls take the theme's colors, and the settings don't fade during the arrival. A browser's automatic dark mode leaves the whole page alone.
- On a phone, either way up, Play and the arrival button are above the picture, and the lines around the headline move down to the story.
- On an upright phone the picture is large enough for each peg to be 24 px high. It slides sideways, and a strip under it shows every slab.

## The code

It's all in site/src, apart from the scripts in test and slow.

| For | Files |
|-|-|
| The rules | caravan (start here), air, motion, layout, tune, scale, shelf, visit, score |
| Other plain functions | anatomy, timbre, timing, waybill, loads, caption, cursor, midi, wav, mixer, fourier |
| State and the browser | session, speaker, keeping, saving |
| Views | app, photograph, landscape, camels, salt, handles, overview, controls, choices, others, story, keys |

The picture is SVG in plain grays, which photograph.css prints as halftone dots.

The browser's storage has the kept tunes under `tunes`, and the latest under `tune`. `makers` says which tab alone made a tune, and `tabs` counts out their numbers. A tune that has no maker there is only dropped if it's opened and changed, or removed.

A WAV is panned and given its echo by mixer.stet, in a worker, since building the browser's own echo could make a beat late. It then goes through the same limiter as the page's sound. So a change to the speaker's mix has to be made in mixer.stet too, and test/save.mjs compares the two. Both use one echo, which timbre.stet draws at 44,100 Hz and resamples for the device.

The page uses Stet's look, icons, toasts, shortcuts, undo and the menus' popover. It leaves out extra/zoomable, whose double click and arrow keys would fight with the pegs', and tooltips, since every visible button has its name on it. Key is a plain select like Scale, and not a combobox, since twelve short choices need no search, and a phone then shows its own picker. Cancel isn't in a toast, which could be dismissed, or cover the settings.
