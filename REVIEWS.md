# Reviews

Bugs 1, 2, 4, 5 and 6 have since been fixed. The owner has accepted bug 3, and README.md gives it as a limit.

## 2027-01-08, of 6691759

I drove the built page in headless Chromium 156, on four cores, with a real AudioContext. Nothing was judged by ear, or tried on a real phone.

These went as they should:
- A whole arrival in F♯ played the 429 pitches and voices that its MIDI has, and came back as loaded. That MIDI is the same in all twelve keys, moved. Its WAV peaks at 0.76, and ends in silence.
- Saving while playing, in a hidden tab, after fifteen Cancels, offline, and back online.
- Seventeen cut, damaged or odd links, storage that's denied, and suspended sound.
- The beat with 300 kept tunes, and with the processor slowed six times.
- The middle of every peg, beside standing and kneeling camels, at three sizes. Widths from 320 to 2,560 px.

### Bugs, worst first

Each starts with nothing kept.

**1. Undo loses a kept tune that the undone step didn't make.**
- Input: open the page in two tabs. In the first, choose G and then A♭. In the second, choose G, and close it. The first now lists "14 slabs in G Dusk at 100". Press Undo there twice, and reload.
- Right: the tune in G is still listed. It was made in the second tab, and that wasn't undone. README.md says that a tune is lost only if you change it, undo your making of it or remove it, and that one which another tune happens to match "stays when you go on, or undo it". It does stay if the second tab goes first.
- Seen: only the tune in D is kept, with no warning. Redo would have brought it back before the reload.
- It's also lost by one Undo and then choosing A, and with slabs in place of keys. One tab is enough, too: choose G, open `#31-dusk-100-9-104-10-88-a-504-1-44`, Remove the tune in G, choose G and then A♭, press "Put it back", and Undo twice.

**2. Hunting quickly through the keys breaks up the sound.**
- Input: open `#dusk-a-160-9-104-10-88-a-504-1-44`, which is the opening tune at 160, and Play. With the focus on Key, press Down eleven times and Up eleven times, 0.3 s apart.
- Right: unbroken sound. The ticket asks for changing key "even while it plays or arrives, to hunt for the one that suits my voice", and README.md allows only a few late beats.
- Seen: the audio ran dry for 3.7, 0.4 and 5.2 s in all, in three runs. With all eighty slabs (`#haze-a-160-3ff-3ff-3ff-3ff-3ff-3ff-3ff-3ff`) it was about 6 s each time, and 0.8 to 4.6 s with presses 0.5 s apart.
- The same presses on Tempo lost nothing. Nor did Key at one press a second, and the opening tune at 100 lost 0.05 s at most. Another machine will have other limits.
- Those figures are the AudioContext's `playbackStats.underrunDuration`, with `--enable-blink-features=AudioContextPlayoutStats,AudioContextPlaybackStats`.

**3. New load and Clear drop your tune, if another tab has changed it.**
- Input: choose G. Open a second tab, hang camel 8's rear slab 2 there, and close it. The first tab still shows your 14 slabs in G. Press New load or Clear there.
- Right: those 14 slabs are listed. README.md says that both "leave the one that they were pressed on among your others", and this is neither a random load nor a tune that was only heard.
- Seen: only the 15 slabs are listed. Undo brings the 14 back, until a reload.

### For the owner to decide

- **A after choosing a key changes the key.** Choosing with the mouse leaves the focus on Key. Choose E♭ and press A, which the foot of the page lists as "Arrive": the tune is now kept in A♭, and nothing arrives. README.md says so, but the page doesn't.
- **A random load isn't yours even once you've saved its music or copied its link.** The next New load replaces it. After a reload, only that link or the file's name has it.
- **The opening tune can't be had again** after New load on a first visit and a reload, except by its link.
- **Remove's offers pile up over the page,** since each stays until it's dismissed. Eight cover most of a screen of 390 by 700 px. From the ninth there, or the sixth at 844 by 390, the oldest is off the screen, and can't be scrolled to.
- **A link with no length, cut in its last number, opens another tune without warning.** `#dusk-100-9-104-10-88-a-504-1-4` opens 13 slabs. README.md gives this limit.
- **Two tabs that save in the same millisecond lose one of the saves,** in eight tries of eight. At 200 ms apart, none was lost. README.md gives this limit too, and a person is unlikely to meet it.

## 2027-01-08, a second review, of 9a1a8da

The code is as it was, so bugs 1 to 3 are still open, and the numbers here go on from them. I looked mostly at other devices and settings, with the built page in headless Chromium 156. Those were all imitated: nothing was tried on a real phone, sound card or Windows theme, or judged by ear.

These went as they should:
- 2,162 random steps in one tab, with links, Back, Forward, reloads, Remove, Undo and Redo. No change dropped any tune but the one on show, and the address or storage always had that one for a reload.
- Leaving for another site and coming Back, a frozen tab, a script that came 4 s late, and Remove seen from a second tab.
- All six files of ten random tunes. MIDI and WAV agree in length, the loops' MIDI notes are as worked out from the link, and no seam clicks.
- Calling back twice over, while paused, from seven points of the arrival.
- Eighty slabs at 160, played in all twelve keys, peak at 0.79.
- 160 changes of key, 1.5 s apart, and twelve long saves in a row. Memory levelled off, no sound was lost, and the twelve files were the same.

### Bugs, worst first

Each starts with nothing kept.

**4. The camels and the light vanish when the browser imposes its own colors.**
- Input: open the page with a dark high-contrast theme. In DevTools, under Rendering, that's `forced-colors: active` with `prefers-color-scheme: dark`. Or turn on "automatic dark mode" there, which is Chrome's dark theme for sites.
- Right: camels to load, heads to touch, and a band of light, as SPEC.md describes. style.css means the page to be on newsprint "whatever the device's theme is".
- Seen: in dark high contrast, the picture is black but for the slabs and ropes. There's no camel, town or light. In automatic dark mode it's nearly black, with a faint rim around each head, and the phone's strip has dark slabs on a dark ground.
- In light high contrast the camels show, but the light doesn't. In both contrasts, Scale reads "D..". An ordinary dark theme is fine.

**5. The beat limps on a device with a large sound buffer.**
- Input: before the page's script runs, wrap `AudioContext` so that it's made with `{latencyHint: 0.1}`, which gives it a buffer of 0.1 s. Play the opening tune for 48 s, and note the times that are given to `AudioBufferSourceNode.start`.
- Right: even beats, however late they all are. "Every slab keeps its beat", and README.md allows late beats only at a new scale or key, or below four frames a second.
- Seen: 15 and 13 of the 120 gaps between notes were 41 to 96 ms too long or too short, in two runs. With 0.17 s it was 38 and 54 gaps, by up to 145 ms, where a third of a beat is 200 ms. The audio never ran dry.
- With 0.08 s, two gaps were out. With 0.06 s or less, none was. I don't know how many real devices have such a buffer.

**6. On a device that plays at 48,000 Hz, a WAV's notes don't have the page's loudness or panning.**
- Input: wrap `AudioContext` as above, with `{sampleRate: 48000}`, which is a usual rate. Open `#25-dusk-a-60-1-0-0-0-0-0-0-0`, record its one ring for 6 s, and save the tune as WAV. Do the same in C♯ and in F, and compare the energy in each ear.
- Right: they match. README.md says that a WAV has "the page's timbres, panning, echo and loudness". At 44,100 Hz they do, to 0.1 dB.
- Seen: in A, the WAV is 5.2 dB louder than the page, and in C♯ it's 4.3 dB softer. In F, the page's left ear is 9.8 dB louder than its right, but the WAV's is only 0.3 dB louder, so camel 1 is heard in the middle.
- It goes by pitch, so a melody's accents differ from the ones that you heard. As a whole, the opening tune at 160 is only 1.5 dB softer at 48,000 Hz than at 44,100.

### For the owner to decide

- **A key changes a slab's loudness and place too,** at either rate. In the WAV, camel 1's lowest slab is 5.8 dB softer in G than in A, and its lean to the left goes from 10.7 dB in D to 0.3 dB in F.
- **Two separate drags of Tempo are one step of Undo.** Drag from 100 to 133, play for a while, drag to 75, and Undo: it's 100, and neither Undo nor Redo has 133.
- **A double click on the first of your other tunes ends on the tune that you had,** since that one takes its place in the list.
- **P and A do nothing on a Russian keyboard,** though Undo's keys work.
- **With the browser's text at 24 px,** the arrival's button runs off a screen that's 390 px wide.
