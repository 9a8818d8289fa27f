# Reviews

## 2027-01-08, of 6691759

I drove the built page in headless Chromium 156, on four cores, with a real AudioContext. Nothing was judged by ear, or tried on a real phone.

These went as they should:
- A whole arrival in F♯ played the 429 pitches and voices that its MIDI has, and came back as loaded. That MIDI is the same in all twelve keys, moved. Its WAV peaks at 0.76, and ends in silence.
- Saving while playing, in a hidden tab, after fifteen Cancels, offline, and back online.
- Seventeen cut, damaged or odd links, storage that's denied, and suspended sound.
- The beat with 300 kept tunes, and with the processor slowed six times.
- The middle of every peg, beside standing and kneeling camels, at three sizes. Widths from 320 to 2,560 px.

### Bugs, worst first

Each starts with nothing kept.

**1. Undo loses a kept tune that the undone step didn't make.**
- Input: open the page in two tabs. In the first, choose G and then A♭. In the second, choose G, and close it. The first now lists "14 slabs in G Dusk at 100". Press Undo there twice, and reload.
- Right: the tune in G is still listed. It was made in the second tab, and that wasn't undone. README.md says that a tune is lost only if you change it, undo your making of it or remove it, and that one which another tune happens to match "stays when you go on, or undo it". It does stay if the second tab goes first.
- Seen: only the tune in D is kept, with no warning. Redo would have brought it back before the reload.
- It's also lost by one Undo and then choosing A, and with slabs in place of keys. One tab is enough, too: choose G, open `#31-dusk-100-9-104-10-88-a-504-1-44`, Remove the tune in G, choose G and then A♭, press "Put it back", and Undo twice.

**2. Hunting quickly through the keys breaks up the sound.**
- Input: open `#dusk-a-160-9-104-10-88-a-504-1-44`, which is the opening tune at 160, and Play. With the focus on Key, press Down eleven times and Up eleven times, 0.3 s apart.
- Right: unbroken sound. The ticket asks for changing key "even while it plays or arrives, to hunt for the one that suits my voice", and README.md allows only a few late beats.
- Seen: the audio ran dry for 3.7, 0.4 and 5.2 s in all, in three runs. With all eighty slabs (`#haze-a-160-3ff-3ff-3ff-3ff-3ff-3ff-3ff-3ff`) it was about 6 s each time, and 0.8 to 4.6 s with presses 0.5 s apart.
- The same presses on Tempo lost nothing. Nor did Key at one press a second, and the opening tune at 100 lost 0.05 s at most. Another machine will have other limits.
- Those figures are the AudioContext's `playbackStats.underrunDuration`, with `--enable-blink-features=AudioContextPlayoutStats,AudioContextPlaybackStats`.

**3. New load and Clear drop your tune, if another tab has changed it.**
- Input: choose G. Open a second tab, hang camel 8's rear slab 2 there, and close it. The first tab still shows your 14 slabs in G. Press New load or Clear there.
- Right: those 14 slabs are listed. README.md says that both "leave the one that they were pressed on among your others", and this is neither a random load nor a tune that was only heard.
- Seen: only the 15 slabs are listed. Undo brings the 14 back, until a reload.

### For the owner to decide

- **A after choosing a key changes the key.** Choosing with the mouse leaves the focus on Key. Choose E♭ and press A, which the foot of the page lists as "Arrive": the tune is now kept in A♭, and nothing arrives. README.md says so, but the page doesn't.
- **A random load isn't yours even once you've saved its music or copied its link.** The next New load replaces it. After a reload, only that link or the file's name has it.
- **The opening tune can't be had again** after New load on a first visit and a reload, except by its link.
- **Remove's offers pile up over the page,** since each stays until it's dismissed. Eight cover most of a screen of 390 by 700 px. From the ninth there, or the sixth at 844 by 390, the oldest is off the screen, and can't be scrolled to.
- **A link with no length, cut in its last number, opens another tune without warning.** `#dusk-100-9-104-10-88-a-504-1-4` opens 13 slabs. README.md gives this limit.
- **Two tabs that save in the same millisecond lose one of the saves,** in eight tries of eight. At 200 ms apart, none was lost. README.md gives this limit too, and a person is unlikely to meet it.
