# Reviews

## 2027-01-08, after Loop (67ef23c)

Two bugs, both in how the sound starts on a poor connection. No plan, mark, figure or verdict was wrong.

### Tried

All of it was in the built page, in headless Chromium. No real phone, screen reader or other browser was tried.

- 1,500 drawn phrases with pins, smears, rests and mistakes, with Loop on and off, against a separate model that tries every choice of positions. The settled pitch at 60 drawn points on and off the chart.
- The samples that reach the loudspeaker, over 20 laps, and in 1,000 notes at top speed. Stalls, a slowed processor, and a slow or failing host.
- Odd text through a reload and a new tab, links cut short, and pastes of up to 200,000 characters. Pins among odd dashes and spaces, switching Loop nine times, and Back after typing, a choice, a switch or with a popover open.
- Following a loop at five sizes, and after a turn, a resize, a change of speed or a scroll by hand. Letting go of Space or the mouse somewhere else.

### Bugs

**1. On a slow connection, the first Play drops its opening notes, with no warning.**

- Input: have the host answer each request 0.6 s late, with nothing cached. Open `#phrase=Bb2,D3,F3,Bb3`, wait until it has loaded and 2 s more, and press Play.
- Right: B♭2, D3, F3 and B♭3, even if they start late. README.md says that playing a phrase never drops a note, and that every lap has the same notes.
- Seen: the loudspeaker gets the last 230 ms of D3, then F3 and B♭3. The readout shows all four, and no notice appears. A second Play is right, and with Loop on only the first lap is short.
- At 0.2 s late, B♭2 sounds for 250 of its 310 ms, and at 0.4 s for 60. At 1 s, D3 is lost too. At 0.7 s, a note that's pressed in the score makes no sound at all.

**2. If the connection is down at the first note, the page stays silent after it's back, and gives a false reason.**

- Input: open `#phrase=Bb2,D3,F3,Bb3` from 127.0.0.1, with nothing cached, and let it load. Have the host drop every request, and press Play. Let the host answer again, wait 5 s, and press Play or hold Space.
- Right: it sounds, at the latest once the connection is back. The spec asks for a page that synthesizes its own sound, and README.md says that this needs only an https or a local address.
- Seen: nothing sounds until a reload. The page keeps saying "There's no sound. It needs Web Audio, and an https or localhost address.", though it has both.

### For the owner to decide

These are known or look deliberate, but could hurt a player.

- **Should a loop race through the notes that a stall made it miss?** After a 3 s stall in `Bb2 D3 F3 Bb3 D4 F4 D4 Bb3`, eight notes came in a quarter of a second, and it was then back on the beat. Someone who's playing along might prefer silence.
- **May the beat slip on a slow device?** README.md allows it below two frames a beat, and the page doesn't say when it happens. At 8 frames a second and top speed, a lap of four notes took about 1,045 ms in place of 914, every time.
- **Should a loop keep a phone awake, or go on behind another window?** Going to another tab ended it, and the page never asks to keep the screen on. So a phone's auto-lock should end a hands-free loop too, though that wasn't tried.
- **Should `F♮3` be a note?** The field takes ♭ and ♯, and the staff draws ♮, but `F♮3` "isn't a note". Nor do thin or ideographic spaces separate words. Both are explained as mistakes.

## 2027-01-08, a second look (19fbcf8)

One new bug, in following a phrase on a phone that's zoomed in. No pitch or mark was wrong. The code hasn't changed since the review above, so its two bugs still stand.

### Tried

All of it was in the built page, in headless Chromium, with touch emulated. No real phone, screen reader or other browser was tried.

- The staff, read back from what's drawn, with its signs and ledger lines, in 300 drawn phrases of 2,956 notes in all. A drag of 1,500 moves and 269 cracks, against a separate model of the horn's grip.
- The pitch at the loudspeaker all through six pressed marks, both smears and cracks. A phrase from E1 to D5 at full breath, sampled at 8, 16 and 96 kHz. Audio that's suspended in a loop, and a return from another page. Six minutes of a loop at top speed, in which memory leveled off.
- 1,144 drawn steps of typing, examples, Loop, pasted links, Back and Forward, against a model of the history. Twelve differed, and those that were traced came from the address's lag, which is the second question below. Undo and an input method in the field, an example pressed twice, the sliders after Back, and hosting in a folder.
- Every popover of a phrase at eight sizes from 320 by 568, tooltips after an edit, a pinch zoom, high contrast and printing.

### Bugs

**1. On a phone that's zoomed in, a playing phrase undoes a scroll by hand, and leaves Stop off the screen.**

- Input: at 390 by 800, open `Bb2 C3 D3` written out 16 times, with Loop on or off. Scroll to Play, pinch to twice the size with Play still in view, and press it. After 10 s, drag a finger 300 pixels down the screen to go back toward Stop, and let go.
- Right: Stop stays in view, and after the drag the page stays where it was left. README.md promises both while a phrase plays, and so does the ticket's case 7.
- Seen: Stop is off the screen before the drag. The drag moves the page back 159 of its pixels, but at the next note it jumps forward all 159, and goes on following. With Loop on, the sound doesn't end by itself either.
- It's the same at 1.7 times. At 1.5, Stop was lost but the drag held, and with no zoom both were right.

### For the owner to decide

Nothing promises these, but they could hurt a player.

- **Should the staff be readable on paper, and in a light high-contrast theme?** In both, the clef, the stems, the accidentals and the one-beat notes are almost white on white. Only the held notes stand out, and they're solid black, like one-beat notes. The positions and names are still clear.
- **May Back lose the last keys that were typed?** README.md allows that only for a reload. The address lags once there have been about 50 keys in 10 s. After 66 keys at eight a second, ending in `F3 Eb3`, Back a quarter of a second later and then Forward gave `F3 E`, which is another note. An example or Loop that's pressed during the lag loses nothing, unless Back follows within about half a second.
- **Should the staff show how long a long note or a rest is?** `B#3 - - - - . .` plays for five beats and rests for two, but is drawn as a whole note and one "rest". Someone who reads it along with a loop would come in early.
