# Reviews

## 2027-01-08, after Loop (67ef23c)

Two bugs, both in how the sound starts on a poor connection. No plan, mark, figure or verdict was wrong.

### Tried

All of it was in the built page, in headless Chromium. No real phone, screen reader or other browser was tried.

- 1,500 drawn phrases with pins, smears, rests and mistakes, with Loop on and off, against a separate model that tries every choice of positions. The settled pitch at 60 drawn points on and off the chart.
- The samples that reach the loudspeaker, over 20 laps, and in 1,000 notes at top speed. Stalls, a slowed processor, and a slow or failing host.
- Odd text through a reload and a new tab, links cut short, and pastes of up to 200,000 characters. Pins among odd dashes and spaces, switching Loop nine times, and Back after typing, a choice, a switch or with a popover open.
- Following a loop at five sizes, and after a turn, a resize, a change of speed or a scroll by hand. Letting go of Space or the mouse somewhere else.

### Bugs

**1. On a slow connection, the first Play drops its opening notes, with no warning.**

- Input: have the host answer each request 0.6 s late, with nothing cached. Open `#phrase=Bb2,D3,F3,Bb3`, wait until it has loaded and 2 s more, and press Play.
- Right: B♭2, D3, F3 and B♭3, even if they start late. README.md says that playing a phrase never drops a note, and that every lap has the same notes.
- Seen: the loudspeaker gets the last 230 ms of D3, then F3 and B♭3. The readout shows all four, and no notice appears. A second Play is right, and with Loop on only the first lap is short.
- At 0.2 s late, B♭2 sounds for 250 of its 310 ms, and at 0.4 s for 60. At 1 s, D3 is lost too. At 0.7 s, a note that's pressed in the score makes no sound at all.

**2. If the connection is down at the first note, the page stays silent after it's back, and gives a false reason.**

- Input: open `#phrase=Bb2,D3,F3,Bb3` from 127.0.0.1, with nothing cached, and let it load. Have the host drop every request, and press Play. Let the host answer again, wait 5 s, and press Play or hold Space.
- Right: it sounds, at the latest once the connection is back. The spec asks for a page that synthesizes its own sound, and README.md says that this needs only an https or a local address.
- Seen: nothing sounds until a reload. The page keeps saying "There's no sound. It needs Web Audio, and an https or localhost address.", though it has both.

### For the owner to decide

These are known or look deliberate, but could hurt a player.

- **Should a loop race through the notes that a stall made it miss?** After a 3 s stall in `Bb2 D3 F3 Bb3 D4 F4 D4 Bb3`, eight notes came in a quarter of a second, and it was then back on the beat. Someone who's playing along might prefer silence.
- **May the beat slip on a slow device?** README.md allows it below two frames a beat, and the page doesn't say when it happens. At 8 frames a second and top speed, a lap of four notes took about 1,045 ms in place of 914, every time.
- **Should a loop keep a phone awake, or go on behind another window?** Going to another tab ended it, and the page never asks to keep the screen on. So a phone's auto-lock should end a hands-free loop too, though that wasn't tried.
- **Should `F♮3` be a note?** The field takes ♭ and ♯, and the staff draws ♮, but `F♮3` "isn't a note". Nor do thin or ideographic spaces separate words. Both are explained as mistakes.
