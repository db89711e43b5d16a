# Reviews

Each is of the game as it was then. Bugs 1 and 3 have since been mended, and so have the pinch, the
turn, the scroll and the ring that came off at the edge. README.md gives today's limits.

## 2027-01-09, at b805a9b

I played the built site in headless Chromium, with mouse, touch and key events, on screens from
320 by 568 to 1920 by 1080. I tried the ticket's cases, double clicks, held keys, drags that leave
the canvas or meet a dialog, two tabs, going away and back, full storage, broken saves and odd links.

On 54 holes with random guesses and own balls, the count of rings, each parting and the score all
matched a separate model. All 9,999 courses match their fingerprints as JavaScript too. I didn't try
the sound, a screen reader, a real phone or another browser.

### Bugs

**1. A double click on a dialog's button moves a marker, and the guess is lost.**

- Input: at 1280 by 800, on course 42's hole 1, have marker A at 717, 300, 68, which is exactly
  right, and no volleys left. Open the scorecard, and double-click Close.
- Right answer: the scorecard closes and the marker stays, as with one click. The player never
  pressed the range. Locking in scores 100.
- What it did: the marker jumped to where Close had been, "786 yd out, 215 left". That was saved,
  with no undo and no volley left to find the place again. Locking in scored 0. A page test's
  `tab.double_click("Close")` shows it too.
- Also seen, from the same game:
  - Double-clicking "Keep playing", when `/?course=7` asks, moves the marker to 604, 311. A double
    tap at 390 by 700 moves it to 85, 138.
  - At 390 by 700, a double tap on OK in the "Copied" message moves it to 779, 593.
  - A double click or tap on "Give up this card" starts the new course with a marker already placed.
- In the panel, a double click on "Add marker A" gives it 62 Mt, where one click gives 50.

**2. On a small phone on its side, the help button is off the screen.** This one is minor.

- Input: open a game at 640 by 360, with a touch screen.
- Right answer: the header fits, as it does at 390 by 700 and 844 by 390. That button is the only
  way to the help without a keyboard.
- What it did: the page was 679 pixels wide, and the button was out of sight, with no sign that it
  was there. It's cut off at 667 by 375 too, and at 600 by 400 the sound's button goes as well.

### For the owner to decide

I saw each of these. README.md already named the first three.

- **Is a faint asteroid fair?** On course 5102's hole 7, no ball comes within 110 yards of the
  25 Mt asteroid at 495, 215, and the curves seem to belong to the 78 Mt one behind it. It's worth a
  third of the hole. The rings should show that something is missing: with just the other two marked
  exactly, a separate model has all six come off. README.md counts 335 such holes.
- **Should the count say when the markers were moved during the volley?** On course 42's hole 1, hit
  with a marker at 717, 300, 20, watch the rings come off, and set it to 68 as the last ball flies.
  The line says "4 of 4". That's true of the replay, but not of what the player saw, and the advice
  tells them to move markers at just that time.
- **Should a waiting challenge be dropped without a word?** A new player has `/?course=42` open on
  its first screen, and tees off in another tab. The first tab goes from "You're challenged to
  course 42" to hole 1 of a random course, with `?course=42` still in its address. Only the
  scorecard shows which course it is.
- **Should scrolling be able to change a weight?** At 390 by 700, the range doesn't scroll the page,
  so the advice is reached by a swipe on the controls. One that began on marker C's slider scrolled
  the page, and also changed 60 Mt to 18. That may be just how the browser's slider works.
- **Is a lost save acceptable?** With the storage full, the page says that it couldn't save, and a
  reload then gives back the volleys and the locked guess, after the asteroids have been seen. If
  one tab locks in as another hits, the lock-in can be lost with no warning, and its replay plays on
  in the dark. I could cause that only by a script that kept the second tab busy.

## 2027-01-09, a second look, at 07718bd

The code hasn't changed, so the bugs above still stand. I played the released site in headless
Chromium, where the first review hadn't: pinching, turning the phone, a graphics reset, contrast
themes, other keyboard layouts, keys behind dialogs, blocked and cleared storage, copying over plain
HTTP, a processor slowed six times, and screens from 320 by 200 to 3440 by 1440. With a separate
model, I searched for guesses whose rings and score disagree, and then played those given below.

About 4,500 random presses, drags, resizes and reloads, in pairs of tabs, raised no error, changed
no locked guess, and left each panel matching the save. The costliest of the seventh and eighth
holes, course 6964's hole 8, opens in 0.2 seconds on the slow processor. I didn't try the sound, a
screen reader, a real phone or another browser. The touches and the themes were emulated.

### Bugs

**3. After the browser resets its graphics, the range stays blank.**

- Input: at 1280 by 800, on course 42's hole 1, have marker A at 717, 300, 68 and no volleys left.
  With nothing moving, restart Chromium's GPU process, as a fault in a graphics driver would. I used
  the DevTools command `Browser.crashGpuProcess`.
- Right answer: the range and the marker come back once the browser has restored the canvas, which
  it did.
- What it did: the range, the machine and the marker vanished, with no message. They were still gone
  a minute later, and after the scorecard was opened and closed. A click on the empty space brought
  them back, but also moved the marker there, to 434, 294, and saved that.

**4. In a light contrast theme, the balls can hardly be seen.** This one is minor.

- Input: turn on forced colors with a light scheme, as a light contrast theme in Windows does, and
  hit the balls on course 42's hole 7.
- Right answer: the balls stand out, as they do with a dark contrast theme. Watching them is the game.
- What it did: the range turned white, and the balls stayed pale gold with white centers, a contrast
  of about 1.5 to 1. The rings, the grid and the range's edge were faint too.

### For the owner to decide

I saw each of these too.

- **Should a pinch move a marker?** At 390 by 700, with the game of bug 3, put a finger on each side
  of the marker and spread them, to see it closer. Nothing zoomed, and the marker followed one finger
  to 717, 175. That was saved, with no undo, and the hole scored 21 in place of 100. The same pinch
  does zoom in the replay. A test means the second finger to be ignored. Turning the phone with a
  finger on the marker loses it too: a slip of 20 pixels then put it at 468, 130.
- **Is a hole fair if its two asteroids look like one?** On course 42's hole 6, they're at 465, 238,
  48 and 668, 262, 45. One marker between them, at 538, 246, 94, gives "5 of 5". Split into 84 and
  10 Mt on that spot, it scores 18, a double bogey, while every shot "Stays together". The model
  found that a marker could be left out like this on at least 7 of the 2,100 holes that have
  several asteroids in courses 1 to 300.
- **Should the help say that every ring can stay on for a bad guess?** The advice is to move a marker
  "until the rings stay on the balls". On course 82's hole 1, a marker at 712, 532, 56 gives "4 of
  4" and scores 16, as it's 111 yards off. The model found such a guess, worse than par, on 35 of
  1,200 holes. The ticket's case 4 accepts a milder one, which scores 66.
- **Should a ring come off because its ball has left the range?** On course 42's hole 2, a marker at
  448, 405, 41 is dead center and 1 Mt too heavy. It gives "3 of 4", and shot 4 "Parts at 632 yd".
  That ring is never 2 yards from its ball in flight, but the ball grazes the edge and stops, and the
  ring flies on for a tenth of a second. A claim says to measure it so, but README.md and the help
  don't. In the model, being 1 yard or 1 Mt off does this on 437 of 4,040 first and second holes.
- **Should the letter keys work on a Russian layout?** The H and A keys, sent as "р" and "ф", did
  nothing, and nor did the comma's. Caps Lock and a French period were fine.
- **Should New course ask before it drops a finished card?** README.md says that it doesn't. The
  button is beside "Copy a challenge", and one click lost all nine scores and the course's number.
