# Reviews

## 2027-01-09, at b805a9b

I played the built site in headless Chromium, with mouse, touch and key events, on screens from
320 by 568 to 1920 by 1080. I tried the ticket's cases, double clicks, held keys, drags that leave
the canvas or meet a dialog, two tabs, going away and back, full storage, broken saves and odd links.

On 54 holes with random guesses and own balls, the count of rings, each parting and the score all
matched a separate model. All 9,999 courses match their fingerprints as JavaScript too. I didn't try
the sound, a screen reader, a real phone or another browser.

### Bugs

**1. A double click on a dialog's button moves a marker, and the guess is lost.**

- Input: at 1280 by 800, on course 42's hole 1, have marker A at 717, 300, 68, which is exactly
  right, and no volleys left. Open the scorecard, and double-click Close.
- Right answer: the scorecard closes and the marker stays, as with one click. The player never
  pressed the range. Locking in scores 100.
- What it did: the marker jumped to where Close had been, "786 yd out, 215 left". That was saved,
  with no undo and no volley left to find the place again. Locking in scored 0. A page test's
  `tab.double_click("Close")` shows it too.
- Also seen, from the same game:
  - Double-clicking "Keep playing", when `/?course=7` asks, moves the marker to 604, 311. A double
    tap at 390 by 700 moves it to 85, 138.
  - At 390 by 700, a double tap on OK in the "Copied" message moves it to 779, 593.
  - A double click or tap on "Give up this card" starts the new course with a marker already placed.
- In the panel, a double click on "Add marker A" gives it 62 Mt, where one click gives 50.

**2. On a small phone on its side, the help button is off the screen.** This one is minor.

- Input: open a game at 640 by 360, with a touch screen.
- Right answer: the header fits, as it does at 390 by 700 and 844 by 390. That button is the only
  way to the help without a keyboard.
- What it did: the page was 679 pixels wide, and the button was out of sight, with no sign that it
  was there. It's cut off at 667 by 375 too, and at 600 by 400 the sound's button goes as well.

### For the owner to decide

I saw each of these. README.md already named the first three.

- **Is a faint asteroid fair?** On course 5102's hole 7, no ball comes within 110 yards of the
  25 Mt asteroid at 495, 215, and the curves seem to belong to the 78 Mt one behind it. It's worth a
  third of the hole. The rings should show that something is missing: with just the other two marked
  exactly, a separate model has all six come off. README.md counts 335 such holes.
- **Should the count say when the markers were moved during the volley?** On course 42's hole 1, hit
  with a marker at 717, 300, 20, watch the rings come off, and set it to 68 as the last ball flies.
  The line says "4 of 4". That's true of the replay, but not of what the player saw, and the advice
  tells them to move markers at just that time.
- **Should a waiting challenge be dropped without a word?** A new player has `/?course=42` open on
  its first screen, and tees off in another tab. The first tab goes from "You're challenged to
  course 42" to hole 1 of a random course, with `?course=42` still in its address. Only the
  scorecard shows which course it is.
- **Should scrolling be able to change a weight?** At 390 by 700, the range doesn't scroll the page,
  so the advice is reached by a swipe on the controls. One that began on marker C's slider scrolled
  the page, and also changed 60 Mt to 18. That may be just how the browser's slider works.
- **Is a lost save acceptable?** With the storage full, the page says that it couldn't save, and a
  reload then gives back the volleys and the locked guess, after the asteroids have been seen. If
  one tab locks in as another hits, the lock-in can be lost with no warning, and its replay plays on
  in the dark. I could cause that only by a script that kept the second tab busy.
