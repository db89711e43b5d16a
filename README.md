# Find the Dark Asteroid

A game of nine holes at a driving range in space, where the asteroids are too dark to see. Watch
the golf balls curve, and mark the position and weight of whatever bent them.

1. **Hit the balls.** They leave no trails. A hole gives you three to five volleys, and the machine
   hits the same shots in each.
2. **Mark.** Press the range to put down a marker, drag it to move it, and pull its knob to set its
   weight. In any volleys that are left, a blue ring flies with each ball, pulled only by your
   markers, and the panel then says how many rings stayed on.
3. **Test a hunch.** After the first volley, you may spend any of the others on a ball of your own.
4. **Lock in your guess.** The lights come on, and the shots are replayed through both arrangements,
   with a numbered pink dot where each pair of flights parts company.

Hole 3 adds a second asteroid, and hole 7 a third. The game is saved in the browser as you go. There
are 9,999 courses, and a link such as `/?course=42` gives a friend the same one. It works with a
mouse, a finger or the keyboard, and `?` shows the scoring and the keys.

It's written in Stet, whose pages are experimental. It has only been tried in Chromium.

    stet run --watch        # serves it at http://127.0.0.1:8080, with Node 22.15 or later
    stet prove              # proves the claims
    stet test               # runs the tests, most of the page's in Chromium
    stet test --scripts     # also tries courses as JavaScript, the real audio and a graphics reset
    slow/every_course.sh    # checks every hole of every course
    stet release            # writes the site to site/dist

## A ball of your own

- "Aim my own ball", or B, is offered once the hole's first volley has flown, while a volley is
  left, nothing is flying and the guess isn't locked. Aiming and cancelling are free. Hitting the
  ball spends one volley and no points, and ends aiming.
- An aim is a tee from 50 to 550 yards across, an angle up to 30° left or right, and a speed from
  120 to 300 yards a second. A hole starts at 300, straight and 200, and keeps the last aim until a
  reload.
- While you aim, a dashed blue line shows the flight that your markers alone would give. Markers
  can't be changed, nor a volley hit, nor the guess locked. Aiming ends without a hit if another tab
  spends the last volley, locks in, or changes hole or course.
- The ball flies alone, and is saved with its volley. It's then one of the hole's shots, numbered
  after the machine's, and every later volley and the replay hit it too. A new hole has none, and
  nor has a game that was saved before there were any.
- In the replay, no shot's number overlaps another, at a tee or at a dot.
- At 390 by 700, the whole range and the controls for guessing or aiming show without scrolling.

## How many rings stayed on

- Once a volley's last ball and ring have gone, the panel has a line such as "Rings that stayed on:
  3 of 4", which a screen reader announces. It counts the balls that the volley hit, own balls
  included, and those whose ring was never more than 10 yards away. With no marker there's no line.
- A ball and its ring are compared only while both are flying. If they haven't been over 10 yards
  apart by the time either ends, they stay together. That goes for the count, the replay's list and
  its pink dots, own balls included.
- The count is for the markers as they stand when the volley ends, over each ball's whole flight.
  So if they were moved meanwhile, it's still what the replay would say of them. Moving or removing
  them afterward doesn't change it.
- The line stays until a volley or an own ball is hit, the guess is locked in, or the hole or course
  changes, in any tab. A volley that's already flying when another tab hits still gets its line.
- It's only in the tab that flew the volley, is hidden while you aim, and is dropped by a reload.
- At 390 by 700 it shows without scrolling, with the whole range and the controls for guessing.

## Presses that weren't meant

- When pressing a button uncovers or brings up something else, a second press on that within half a
  second and 30 pixels does nothing, by mouse or finger. A press elsewhere works at once, even on a
  near control that was there already, and the aim's − and + count every press. A press outside a
  dialog, which closes it, counts as one on a button.
- A second finger calls off a drag, even if one of the two is beside the range. So does turning the
  screen. The markers, or the aim, go back to how they were before the first touch, and that gesture
  does nothing more until its last finger has lifted. The range doesn't zoom while you guess or aim.
  The page's own changes of layout don't call off a drag.
- A swipe that scrolls leaves every slider as it was, the replay's too. A tap sets a slider as the
  finger lifts, and a drag along it sets it as it goes. A second finger or a turn puts it back.

## The rules, and how they're kept

Under each rule is what's proved, or checked by the compiler, and what's only tested. Three limits
apply to them all:

- **The proofs stop short of the screen.** They cover what the drawing code is given, and which
  parts of it run. The pixels and the panel's words are only tested. The proofs also assume that the
  code finishes, and that Stet's experimental pages work as it says they do.
- **A save can be lost.** If the browser's storage is full, the page says so and plays on, but a
  reload undoes every move since, even a locked guess. If two tabs save within a few milliseconds,
  one's move may be undone with no warning, and its volley or replay then flies for free.
- **That each button or key makes the right move, and saves it, is only tested.**

**Real and guessed flights use identical launches and the same physics.**

- Proved: a shot's two flights start on its tee and are worked out by the same code, once with the
  hole's asteroids and once with the markers. The drawing code is given those very flights. The
  replay uses the guess that was scored.
- Only tested: that the physics is Newton's gravity, and that a true guess stays with the real
  flights in whichever order its markers were placed.

**A shot parts just when its ball and ring, both still flying, are over 10 yards apart.**

- Proved: its parting is the first such moment, in sixtieths of a second, and it has none if there's
  no such moment.
- Only tested: that the replay's list and its pink dots show that parting.

**Aiming tells you nothing about the asteroids.**

- Proved: while you aim, the range is drawn dark, from only your aim and your markers. The aiming
  line is that aim's whole flight through those markers, and shows at no other time.
- Only tested: that the range and the panel then look the same on two courses, that nothing sounds,
  and that your ball passes through a rock without a sign.

**Once hit, your ball never changes.**

- Proved: no move on a hole changes or removes an own ball, and the next hole has none. The replay
  flies the machine's shots and then each saved ball. A volley flies just the balls that were listed
  for it when it was hit.
- Only tested: that the right balls are listed, and that a ball leaves at its aim's angle and speed.

**An own ball costs exactly one volley, and never the first.**

- Proved: no move adds a ball without taking just one volley. A ball that's hit for a hole is accepted
  just when the game is still on that hole, unlocked, with a volley used and one left.
- Only tested: that aiming waits for the balls to land, shuts out the other moves and ends when the
  hole changes, and that a ball whose save is lost to another tab's is called off at no cost.

**The count of rings is the number of shots that the replay says stay together,** for the same
markers and balls.

- Proved: it counts the volley's shots that never part, when they're flown as the replay flies them,
  with the markers as they stand at the count. There's a count just when the volley was paid for,
  there's a marker and the guess isn't locked.
- Only tested: when the line comes and goes, and that it's marked for a screen reader to announce.
  No screen reader has been tried.

**The count costs no volley and no points.**

- Checked by the compiler: the code that counts can't change the saved game.
- Only tested: that the count is taken only as a volley ends, and stays the same when the markers
  are moved afterward.

**Markers are paired one to one with asteroids, in the way that best favors the player.**

- Proved: each marker and each asteroid is used once, no other pairing earns more points, and a tie
  goes to the nearer pairs. The card gets the average of the pairs' points, rounded down.
- Also proved: the sums for a marker's distance and points, and the points that each grade needs.
  Only an exact marker earns 100, one that's no further off in position or weight never earns less,
  and more points never mean a worse grade.
- Only tested: adding up a card.

**A round is used only if every asteroid visibly bends at least one shot.** Here that means that
some ball:

- passes within 200 yards of it, and is pulled harder there by it than by the rest together,
- turns toward it by 15° or more within 1⅓ seconds, all of that on the range, and
- gets at least 40 yards to one side of where it would have been without it.

The other asteroids may help with the 15°, so some are faint. On 335 of the 89,991 holes, one
asteroid's own pull turns no ball by as much as 10° in passing, and on course 5102's hole 7 it's
under 7°.

- Proved: no round can exist without meeting these very numbers, since each is checked as it's made.
- Only tested: the sums for an angle, a distance and a pull, which the proof and the check share,
  that a fair round is always found, and that none of the machine's balls hits a rock. The tests
  measure the rule again with their own geometry, for courses 1 to 40 and a sample of the rest, and
  slow/every_course.sh does it for every hole.

**A course number always means the same course.** This is only tested, against fingerprints of each
hole's asteroids, its shots and where they end. The tests compare 303 courses, both natively and as
the JavaScript that players get, and slow/every_course.sh compares all 9,999 natively.

**Balls leave no trails, and the asteroids are unseen until the lights come on.**

- Proved: in a game, the lights are on just when the guess is locked in. The code that draws trails,
  rocks and shots' numbers never runs in the dark, and in the light it's given every asteroid.
- Only tested: that nothing else gives them away. The tests sample the dark range along the flights
  and at the rocks, and expect it to look just like another course's, except in the glow of a ball.
  They then find each rock, trail, ring and parting of a hole with three asteroids.

**Every word on the range is true of the thing that it labels.** Each yardage sign gives its own
distance, each weight is that of the marker or asteroid beside it, and each marker's letter and
shot's number match the panel's. This is only tested, by reading every word of a frame and its
position, in the dark and the light, with the range either way up. Other tests see that words stay
inside the canvas's edges, and that a sign really shows.

**No shot's number overlaps another.**

- Proved: the places found for them are squares of 20 pixels, whole on the canvas and clear of each
  other.
- Only tested: that each number gets a place, on a canvas of at least 260 by 200, and is drawn there.

**A guess is final.**

- Proved: no move in a game changes a locked guess or a score on the card, or gives back a volley.
  A guess can be locked in just when it has a marker for each asteroid, a hole never gives more
  volleys than it allows, and each move that's allowed takes effect.

**The balls fly in the dark only for a volley that's counted.**

- Checked by the compiler: a volley starts only with leave from the code that saves the game.
- Proved: the replay's controls do nothing until the guess is locked in.
- Only tested: that this code takes a volley off each time, and that a replay stops when the hole
  changes.

**A volley may be paused, but not studied.** The help and the scorecard pause it, and in the dark
its balls, glows, rings and lines are hidden until it goes on. It also waits while its tab is hidden.

- Proved: until the guess is locked in, balls and rings are drawn only while a volley is under way
  with neither dialog open. In the replay and the demo, a pause doesn't hide them.
- Only tested: that a pause wipes them and the machine's flash from the range, and that the volley
  waits and then goes on from just where it stopped.

**A card isn't lost unless the player gives it up.**

- Proved: a new course needs a yes from the player, unless the game is untouched, or is finished and
  its scorecard is open. It replaces only an untouched game or the very one that was given up, so a
  card is kept if another tab has played on since the question.
- Only tested: that this rule is given the newest save, and that a yes does start the course.

**The sound can be turned off.** A note that has begun, or the rest of a score's short tune, plays
out.

- Proved: while it's off, no note is started, and the audio isn't asked to wake.
- Only tested: the button, and which notes are played when. Nobody has listened to them.

**Suspended audio is woken, and no note is saved up for it.** With the sound on, each hit, lock-in
or replay asks the browser to wake it. Until it does, notes are dropped, and so is the rest of any
that it had begun.

- Proved: starting a volley or a replay asks, as does playing on from a paused replay. A note is
  played only when the audio has just said that it's awake.
- Only tested: that the browser is really asked, and that begun notes are cut off.
  test/sleeping_audio.mjs suspends the real audio, acts out the refusals and measures the signal.
  **This has been tried only in headless Chromium 156 on Linux,** and not in Safari or Firefox, or
  on a phone.

**Presses that weren't meant are dropped or undone, as given above.** This is only tested, with
Chromium's emulated touches and never on a real phone.
The tests press on and around the buttons of each screen, call off drags from all over the range,
and try each slider.

**The range comes back by itself after the browser restarts its graphics.** This is only tested.
test/graphics_reset.mjs restarts Chromium's real graphics process, and compares every pixel.

**No message covers a control in the panel.** Messages lie over the range, whole, and can be
dismissed. A new one replaces the last of its kind, so they don't pile up, and otherwise the one
about a refused copy stays until it's dismissed. This is only tested, on seven sizes of screen.

**The rest of the page is only tested.** Page tests read back the scores and lists. They also try
interrupted drags, two tabs, reloads, full storage and a small phone, that the controls fit at 390
by 700, and that the keys can make any guess or aim that the mouse can.

## Limits

- Every ring can stay on for a poor guess. On course 82's hole 1, a marker at 712, 532, 56 gives
  "4 of 4" and scores 16. On course 42's hole 6, one marker at 538, 246, 94 passes for two asteroids.
- The letter keys need a Latin layout. On a Russian one, H, A and the comma do nothing.
- The header overflows on some small phones held sideways. At 640 by 360, the help's button is off
  the screen.
- A light contrast theme makes the balls faint, since they stay pale gold on a white range.
- A double tap that slips onto a control that was there already does work that control. On a phone,
  one on "Add marker B" that slips 20 pixels up can set A's weight.
- The thin pink line from a ball to its ring may stretch briefly as either fades at the edge, even
  on a shot that stays together.

## Rules where the brief is silent

- A ball never collides. The machine's shots are aimed to miss the rocks, an own ball passes through
  one, and a guessed one passes through a marker. A ball ends at the edge of the range, or after
  seven seconds.
- A marker that's added by a button or a key starts at least 75 yards from the others.
- A reload doesn't give back a volley, even one that it cut short.
- A volley keeps the shots that it began with, even if another tab hits an own ball meanwhile.
- Own balls are violet diamonds, with violet trails. The − and + beside each of the aim's sliders
  change it by one. While aiming, the arrows across the range move the tee, those along it set the
  speed, and the comma and period turn the machine.
- A shot's number that has no room on its tee stands near it, on a line that leads there.
- On a phone, the advice and the list of own balls come after the controls, and may need a scroll.
  The range gives up height to the controls, and lies on its side if that leaves it wider than tall.
- Only the present game is saved. New course replaces a finished card that's in view without asking.
- If a new player tees off in one tab, a link that's waiting on the first screen of another isn't
  followed until that tab is reloaded.
- The asteroids are worked out in the browser, so the scores are on the honor system.

## The code

In site/src, rules/ has the physics, the courses and the scoring, with no vars or views. state/ has
what the page remembers, paint/ draws the canvas, views/ has the markup, and words.stet has the
phrases. A change to the physics or to rules/course.stet changes what each course number means,
and the fingerprints in rules/course.tests then fail. Notes, copied text and the canvas's words
leave by the ports Speaker, Copier and Lettering, where tests can fake the browser.
state/gesture.stet hears every press first, and calls off those that weren't meant. A slider has to
be views/slider.stet's, since the browser's own is moved by a scroll.

The page uses Stet's look, icons, dialogs, toasts, tooltips, shortcuts and data table. It leaves out
extra/gestures, which pans and zooms a whole picture, since the range stays still and a drag holds
one marker. It leaves out extra/undo, since a guess is at most three markers that can be dragged
back, and widgets/range_slider, which has two thumbs where a weight or an aim needs one.
