# Find the Dark Asteroid

This is a game of nine holes at a driving range in space, where the asteroids are too dark to see.
You watch golf balls curve, and mark the position and weight of whatever bent them. It's a web page
that works with a mouse, a finger or the keyboard.

## Play a hole

Start it with `stet run --watch`, which needs Node 22.15 or later. Then, in a window that's wider
than it's tall:

1. Open http://127.0.0.1:8080/?course=42 and press **Tee off**. If you've played before, use a
   private window, so that your saved game isn't in the way.
2. Press **Hit the balls**, and watch them swerve toward something far down the range.
3. Press A to add a marker. Hold the right arrow until the panel says "700 yd out, center", and
   press the period ten times to make it 60 Mt (megatons).
4. Hit the balls again. A blue ring now flies with each ball, pulled only by your marker, and the
   panel then says "Rings that stayed on: 4 of 4".
5. Press **Lock in my guess**. The lights come on, and the shots are replayed past both the asteroid
   and your marker. You were 17 yards short and 8 Mt light, so you score **77 of 100**, a birdie.

You can also press the range to put down a marker, drag it to move it, and pull its knob to set its
weight. Press `?` for the grades and all the keys.

## The rules

After each rule comes how it's kept. *Proved* means that the compiler has shown it for every input.
Anything that isn't called proved is only tested.

### Courses

**A course number always means the same nine holes.** There are 9,999 courses, and a link gives a
friend the same one. Hole 3 adds a second asteroid, and hole 7 a third. The tests compare
fingerprints of 303 courses, natively and as JavaScript, and slow/every_course.sh compares them all
natively.

**A hole is used only if every asteroid visibly bends at least one shot.** Some ball has to:

- pass within 200 yards of it, and be pulled harder there by it than by the rest together,
- turn toward it by 15° or more within 1⅓ seconds, all of that on the range, and
- get at least 40 yards to one side of where it would have been without it.

Those numbers are checked as each hole is made, and it's proved that none can exist without meeting
them. The sums for an angle, a distance and a pull are only tested, as is that a fair hole is always
found. The tests measure courses 1 to 40 and a sample of the rest with their own geometry, and
slow/every_course.sh measures every hole.

### Flights

**Real and guessed flights use identical launches and the same physics.** That's proved, and so is
that the drawing code is given those very flights. It's only tested that the physics is Newton's
gravity, and that the order of the markers doesn't matter.

**A ball never collides.** The machine's shots are aimed to miss the rocks, an own ball passes
through one without a sign, and a ring passes through a marker. A flight ends at the edge of the
range, or after seven seconds.

**A shot parts when its ball and ring, both still flying, are first over 10 yards apart.** Otherwise
it stays together. That's proved, to a sixtieth of a second. It's only tested that the replay's list
and its numbered pink dots show that parting.

**Balls leave no trails, and the asteroids are unseen, until you lock in.** It's proved that the
lights are on just then, and that the code that draws trails, rocks and shots' numbers never runs in
the dark, and in the light is given every asteroid. That nothing else gives them away is only
tested, by comparing the dark range with another course's.

### Volleys

**A hole gives three volleys, or four with two asteroids, or five with three.** The machine hits the
same shots in each, and a volley keeps the shots that it began with. It's proved that a hole never
gives more, that no move gives one back, that a volley starts only with leave from the code that
saves the game, and that the replay's controls do nothing in the dark. It's only tested that each
hit takes a volley off, that a reload doesn't give back even one that it cut short, and that a
replay stops when the hole changes.

**A volley may be paused, but not studied.** It waits behind the help or the scorecard, or in a
hidden tab, and then goes on from where it stopped. It's proved that in the dark, balls and rings
are drawn only while a volley is under way with neither dialog open, and that a pause doesn't hide
them in the replay or the demo. The waiting is only tested, as is that a pause wipes them from the
range with their glows, their lines and the machine's flash.

**As a volley ends, the panel counts the rings that stayed on.** The count is of the balls that it
hit, over their whole flights, with the markers as they then stand. It's proved to be the number
that the replay would say stay together, to cost no volley or points, and to be given just when the
volley was paid for, there's a marker and the guess isn't locked.

When the line comes and goes is only tested. It's marked for a screen reader to announce, and moving
the markers afterward doesn't change it. It stays until any tab hits, locks in, or changes hole or
course, though a volley that's already flying when another tab hits still gets its line. It shows
only in the tab that flew the volley, is hidden while you aim, and is dropped by a reload.

### A ball of your own

**You may spend any volley but the first on a ball of your own,** which costs no points. It's proved
that each takes exactly one volley, and is accepted just when the game is still on that hole,
unlocked, with a volley used and one left. It's only tested that a ball whose save is lost to
another tab's is called off at no cost.

**Aiming is free.** "Aim my own ball", or B, is offered once nothing is flying. An aim is a tee from
50 to 550 yards across, an angle up to 30° left or right, and a speed from 120 to 300 yards a
second, each of which its − and + change by one. The arrows across the range move the tee, those
along it set the speed, and the comma and period turn the machine. A hole starts at 300, straight
and 200, and keeps the last aim until a reload. While you aim, you can't change a marker, hit a
volley or lock in. Aiming ends when you hit or cancel, or when another tab spends the last volley,
locks in, or changes hole or course.

**Aiming tells you nothing about the asteroids.** It's proved that the range is then drawn from only
your aim and your markers, and that the dashed blue line, which shows at no other time, is that
aim's whole flight through those markers. It's only tested that the panel gives nothing away, and
that nothing sounds.

**Once hit, your ball never changes.** It flies alone, as a violet diamond. It's then numbered after
the machine's shots, and is hit in each later volley and in the replay, where its trail is violet. A
new hole has none, and nor has a game that was saved before there were any. It's proved that no move
on a hole changes or removes one, that the replay flies every one, and that a volley flies just
those that were listed for it. It's only tested that the right ones are listed, and that a ball
leaves at its aim's angle and speed.

### Scoring

**A marker earns up to 100 points,** which fall evenly to nothing at 160 yards off, and to half at
30 Mt off. Those sums are proved, as are the points that each grade needs. Only an exact marker earns
100, a better one never earns less, and more points never mean a worse grade. Adding up a card is
only tested.

**Markers are paired one to one with asteroids, in the way that best favors you.** A tie goes to the
nearer pairs, and the hole's score is the pairs' average, rounded down. All of that is proved.

**A guess is final.** It's proved that you can lock in just when you have a marker for each
asteroid, that the replay uses the guess that was scored, that no move changes a locked guess or a
score, and that each move that's allowed takes effect.

**A card isn't lost unless you give it up.** The game is saved in the browser as you go. It's proved
that a new course needs your yes, unless the game is untouched, or is finished and its scorecard is
open, and that a card is kept if another tab has played on since the question. It's only tested that
this rule is given the newest save, and that a yes does start the course.

### Presses

These are all only tested.

- When pressing a button uncovers or brings up something else, a second press on that within half a
  second and 30 pixels does nothing, by mouse or finger. A press outside a dialog, which closes it,
  counts as one on a button. A press elsewhere works at once, and the aim's − and + count every one.
- A second finger anywhere, or a turn of the screen, calls off a drag. The markers and the
  selection, or the aim, go back, and nothing more happens until the last finger lifts. The page's
  own changes of layout don't call off a drag, and the range doesn't zoom while you guess or aim.
- A tap sets a slider as the finger lifts, and a drag along it sets it as it goes. A scroll, a
  second finger or a turn leaves it as it was.
- The keys can make any guess or aim that the mouse can.

### The screen and the sound

**A marker that's added by a button or a key starts at least 75 yards from the others.** The choice
of its place is proved.

**Every word on the range is true of what it labels,** matches the panel, and is whole on the
canvas. The tests read every word of a frame, in the dark and the light, either way up.

**No shot's number overlaps another.** One that has no room on its tee stands near it, on a line
that leads there. It's proved that the places found are squares of 20 pixels, whole on the canvas
and clear of each other. It's only tested that each number gets one, on a canvas of at least 260 by
200, and is drawn there.

**At 390 by 700, the whole range, the controls and the count of rings show without scrolling.** The
range gives up height to the controls, and lies on its side if that leaves it wider than tall.

**No message covers a control in the panel.** Messages lie whole over the range, and can be
dismissed. A new one replaces the last of its kind, and otherwise the one about a refused copy stays
until it's dismissed. This is tested on seven sizes of screen.

**The range comes back by itself after the browser restarts its graphics.** test/graphics_reset.mjs
restarts Chromium's, and compares every pixel.

**The sound can be turned off,** though a note or a score's short tune that has begun plays out.
It's proved that while it's off, no note is started and the audio isn't asked to wake. The button,
and which notes are played when, are only tested.

**Suspended audio is woken, and no note is saved up for it.** It's proved that starting a volley or
a replay asks it to wake, as does playing on from a paused replay, and that a note is played only
when it has just said that it's awake. test/sleeping_audio.mjs tests that the browser is really
asked, and that the rest of a begun note is dropped.

## Limits

Where a marker is given as three numbers, they're yards out, yards across and weight.

In the game:

- Every ring can stay on for a poor guess. On course 82's hole 1, a marker at 712, 532, 56 gives
  "4 of 4" and scores 16. On course 42's hole 6, one marker at 538, 246, 94 passes for two asteroids.
- Some asteroids are faint, since the others may help with the 15°. On 335 of the 89,991 holes, one
  asteroid's own pull turns no ball by 10° in passing, and on course 5102's hole 7 it's under 7°.
- The thin pink line from a ball to its ring may stretch briefly as either fades at the edge, even
  on a shot that stays together.
- The asteroids are worked out in the browser, so the scores are on the honor system.

On some screens and keyboards:

- A double tap that slips onto a control that was there already does work that control. On a phone,
  one on "Add marker B" that slips 20 pixels up can set A's weight.
- The letter keys need a Latin layout. On a Russian one, H, A and the comma do nothing.
- The header overflows on some small phones held sideways. At 640 by 360, the help's button is off
  the screen.
- A light contrast theme makes the balls faint, since they stay pale gold on a white range.
- On a phone, the advice and the list of own balls come after the controls, and may need a scroll.

In saving:

- Only the present game is saved.
- If the browser's storage is full, the page says so and plays on, but a reload undoes every move
  since, even a locked guess.
- If two tabs save within a few milliseconds, one's move may be undone with no warning, and its
  volley or replay then flies for free.
- If a new player tees off in one tab, a link that's waiting on the first screen of another isn't
  followed until that tab is reloaded.

In what has been checked:

- The proofs stop short of the screen. They cover what the drawing code is given, and which parts
  of it run. The pixels, the panel's words, and that each button or key makes the right move and
  saves it, are only tested.
- The proofs assume that the code finishes, and that Stet's pages, which are experimental, work as
  it says they do.
- The game has been tried only in Chromium, and its audio only in headless Chromium 156 on Linux.
  Touches were emulated. Nobody has tried a real phone or a screen reader, or listened to the notes.

## Working on it

    stet prove              # proves the claims
    stet test               # runs the tests, most of the page's in Chromium
    stet test --scripts     # also runs the scripts in test/, for what a page test can't see
    slow/every_course.sh    # checks every hole of every course
    stet release            # writes the site to site/dist

The game is written in Stet, in site/src. Each file's tests are beside it, and helpers/ has the
games, presses and fakes that they share.

- rules/ has the physics, the courses and the scoring, with no vars or views. A change to the
  physics or to course.stet changes what each course number means, and the fingerprints then fail.
- state/ has what the page remembers. sight.stet decides what may be seen, and has the claims that
  keep the asteroids secret. gesture.stet hears every press first, and calls off those that weren't
  meant.
- paint/ draws the canvas, and words.stet has the phrases.
- views/ has the markup, and reads the keys and the pointer. A slider has to be slider.stet's, since
  the browser's own is moved by a scroll.

Notes, copied text and the canvas's words leave by the ports Speaker, Copier and Lettering, where
tests can fake the browser.

The page uses Stet's look, icons, dialogs, toasts, tooltips, shortcuts and data table. It leaves out
extra/gestures, which pans and zooms a whole picture, since the range stays still and a drag holds
one marker. It leaves out extra/undo, since a guess is at most three markers that can be dragged
back, and widgets/range_slider, which has two thumbs where a weight or an aim needs one.
