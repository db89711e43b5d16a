# Find the Dark Asteroid

A game of nine holes at a driving range in space, where the asteroids are too dark to see. Watch
the golf balls curve, and mark the position and weight of whatever bent them.

1. **Hit the balls.** They leave no trails. A hole gives you three to five volleys, and the machine
   hits the same shots in each.
2. **Mark.** Press the range to put down a marker, drag it to move it, and pull its knob to set its
   weight. In any volleys that are left, a blue ring flies with each ball, pulled only by your
   markers, and the panel then says how many rings stayed on.
3. **Test a hunch.** After the first volley, you may spend any of the others on a ball of your own.
4. **Lock in your guess.** The lights come on, and the shots are replayed through both arrangements,
   with a numbered pink dot where each pair of flights parts company.

Hole 3 adds a second asteroid, and hole 7 a third. The game is saved in the browser as you go. There
are 9,999 courses, and a link such as `/?course=42` gives a friend the same one. It works with a
mouse, a finger or the keyboard, and `?` shows the scoring and the keys.

It's written in Stet, whose pages are experimental. It has only been tried in Chromium.

    stet run --watch        # serves it at http://127.0.0.1:8080, with Node 22.15 or later
    stet prove              # proves the claims
    stet test               # runs the tests, most of the page's in Chromium
    stet test --scripts     # also lays out courses as JavaScript, and tries the real audio
    slow/every_course.sh    # checks every hole of every course
    stet release            # writes the site to site/dist

## A ball of your own

- "Aim my own ball", or B, is offered once the hole's first volley has flown, while a volley is
  left, nothing is flying and the guess isn't locked. Aiming and cancelling are free. Hitting the
  ball spends one volley and no points, and ends aiming.
- An aim is a tee from 50 to 550 yards across, an angle up to 30° left or right, and a speed from
  120 to 300 yards a second. A hole starts at 300, straight and 200, and keeps the last aim until a
  reload.
- While you aim, a dashed blue line shows the flight that your markers alone would give. Markers
  can't be changed, nor a volley hit, nor the guess locked. Aiming ends without a hit if another tab
  spends the last volley, locks in, or changes hole or course.
- The ball flies alone, and is saved with its volley. It's then one of the hole's shots, numbered
  after the machine's, and every later volley and the replay hit it too. A new hole has none, and
  nor has a game that was saved before there were any.
- In the replay, no shot's number overlaps another, at a tee or at a dot.
- At 390 by 700, the whole range and the controls for guessing or aiming show without scrolling.

## How many rings stayed on

- Once a volley's last ball and ring have gone, the panel has a line such as "Rings that stayed on:
  3 of 4", which a screen reader announces. It counts the balls that the volley hit, own balls
  included, and those whose ring was never more than 10 yards away. With no marker there's no line.
- The count is for the markers as they stand when the volley ends, over each ball's whole flight.
  So if they were moved meanwhile, it's still what the replay would say of them. Moving or removing
  them afterward doesn't change it.
- The line stays until a volley or an own ball is hit, the guess is locked in, or the hole or course
  changes, in any tab. A volley that's already flying when another tab hits still gets its line.
- It's only in the tab that flew the volley, is hidden while you aim, and is dropped by a reload.
- At 390 by 700 it shows without scrolling, with the whole range and the controls for guessing.

## The rules, and how they're kept

The proofs are about calls that return, and those about the page rest on Stet's experimental model
of vars and live values.

**Real and guessed flights use identical launches and the same physics.** It's proved that a shot's
two flights are one function of that same shot, given the asteroids for one and the markers for the
other, that both start on its tee, and that these are the flights that the page hands to the painter
for the hole in play. It's also proved that the replay flies the guess that was scored, and that a
parting is the first moment at which the two are over 10 yards apart. That the function is gravity
is only tested, tick by tick against Newton's law, and so is that a true guess stays with the real
flights in whichever order its markers were placed.

**Aiming tells you nothing about the asteroids.** It's proved that, while you aim, the painter is
handed a dark scene with no shots, made from only your aim and your markers. It's proved too that
its guide is that aim's whole flight through those markers, and that no other scene has a guide.
That the canvas and the panel then look the same on two courses, that nothing sounds, and that your
ball passes through a rock without a sign, are only tested.

**Once hit, your ball never changes.** It's proved that no move on a hole changes or removes an own
ball, and that the next hole has none. It's also proved that the replay flies the machine's shots
and then each saved ball, and a volley just the shots on its receipt, through the asteroids and the
markers alike. That a receipt lists the right balls, and that a launch has its aim's angle and
speed, are only tested.

**An own ball costs exactly one volley, and never the first.** It's proved that no move adds a ball
without taking just one volley, and that a ball is accepted just when the game is still on the hole
that it was aimed on, unlocked, with a volley used and one left. That aiming waits for the balls to
land, and shuts out the other moves, is only tested. A browser can't lock its storage, so if two
tabs hit within a few milliseconds, only one's ball is saved. The other is called off before it
leaves the tee, and costs nothing. That's only tested too.

**The count of rings is the number of shots that the replay says stay together.** It's proved that
the count is taken from the shots on the volley's receipt, flown through the hole's asteroids and
the present markers as the replay flies them. It's proved too that it counts just those with no
parting, out of them all, and that there's a count just when there's a marker, a receipt and an
unlocked guess. When the line comes and goes, and that it and the replay put those answers into the
right words, are only tested. So is its being marked as a status: no screen reader has been tried.

**The count costs no volley and no points.** The compiler sees that the code that takes it can't
reach the saved game's storage, and that only the volley's clock runs that code. That it stays the
same when the markers are moved afterward is only tested.

**Markers are paired one to one with asteroids, in the way that best favors the player.** It's
proved that each marker and each asteroid is used once, that no other pairing earns more points,
that a tie goes to the nearer pairs, and that the card gets the average of those points, rounded
down. A marker's distance, its exact points and the grades' limits are proved too, as is that only
an exact marker earns 100, that one that's no further off in position or weight never earns less,
and that more points never mean a worse grade. Adding up a card is only tested.

**A round is used only if every asteroid visibly bends at least one shot.** Here that means that
some ball:

- passes within 200 yards of it, and is pulled harder there by it than by the rest together,
- turns toward it by 15° or more within 1⅓ seconds, all of that on the range, and
- gets at least 40 yards to one side of where it would have been without it.

The 15° is the ball's whole turn, and the other asteroids may help. The main pull and the 40 yards
are the asteroid's own, and that's enough. So there's a known limit: on 335 of the 89,991 holes, one
asteroid's own pull turns no ball by as much as 10° in passing, and on course 5102's hole 7 it's
under 7°.

The rule is checked each time a round is made, and it's proved that no round can exist without
meeting it, with these very numbers. The proof shares its sums for an angle, a distance and a pull
with the check, so those are only tested, and so is that a fair round is always found. The tests
measure the rule again with their own geometry, and confirm that no ball hits a rock. They do that
for courses 1 to 40 and a sample of the rest, and slow/every_course.sh does it for all 89,991 holes.

**A course number always means the same course.** This is only tested, against fingerprints of each
hole's asteroids, its shots and where they end. The tests compare 303 courses, both natively and as
the JavaScript that players get, and slow/every_course.sh compares all 9,999 natively.

**Balls leave no trails, and the asteroids are unseen until the lights come on.** It's proved that
in a game the lights are on just when the guess is locked in, that the code that paints trails,
rocks and shots' numbers never runs in the dark, and that with the lights on every asteroid of the
hole is handed to it. What reaches the pixels is only tested, as is that no other code gives
anything away. The tests sample the dark range along the flights and at the rocks, and expect it to
look just like another course's, except in the glow of a ball. They then find each rock, trail, ring
and parting of a hole with three asteroids.

**Every word on the range is true of the thing that it labels.** Each yardage sign gives its own
distance, each weight is that of the marker or asteroid beside it, and each marker's letter and
shot's number match the panel's. This is only tested. The tests read every word of a frame and its
position as they're handed to the canvas, in the dark and the light, with the range either way up.
Other tests see that words stay inside the canvas's edges, and that a sign's ink gets there.

**No shot's number overlaps another.** It's proved that the places found for them are squares of 20
pixels that are whole on the canvas and clear of each other. That each number gets a place, on a
canvas of at least 260 by 200, and is painted there, is only tested.

**A guess is final.** It's proved that no move in a game changes a locked guess or a score that's on
the card or gives back a volley, that a guess can be locked in just when it has a marker for each
asteroid, that a hole's count of volleys never passes its allowance, and that each move that's
allowed takes effect. That the page calls the right move and saves it is only tested.

**The balls fly in the dark only for a volley that's counted.** The compiler sees that they're hit
only with the receipt that counting a volley gives, and it's proved that the replay's controls do
nothing until the guess is locked in. That the receipt is given only when a volley is taken off the
saved game, and that a replay stops when the hole changes, are only tested.

**A volley may be paused, but not studied.** The help and the scorecard pause it, and in the dark
its balls, glows, rings and lines are hidden until it goes on. It also waits while its tab is
hidden. It's proved that, until the guess is locked in, the code that paints balls and rings runs
only while a volley is under way with neither dialog open, and that no pause or dialog stops it in
the replay or the demo. That the canvas is then wiped of them and of the machine's flash, and that a
volley goes on from just where it stopped, are only tested.

**A card isn't lost unless the player gives it up.** The compiler sees that a course is started only
with consent. It's proved that consent comes only from a yes, unless the game is untouched, or is
finished and its scorecard is open. It's proved too that a new course replaces only an untouched
game or the very one that was given up, so a card is kept if another tab has played on since the
question. That this rule is given the newest save, and that a yes does start the course, are only
tested.

**The sound can be turned off.** It's proved that no note is started while it's off, and that the
audio isn't then asked to wake. A note that has begun, or the rest of a score's short tune, plays
out. The button, and which notes are played when, are only tested. Nobody has listened to them.

**Suspended audio is woken, and no note is saved up for it.** With the sound on, each hit, lock-in
or replay asks the browser to wake it. Until it does, notes are dropped, and so is the rest of any
that it had begun. It's proved that starting a volley or a replay asks, as does playing on from a
paused replay, and that a note is handed over only when the audio has just said that it's awake.
That the browser is really asked, and that begun notes are cut off, are only tested, by
test/sleeping_audio.mjs. **This has been tried only in headless Chromium 156 on Linux,** where that
script suspends the real audio, acts out the refusals and measures the signal. It hasn't been tried
in Safari or Firefox, or on a phone.

**No message covers a control in the panel.** Messages lie over the range, whole, and can be
dismissed. A new one replaces the last of its kind, so they don't pile up, and otherwise the one
about a refused copy stays until it's dismissed. This is only tested, on seven sizes of screen.

**The rest of the page is only tested.** Page tests read back the scores and lists. They also try
interrupted drags, double clicks, two tabs, reloads, full storage and a small phone, that the
controls fit at 390 by 700, and that the keys can make any guess or aim that the mouse can.

## Rules where the brief is silent

- A ball never collides. The machine's shots are aimed to miss the rocks, an own ball passes through
  one, and a guessed one passes through a marker. A ball ends at the edge of the range, or after
  seven seconds.
- A marker that's added by a button or a key starts at least 75 yards from the others.
- A reload doesn't give back a volley, even one that it cut short.
- A volley keeps the shots that it began with, even if another tab hits an own ball meanwhile.
- Own balls are violet diamonds, with violet trails. The − and + beside each of the aim's sliders
  change it by one. While aiming, the arrows across the range move the tee, those along it set the
  speed, and the comma and period turn the machine.
- A shot's number that has no room on its tee stands near it, on a line that leads there.
- On a phone, the advice and the list of own balls come after the controls, and may need a scroll.
  The range gives up height to the controls, and lies on its side if that leaves it wider than tall.
- Only the present game is saved. New course replaces a finished card that's in view without asking.
- If a new player tees off in one tab, a link that's waiting on the first screen of another isn't
  followed until that tab is reloaded.
- The asteroids are worked out in the browser, so the scores are on the honor system.

## The code

In site/src, rules/ has the physics, the courses and the scoring, with no vars or views. state/ has
what the page remembers, paint/ draws the canvas, views/ has the markup, and words.stet has the
phrases. A change to the physics or to rules/course.stet changes what each course number means,
and the fingerprints in rules/course.tests then fail. Notes, copied text and the canvas's words
leave by the ports Speaker, Copier and Lettering, where tests can fake the browser.

The page uses Stet's look, icons, dialogs, toasts, tooltips, shortcuts and data table. It leaves out
extra/gestures, which pans and zooms a whole picture, since the range stays still and a drag holds
one marker. It leaves out extra/undo, since a guess is at most three markers that can be dragged
back, and widgets/range_slider, which has two thumbs where a weight or an aim needs one.
