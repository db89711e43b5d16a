# Find the Dark Asteroid

A game of nine holes at a driving range in space, where the asteroids are too dark to see. Watch
the golf balls curve, and mark the position and weight of whatever bent them.

1. **Hit the balls.** They leave no trails. A hole gives you three to five volleys, all the same.
2. **Mark.** Press the range to put down a marker, drag it to move it, and pull its knob to set its
   weight. In any volleys that are left, a blue ring flies with each ball, pulled only by your
   markers.
3. **Lock in your guess.** The lights come on, and the shots are replayed through both arrangements,
   with a pink dot where each pair of flights parts company.

Hole 3 adds a second asteroid, and hole 7 a third. The game is saved in the browser as you go. There
are 9,999 courses, and a link such as `/?course=42` gives a friend the same one. It works with a
mouse, a finger or the keyboard, and `?` shows the scoring and the keys.

It's written in Stet, whose pages are experimental. It has only been tried in Chromium.

    stet run --watch        # serves it at http://127.0.0.1:8080, with Node 22.15 or later
    stet prove              # proves the claims
    stet test               # runs the tests, most of the page's in Chromium
    slow/every_course.sh    # checks every hole of every course
    stet release            # writes the site to site/dist

## The rules, and how they're kept

**Real and guessed flights use identical launches and the same physics.** It's proved that a shot's
two flights are one function of that same shot, given the asteroids for one and the markers for the
other, and that both start on its tee. It's also proved that a parting is the first moment at which
the two are over 10 yards apart. Measuring that gap and that the function behaves like gravity are
only tested, and so is that a true guess stays with the real flights in whichever order its markers
were placed.

**Markers are paired one to one with asteroids, in the way that best favors the player.** It's
proved that each marker and each asteroid is used once, that no other pairing earns more points, and
that the card gets the average of those points, rounded down. It's proved too that only an exact
marker earns 100, that one that's no further off in position or weight never earns less, and that
more points never mean a worse grade. Measuring how far off a marker is, the exact points in
between, the grades' limits, and that a tie goes to the nearer pairs are only tested.

**A round is used only if every asteroid visibly bends at least one shot.** Here that means that
some ball:

- passes within 200 yards of it, and is pulled harder there by it than by the rest together,
- turns toward it by 15° or more within 1⅓ seconds, all of that on the range, and
- gets at least 40 yards to one side of where it would have been without it.

This is checked each time that a round is made, and it's proved that no round can exist without
passing the check. The check's own geometry is only tested, and so is that a fair round is always
found. slow/every_course.sh lays out all 89,991 holes, and confirms by a separate measure that a
ball curves near each asteroid and that none hits one.

**A guess is final.** It's proved that no move in a game changes a locked guess or a score that's on
the card, that a guess is locked in only with a marker for each asteroid, and that a hole's count of
volleys never passes its allowance.

**The page itself is only tested.** Page tests read back the scores and lists, and sample the canvas
for balls, markers, rocks, trails and partings. They check that a ball leaves no trail and that an
asteroid is unseen until the guess is locked in. They also try interrupted drags, two tabs, reloads,
full storage and a small phone. The words that are painted on the canvas were only checked by eye,
and nobody has listened to the sounds.

## Choices where the brief is silent

- A ball never collides. Real shots are aimed to miss the rocks, and a guessed one passes through a
  marker. A ball ends at the edge of the range, or after seven seconds.
- A reload doesn't give back a volley, even one that it cut short.
- The asteroids are worked out in the browser, so the scores are on the honor system.

## The code

In site/src, rules/ has the physics, the courses and the scoring, with no vars or views. state/ has
what the page remembers, paint/ draws the canvas, views/ has the markup, and words.stet has the
phrases. A change to the physics or to rules/course.stet changes what each course number means.

The page uses Stet's look, icons, dialogs, toasts, tooltips, shortcuts and data table. It leaves out
extra/gestures, which pans and zooms a whole picture, since the range stays still and a drag holds
one marker. It leaves out extra/undo, since a guess is at most three markers that can be dragged
back.
