// The rules, for someone who wants all of them.
import widgets/shortcuts
import ../rules/scoring { Grade, reach, weight_reach }
import ../words
import ./keys
import ./notice { Notice }

pub view Help() {
  <Notice label="How to play" eyebrow="Find the Dark Asteroid" title="How to play">
    <p>
      "Each hole hides one, two or three asteroids, and every one of them bends at least one ball. "
      "You get a few volleys to watch, and the machine hits the same shots in each."
    </p>
    <p>
      "Press the range to put down a marker. Drag it to move it, and pull its knob to set its "
      "weight in megatons (Mt). A blue ring then flies with each ball, pulled by your markers in "
      "place of the asteroids. If your guess is right, the rings never leave the balls. After a "
      "volley, the panel says how many rings stayed on, which means that they were never more than "
      "10 yards from their balls while both were flying. If a ball and its ring haven't parted by "
      "the time either one ends, they stay together, in the replay too."
    </p>
    <h3>"A ball of your own"</h3>
    <p>
      "After a hole's first volley, you can aim a ball to test a hunch. Drag the machine to its tee, "
      "press the range to point it, and set its speed. The dashed blue line shows where your markers "
      "alone would take it."
    </p>
    <p>
      "Aiming is free. Hitting your ball costs one volley and no points. It flies alone, as a violet "
      "diamond, and then joins the machine's shots in that hole's later volleys and its replay."
    </p>
    <h3>"Scoring"</h3>
    <p>
      "A marker earns up to 100 points, which fall to nothing at {reach} yards off. A wrong weight "
      "costs up to half of them, at {weight_reach} Mt off. Markers are paired with asteroids in "
      "whichever way scores best, and the hole's score is their average."
    </p>
    <ul class="grades">
      for grade in Grade.all {
        <li>
          <b class="result grade-{grade.name}">{words.result(grade)}</b>
          " from {grade.least_points}"
        </li>
      }
    </ul>
    <h3>"Keys"</h3>
    <shortcuts.Sheet commands={keys.all}/>
    <h3>"Keys while aiming"</h3>
    <shortcuts.Sheet commands={keys.while_aiming}/>
  </Notice>
}
