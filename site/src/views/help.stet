// The rules, for someone who wants all of them.
import widgets/shortcuts
import ../rules/scoring { Grade, reach, weight_reach }
import ../words
import ./keys
import ./notice { Notice }

pub view Help() {
  <Notice label="How to play" eyebrow="Find the Dark Asteroid" title="How to play">
    <p>
      "Each hole hides one, two or three asteroids, and every one of them bends at least one ball. "
      "You get a few volleys to watch, which are all the same."
    </p>
    <p>
      "Press the range to put down a marker. Drag it to move it, and pull its knob to set its "
      "weight in megatons (Mt). A blue ring then flies with each ball, pulled by your markers in "
      "place of the asteroids. If your guess is right, the rings never leave the balls."
    </p>
    <h3>"Scoring"</h3>
    <p>
      "A marker earns up to 100 points, which fall to nothing at {reach} yards off. A wrong weight "
      "costs up to half of them, at {weight_reach} Mt off. Markers are paired with asteroids in "
      "whichever way scores best, and the hole's score is their average."
    </p>
    <ul class="grades">
      for grade in Grade.all {
        <li>
          <b class="result grade-{grade.name}">{words.result(grade)}</b>
          " from {grade.least_points}"
        </li>
      }
    </ul>
    <h3>"Keys"</h3>
    <shortcuts.Sheet commands={keys.all}/>
  </Notice>
}
