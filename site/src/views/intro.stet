// The panel that a new player sees first.
import icons { Icon }
import ../paint/demo { Step }
import ../state/courses
import ../state/welcome

table Lesson | step: Step | title: Str | detail: Str {
  watch      | :watch     | "Watch"    | "Glowing balls swerve toward something too dark to see. They leave no trails."
  mark       | :mark      | "Mark"     | "Put a marker where you think it is, and size it to match its weight."
  compare    | :compare   | "Compare"  | "The lights come on, and the same shots fly past the real thing and your guess."
}

pub view Intro() {
  <hgroup>
    <p class="eyebrow">
      if courses.invitation is some(number) {
        "You're challenged to course {number}"
      } else {
        "Nine holes at a range in space"
      }
    </p>
    <h2>"Something out there is bending the shots."</h2>
  </hgroup>
  <button class="hit" on.click={await courses.tee_off()}>
    "Tee off"<Icon name={icons.arrow_right}/>
  </button>
  <ol class="lessons">
    for lesson in Lesson.all {
      <li class.current={lesson.step == welcome.step}><b>{lesson.title}</b>" {lesson.detail}"</li>
    }
  </ol>
}
