// Starting a course, and passing one on to a friend.
import browser
import router
import ../rules/course { CourseNumber, course_count }
import ../words
import ./consent
import ./copier { Copier }
import ./messages
import ./playback
import ./session
import ./sheets

// A link such as /?course=42 invites the player to that course.
pub live invitation = read_course(router.query("course"))

fn read_course(text: Text?) -> CourseNumber? { CourseNumber.of(try text?.to_int()) }

// A new player sees the first screen before the course that they're invited to.
task follow_invitation {
  number = @invitation else return
  if not session.has_begun { return }
  if number != session.course_number { await leave_for(number, "Play course {number}?") }
  router.replace("/")
}

pub fn tee_off() {
  await leave_for(@invitation else (1 + Random.below(course_count)), "Start a new course?")
  router.replace("/")
  Window.focus("hit")
}

pub action start_another() {
  skip if running

  // This counts on from the present course, so it never picks that one again.
  number = (session.course_number + Random.below(course_count - 1)) % course_count + 1
  await leave_for(number, "Start a new course?")
}

fn leave_for(number: CourseNumber, question: Str) {
  agreed = await consent.ask(copy session.current, question) else return
  if session.start(number, agreed) {
    playback.finish()
    sheets.close()
  } else {
    messages.show("Another tab has played on, so its card has been kept.")
  }
}

pub action share() {
  skip if running

  link = "{window.location.origin}{window.location.pathname}?course={session.course_number}"
  if await Copier.write("{words.boast(session.current)}\n{link}") is :copied {
    messages.show("Copied. The link opens these same nine holes.", kind: :success)
  } else {
    messages.show("This browser wouldn't copy it. The link is {link}", kind: :error, duration: 0s)
  }
}
