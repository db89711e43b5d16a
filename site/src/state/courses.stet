// Starting a course, and passing one on to a friend.
import browser
import router
import widgets/dialog
import widgets/toasts
import ../rules/course { CourseNumber, course_count }
import ../words
import ./playback
import ./session
import ./sheets

// A link such as /?course=42 invites the player to that course.
pub live invitation = read_course(router.query("course"))

fn read_course(text: Text?) -> CourseNumber? { CourseNumber.of(try text?.to_int()) }

// A new player sees the first screen before the course that they're invited to.
task follow_invitation {
  number = @invitation else return
  if not session.has_begun { return }
  if number != session.course_number and await may_leave("Play course {number}?") { begin(number) }
  router.replace("/")
}

pub fn tee_off() {
  begin(@invitation else (1 + Random.below(course_count)))
  router.replace("/")
  Window.focus("hit")
}

pub action start_another() {
  skip if running

  // This counts on from the present course, so it never picks that one again.
  number = (session.course_number + Random.below(course_count - 1)) % course_count + 1
  if await may_leave("Start a new course?") { begin(number) }
}

fn may_leave(question: Str) -> Bool {
  claim if result {
    nothing_to_lose() returned true or dialog.confirm returned true
  }

  if nothing_to_lose() { return true }
  detail =
    "You're on hole {session.hole} of course {session.course_number}, and will lose that card."
  await dialog.confirm(
    question,
    detail: detail,
    accept: "Give up this card",
    decline: "Keep playing",
    is_destructive: true,
  )
}

fn nothing_to_lose() -> Bool {
  spec playing = session.current
  claim result
    == (playing.card.size == 9
      or (playing.card.is_empty() and playing.markers.is_empty() and playing.volleys_used == 0))

  session.current.is_untouched() or session.current.is_over()
}

fn begin(number: CourseNumber) {
  playback.finish()
  session.start(number)
  sheets.close()
}

pub action share() {
  skip if running

  link = "{window.location.origin}{window.location.pathname}?course={session.course_number}"
  if await Clipboard.write("{words.boast(session.current)}\n{link}") {
    toasts.show("Copied. The link opens these same nine holes.", kind: :success)
  } else {
    toasts.show("This browser wouldn't copy it. The link is {link}", kind: :error, duration: 0s)
  }
}
