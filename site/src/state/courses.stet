// Starting a course, and passing one on to a friend.
import browser
import router
import widgets/dialog
import widgets/toasts
import ../rules/course { CourseNumber, course_count }
import ../rules/game { Game }
import ../words
import ./playback
import ./session
import ./sheets

// A link such as /?course=42 invites the player to that course.
pub live invitation = read_course(router.query("course"))

fn read_course(text: Text?) -> CourseNumber? { CourseNumber.of(try text?.to_int()) }

// A new player sees the first screen before the course that they're invited to.
task follow_invitation {
  number = @invitation else return
  if not session.has_begun { return }
  if number != session.course_number { await leave_for(number, "Play course {number}?") }
  router.replace("/")
}

pub fn tee_off() {
  await leave_for(@invitation else (1 + Random.below(course_count)), "Start a new course?")
  router.replace("/")
  Window.focus("hit")
}

pub action start_another() {
  skip if running

  // This counts on from the present course, so it never picks that one again.
  number = (session.course_number + Random.below(course_count - 1)) % course_count + 1
  await leave_for(number, "Start a new course?")
}

fn leave_for(number: CourseNumber, question: Str) {
  // The answer is obeyed, and covers only the game that the question was about.
  claim before session.start(_, given_up) { last may_leave(playing: given_up) returned true }
  claim after may_leave(_, _) returned true { session.start(number: number) called }

  playing = copy session.current
  if not await may_leave(playing, question) { return }
  if session.start(number, playing) {
    playback.finish()
    sheets.close()
  }
}

fn may_leave(playing: Game, question: Str) -> Bool {
  claim result == (nothing_to_lose(playing: playing) returned true or dialog.confirm returned true)

  if nothing_to_lose(playing) { return true }
  await dialog.confirm(
    question,
    detail: "You're on hole {playing.hole} of course {playing.course}, and will lose that card.",
    accept: "Give up this card",
    decline: "Keep playing",
    is_destructive: true,
  )
}

fn nothing_to_lose(playing: Game) -> Bool {
  claim result
    == (playing.card.size == 9
      or (playing.card.is_empty() and playing.markers.is_empty() and playing.volleys_used == 0))

  playing.is_untouched() or playing.is_over()
}

pub action share() {
  skip if running

  link = "{window.location.origin}{window.location.pathname}?course={session.course_number}"
  if await Clipboard.write("{words.boast(session.current)}\n{link}") {
    toasts.show("Copied. The link opens these same nine holes.", kind: :success)
  } else {
    toasts.show("This browser wouldn't copy it. The link is {link}", kind: :error, duration: 0s)
  }
}
