// The game that's being played. It's saved at every move, and is the same in every tab.
import storage
import ../rules/aim { Aim }
import ../rules/course { CourseNumber, round_at }
import ../rules/game { Game }
import ../rules/lineup { Lineup }
import ../rules/range { Mass }
import ./consent { Consent }

live saved = storage.slot("game", Game(1))

pub live has_begun = @saved.found is not none
pub live current = @saved.value
pub live is_guessing = @has_begun and not @current.is_locked()

// These two are apart so that the round is laid out again only when one of them changes.
pub live course_number = @current.course
pub live hole = @current.hole
pub live round = round_at(@course_number, @hole)

pub fn start(number: CourseNumber, consent: Consent) -> Bool {
  @saved.change(it => game.start_over(edit it, number, consent.given_up))
}

// It takes one of these to hit the balls in the dark, and it says which of them were paid for.
pub check CountedVolley { pub lineup: Lineup }

pub fn use_volley() -> CountedVolley? {
  if not @saved.change(it => it.use_volley()) { return none }
  CountedVolley { lineup: :all(@current.own_balls) }
}

pub fn hit_own(ball: Aim) -> CountedVolley? {
  (aimed_course, aimed_hole) = (@course_number, @hole)
  if not @saved.change(it => it.hit_own(ball, aimed_course, aimed_hole)) { return none }
  CountedVolley { lineup: :alone(@current.own_balls.size - 1, ball) }
}

pub fn put_marker(index: Int, marker: Mass) { @saved.change(it => it.put_marker(index, marker)) }
pub fn remove_marker(index: Int) { @saved.change(it => it.remove_marker(index)) }
pub fn lock_in() -> Bool { @saved.change(it => it.lock_in()) }
pub fn next_hole() { @saved.change(it => it.next_hole()) }
