// Asking before a card is lost.
import widgets/dialog
import ../rules/game { Game }
import ./sheets

// It takes one of these to start a course, and only `ask` makes them. So the answer can't be
// ignored, and it covers just the game that the question was about.
pub check Consent { pub given_up: Game }

pub fn ask(playing: Game, question: Str) -> Consent? {
  claim if result is some(consent) {
    consent.given_up == playing
      and (nothing_to_lose(playing: playing) returned true or dialog.confirm returned true)
  }

  if nothing_to_lose(playing) { return Consent { given_up: playing } }
  progress = if playing.is_over() { "You've finished" } else { "You're on hole {playing.hole} of" }
  is_given_up = await dialog.confirm(
    question,
    detail: "{progress} course {playing.course}, and will lose that card.",
    accept: "Give up this card",
    decline: if playing.is_over() { "Keep this card" } else { "Keep playing" },
    is_destructive: true,
  )

  if is_given_up { Consent { given_up: playing } } else { none }
}

fn nothing_to_lose(playing: Game) -> Bool {
  // A finished card goes unasked only while the player is looking at it.
  claim result
    == ((playing.card.size == 9 and sheets.shown == :scorecard)
      or (playing.card.is_empty() and playing.markers.is_empty() and playing.volleys_used == 0))

  playing.is_untouched() or (playing.is_over() and sheets.shown == :scorecard)
}
