// The scores so far: a strip of them for the header, and the whole card in a dialog.
import fields { Fields }
import icons { Icon }
import extra/data_table
import ../rules/course { hole_count }
import ../rules/scoring { Points, grade_of, total_to_par }
import ../state/courses
import ../state/session
import ../state/sheets
import ../words
import ./notice { Notice }

live card = session.current.card
live total = words.to_par(total_to_par(@card))

pub view ScoreStrip() {
  <button
    class="plain strip"
    aria-label="Scorecard"
    data-tip="Scorecard"
    on.click={sheets.open(:scorecard)}
  >
    for hole in 1..=hole_count {
      if @card.get(hole - 1) is some(points) {
        grade = grade_of(points)
        <span class="hole played grade-{grade.name}">{words.to_par(grade.to_par)}</span>
      } else {
        <span class="hole" class.current={hole == session.hole}>"{hole}"</span>
      }
    }
    <b class="total">{@total}</b>
  </button>
}

pub view Scorecard() {
  live is_over = session.current.is_over()

  <Notice label="Scorecard" eyebrow="Course {session.course_number}" title={words.standing(@card)}>
    <Holes/>
    <footer>
      <button on.click={courses.share()}><Icon name={icons.share_2}/>"Copy a challenge"</button>
      <button class.primary={@is_over} on.click={courses.start_another()}>"New course"</button>
    </footer>
  </Notice>
}

data Line { hole: Int, points: Points }
Line is Fields

view Holes() {
  live lines =
    List.filled_by(@card.size, index => { Line { hole: index + 1, points: @card[index] } })

  live columns = [
    data_table.column("hole", "Hole", sortable: false, width: 52),
    data_table.column("points", "Points", sortable: false, width: 72),
    data_table.column("result", "Result", sortable: false, width: 150, has_data: false),
  ]
  live table = data_table.table(@lines, line => "{line.hole}", @columns, is_paged: false)

  <data_table.Table
    table={@table}
    label="Holes played"
    empty="Lock in a guess, and its score will show here."
    cards={false}
  >
    view cell(line, field) {
      grade = grade_of(line.points)
      if field == "result" {
        <b class="result grade-{grade.name}">{words.result(grade)}</b>
      } else {
        {@table.cell_text(line, field)}
      }
    }
  </data_table.Table>
}
