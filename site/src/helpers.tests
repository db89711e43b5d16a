// What the page tests share.
import json
import test_tabs { BrowserTab, TestColor, css, open_blank_tab, wait }
import ./paint/camera { Camera }
import ./rules/aim { Aim }
import ./rules/course
import ./rules/game { Game }
import ./rules/range { Mass }
import ./rules/vector { Vector }

// Long enough for any volley of the machine's shots to end, and then for one with four own balls.
pub const whole_volley = 13s
pub const longest_volley = 16s

pub fn canvas() -> Text { css("#range") }

// Opens the page with this game saved, at ten frames a second so that volleys are quick to test.
pub fn resume(saved: Game) -> BrowserTab {
  tab = open_blank_tab()
  open_saved(tab, json.encode(saved))
  tab
}

fn open_saved(tab: BrowserTab, saved: Str) {
  tab.store(:local, "game", saved)
  tab.visit("/")
  tab.set_frame_rate(10)
  wait(200ms)
}

pub fn pixel_of(tab: BrowserTab, point: Vector) -> Vector {
  box = tab.bounding_box(canvas())
  Camera { width: box.width, height: box.height }.to_screen(point)
}

pub fn color_on_range(tab: BrowserTab, point: Vector) -> TestColor {
  pixel = pixel_of(tab, point)
  tab.color_at(canvas(), pixel.x, pixel.y)
}

// Whether a real ball, or its trail, is at this point of the range.
pub fn is_gold(tab: BrowserTab, point: Vector) -> Bool {
  color = color_on_range(tab, point)
  color.a > 150 and color.r > 230 and color.g > 180
}

pub fn point_at(tab: BrowserTab, x: F64, y: F64) {
  pixel = pixel_of(tab, Vector { x, y })
  tab.point_at(canvas(), pixel.x, pixel.y)
}

pub fn click_range(tab: BrowserTab, x: F64, y: F64) {
  point_at(tab, x, y)
  tab.pointer_down()
  tab.pointer_up()
}

// A game whose first holes have been played, with these scores.
pub fn game_after(card: List<Int>, on_course: Int = 42) -> Game {
  place = `"course":` + "{on_course}" + `,"hole":` + "{card.size + 1}"
  json.decode<Game>("\{{place}," + `"card":` + json.encode(card) + "}")
}

pub fn marker_cards(tab: BrowserTab) -> List<Text> { tab.texts(css(".markers li:not(.unplaced)")) }

// A game on course 42 whose markers are each this far from their asteroids, in reverse order.
pub fn guessed(card: List<Int>, misses: [(Int, Int, Int)]) -> Game {
  var playing = game_after(card)
  for index, rock in course.round_at(42, playing.hole).asteroids.reversed() {
    (along, across, megatons) = misses[index]
    playing.put_marker(index, Mass {
      x: rock.x + along,
      y: rock.y + across,
      weight: rock.weight + megatons,
    })
  }

  playing
}

// Whether a marker, or a guessed flight's trail, is at this point of the range.
pub fn is_blue(tab: BrowserTab, point: Vector) -> Bool {
  color = color_on_range(tab, point)
  color.a > 150 and color.b > 240 and color.r < 130
}

// Whether a parting is marked at this point of the range.
pub fn is_pink(tab: BrowserTab, point: Vector) -> Bool {
  color = color_on_range(tab, point)
  color.a > 200 and color.r > 240 and color.g < 130
}

// Whether an own ball, or its trail, is within a few yards of this point of the range.
pub fn is_violet(tab: BrowserTab, point: Vector) -> Bool {
  [0.0, -5.0, 5.0].any(aside => {
    color = color_on_range(tab, point + Vector { y: aside })
    color.a > 150 and color.b > 240 and 170 < color.r < 215 and color.g < color.r - 20
  })
}

// The first hole of a course, after one volley and then these own balls.
pub fn after_a_volley(markers: [Mass], own_balls: [Aim], on_course: Int = 42) -> Game {
  var playing = Game(on_course)
  expect playing.use_volley()
  for index, marker in markers { playing.put_marker(index, marker) }
  for ball in own_balls { expect playing.hit_own(ball, on_course, 1) }
  playing
}

pub fn own_ball_list(tab: BrowserTab) -> List<Text> { tab.texts(css(".own-balls li")) }

// The line about the last volley's rings, or "" if there's none.
pub fn ring_line(tab: BrowserTab) -> Text { tab.texts(css(".rings")).join("") }

pub fn shown_aim(tab: BrowserTab) -> List<Text> { tab.texts(css(".setting b")) }
pub fn is_aiming(tab: BrowserTab) -> Bool { tab.is_visible("Hit my ball") }

pub fn aim_at(tab: BrowserTab, ball: Aim) {
  tab.click("Aim my own ball")
  for (name, number) in [("Tee", Int(ball.tee)), ("Angle", ball.angle), ("Speed", ball.speed)] {
    tab.type(name, "{number}")
  }

  // A press that came sooner, in the same place, would be taken for half of a double click.
  wait(600ms)
}

pub fn saved_game(tab: BrowserTab) -> Game { json.decode<Game>(tab.stored(:local, "game") else "") }

pub fn touch(tab: BrowserTab, x: F64, y: F64, finger: Int = 1) {
  pixel = pixel_of(tab, Vector { x, y })
  tab.finger_down(canvas(), pixel.x, pixel.y, finger: finger)
}

pub fn slide(tab: BrowserTab, x: F64, y: F64, finger: Int = 1) {
  pixel = pixel_of(tab, Vector { x, y })
  tab.finger_move(canvas(), pixel.x, pixel.y, finger: finger)
}

pub fn colors_at(tab: BrowserTab, points: [Vector]) -> List<TestColor> {
  box = tab.bounding_box(canvas())
  points.map(point => {
    pixel = Camera { width: box.width, height: box.height }.to_screen(point)
    tab.color_at(canvas(), pixel.x, pixel.y)
  })
}

// A ball's glow tints a ring that's near it, so this asks only that it be bluer than red.
pub fn has_ring(tab: BrowserTab, center: Vector) -> Bool {
  rim = List.filled_by(6, angle => Vector { x: F64(angle).cos(), y: F64(angle).sin() } * 10.0)
  colors_at(tab, rim.map(offset => center + offset))
    .any(color => color.a > 200 and color.b > color.r + 50)
}

// Opens a game just as it was saved before there were own balls.
pub fn open_old_seventh_hole(tab: BrowserTab) {
  open_saved(
    tab,
    `{"course":42,"hole":7,"card":[96,3,70,69,49,3],"markers":[{"x":690,"y":270,"weight":70},`
      + `{"x":540,"y":150,"weight":50},{"x":280,"y":250,"weight":60}],"volleys_used":1}`,
  )
}

// Course 42's first hole with its marker just right, and no volleys left.
pub fn exact_game() -> Game {
  var playing = guessed([], [(0, 0, 0)])
  for _ in 0..3 { expect playing.use_volley() }
  playing
}

// Opens a game at 390 by 700, with a touch screen.
pub fn on_a_phone(saved: Game) -> BrowserTab {
  tab = open_blank_tab()
  tab.add_touch_screen()
  tab.resize(390, 700)
  open_saved(tab, json.encode(saved))
  tab
}
