import test_tabs { BoundingBox, BrowserTab, css, wait }
import ../helpers/fakes { WillingCopier }
import ../helpers/games { guessed }
import ../helpers/tabs { resume }
import ./copier { Copier }

with test_tabs, Copier = WillingCopier {}

fn copy_a_challenge(tab: BrowserTab) {
  for button in ["Scorecard", "Copy a challenge", "Close"] {
    tab.click(button)
    wait(600ms)
  }
}

fn controls(tab: BrowserTab) -> List<BoundingBox> {
  tab.bounding_boxes(css(".panel button, .panel input"))
}

fn is_whole(box: BoundingBox, width: Int, height: Int) -> Bool {
  0.0 <= box.x <= F64(width) - box.width and 0.0 <= box.y <= F64(height) - box.height
}

// Looks with the panel scrolled to its top, and then to its end.
fn expect_message_clear(tab: BrowserTab, width: Int, height: Int) {
  for distance in [-2000.0, 2000.0] {
    tab.scroll_by(css(".panel .markers"), 0.0, distance)
    message = tab.bounding_box(css(".toast"))
    expect is_whole(message, width, height) and not tab.overflows_horizontally(css(".toast"))
    expect controls(tab).filter(control => control.overlaps(message)) == []
  }
}

test "the message that a challenge was copied leaves Lock in free to press" {
  set_time_limit(120s)
  (width, height) = each((1280, 800), (390, 700), (800, 360))
  tab = resume(guessed([], [(0, 0, 0)]))
  tab.resize(width, height)
  copy_a_challenge(tab)
  expect_message_clear(tab, width, height)
  tab.click("Lock in my guess")
  expect tab.is_visible("100 of 100 points")
  expect tab.is_visible("Copied. The link opens these same nine holes.")
  tab.click("Dismiss")
  wait(1s)
  expect tab.count(css(".toast")) == 0
}

test "the message about a refused copy stays until it's dismissed, and is never in the way" {
  set_time_limit(120s)
  (width, height) = each((1280, 800), (390, 700), (800, 360))
  tab = resume(guessed([], [(0, 0, 0)]))
  tab.resize(width, height)
  tab.set_frame_rate(2)
  Copier.write.answer_next(:refused)
  copy_a_challenge(tab)
  for button in ["Lock in my guess", "Next hole"] {
    wait(15s)
    expect_message_clear(tab, width, height)
    tab.click(button)
  }

  expect tab.is_visible("Hole 2 of 9") and tab.has_text(css(".toast"), "/?course=42")
  tab.click("Dismiss")
  wait(1s)
  expect tab.count(css(".toast")) == 0
}

// On a tall screen, the top of the panel may have scrolled out of sight under the stage.
fn panel_in_sight(tab: BrowserTab) -> BoundingBox {
  (panel, stage) = (tab.bounding_box(css(".panel")), tab.bounding_box(css(".stage")))
  hidden = if panel.overlaps(stage) { stage.y + stage.height - panel.y } else { 0.0 }
  BoundingBox { ..panel, y: panel.y + hidden, height: panel.height - hidden }
}

fn expect_panel_clear(tab: BrowserTab, width: Int, height: Int) {
  for distance in [-2000.0, 150.0, 2000.0] {
    tab.scroll_by(css(".panel .markers"), 0.0, distance)
    panel = panel_in_sight(tab)
    shown = tab.bounding_boxes(css(".toast, #notices"))
    for index, message in shown {
      expect not shown[..index].any(other => other.overlaps(message))
      expect is_whole(message, width, height) and not message.overlaps(panel)
    }
  }
}

test "on any screen, messages of every kind stay whole and off the panel, however many there are" {
  set_time_limit(240s)
  (width, height) =
    each((1280, 800), (800, 360), (580, 320), (568, 320), (768, 1024), (390, 700), (320, 568))
  tab = resume(guessed(List.filled(8, 50), List.filled(3, (0, 0, 0))))
  tab.resize(width, height)
  tab.set_frame_rate(2)
  for is_refused in [true, true, true, true, false, false, false] {
    if is_refused { Copier.write.answer_next(:refused) }
    tab.press_in(css(".strip"), "enter")
    tab.press_in("Copy a challenge", "enter")
    tab.click("Close")
    wait(600ms)
  }

  tab.set_storage_full(true)
  for key in ["h", "l"] {
    tab.press(key)
    wait(600ms)
    expect ["Copied.", "wouldn't copy", "couldn't be saved"].all(
      said => tab.screen().contains(said)
    )
    expect not tab.overflows_horizontally(css(".toasts, .toast, #notices"))
    expect_panel_clear(tab, width, height)
  }
}
