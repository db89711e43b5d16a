// Opening the page with a game saved, and reading back its save and its panel.
import json
import test_tabs { BrowserTab, css, open_blank_tab, wait }
import ../rules/game { Game }

// Long enough for any volley of the machine's shots to end, and then for one with four own balls.
pub const whole_volley = 13s
pub const longest_volley = 16s

// A tab with no page yet, at 390 by 700.
pub fn phone(has_touch_screen: Bool = true) -> BrowserTab {
  tab = open_blank_tab()
  if has_touch_screen { tab.add_touch_screen() }
  tab.resize(390, 700)
  tab
}

// Opens the page with this text saved, at ten frames a second so that volleys are quick to test.
pub fn open_saved(tab: BrowserTab, saved: Str) -> BrowserTab {
  tab.store(:local, "game", saved)
  tab.visit("/")
  tab.set_frame_rate(10)
  wait(200ms)
  tab
}

pub fn resume(saved: Game) -> BrowserTab { open_saved(open_blank_tab(), json.encode(saved)) }
pub fn on_a_phone(saved: Game) -> BrowserTab { open_saved(phone(), json.encode(saved)) }

pub fn saved_game(tab: BrowserTab) -> Game { json.decode<Game>(tab.stored(:local, "game") else "") }

pub fn marker_cards(tab: BrowserTab) -> List<Text> { tab.texts(css(".markers li:not(.unplaced)")) }
pub fn selected_letter(tab: BrowserTab) -> Text { tab.texts(css(".selected .letter")).join("") }
pub fn own_ball_list(tab: BrowserTab) -> List<Text> { tab.texts(css(".own-balls li")) }
pub fn shown_aim(tab: BrowserTab) -> List<Text> { tab.texts(css(".setting b")) }
pub fn is_aiming(tab: BrowserTab) -> Bool { tab.is_visible("Hit my ball") }

// The line about the last volley's rings, or "" if there's none.
pub fn ring_line(tab: BrowserTab) -> Text { tab.texts(css(".rings")).join("") }
