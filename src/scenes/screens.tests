// The scenes' helpers for opening a game's screen, and reading back what it shows.
import test_tabs { BrowserTab, css, open_blank_tab }
import server/scenarios { TestClient }
import ../../share/terms { Landmark }

// Opens a game on a touch screen, which is tall enough to show every button without scrolling.
pub fn open_on_phone(builder: TestClient, id: Str) -> BrowserTab {
  builder.open_tab("/", browser: "phone").close()
  tab = open_blank_tab(browser: "phone")
  tab.add_touch_screen()
  tab.resize(390, 2_000)
  tab.visit("/games/{id}")
  tab
}

// ## The pictures

pub fn coordinate(tab: BrowserTab, selector: Str, name: Str) -> F64 {
  tab.attribute(css(selector), name)?.to_float() else panic("it has no such number")
}

// The y at which each joint of one half is drawn. Each deck has to run from one to the next.
pub fn joints(tab: BrowserTab, side: Str) -> List<F64> {
  found = List.filled_by(tab.count(css(".half.{side} circle")), index => {
    coordinate(tab, ".half.{side} circle:nth-of-type({index + 1})", "cy")
  })

  for span in 1..found.size {
    deck: Text = ".half.{side} .span:nth-of-type({span}) .deck"
    expect (coordinate(tab, deck, "y1"), coordinate(tab, deck, "y2"))
      == (found[span - 1], found[span])
  }

  found
}

// Each numbered line has to be where its height would be drawn, given where `height` is.
pub fn expect_true_levels(tab: BrowserTab, height: Int, y: F64, per_unit: F64) {
  labels = tab.texts(css(".level-label"))
  expect labels.size >= 3
  for index, label in labels {
    level = label.to_int() else panic("it isn't a number")
    line_y = coordinate(tab, ".level:nth-of-type({index + 1})", "y1")
    expect ((y - line_y) / per_unit - F64(level - height)).abs() < 0.01
  }
}

// ## The notebook

pub const fill_in_bos = "Fill in bo's numbers"

// What each of the notebook's notes shows, with the tip last.
pub fn fields(tab: BrowserTab, partner: Str, landmarks: [Landmark], round: Int) -> List<Text> {
  landmarks.map(landmark => tab.value("{partner}'s {landmark.name} reading"))
    + [tab.value("{partner}'s tip in round {round}")]
}

pub fn conversions(tab: BrowserTab) -> List<Text> { tab.texts(css(".conversions b")) }

pub fn endings(tab: BrowserTab) -> List<Text> { tab.texts(css(".conversions .ending")) }
