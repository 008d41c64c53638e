import test_tabs { BrowserTab, becomes_true, css, open_tab }

pub const pixels_per_mm = 96.0 / 25.4
pub const base_field = "Base time in seconds"
pub const length_field = "Long side of the print in mm"
pub const all_clear = "Every area is within ¼ stop of its target."

pub fn open_sample() -> BrowserTab {
  tab = open_tab("/")
  wait_for_print(tab)
  tab
}

pub fn wait_for_print(tab: BrowserTab) {
  expect becomes_true(10s, () => tab.color_at(css("#print"), 5.0, 5.0).a == 255)
}

// The predicted print's gray, at a place that's given in cells of a picture 120 wide.
pub fn gray_at(tab: BrowserTab, x: F64, y: F64) -> Int {
  cell = tab.bounding_box(css("#print")).width / 120.0
  tab.color_at(css("#print"), x * cell, y * cell).r
}

pub fn sheet(tab: BrowserTab) -> List<Text> { tab.texts(css(".panel .timer-sheet tbody tr")) }

pub fn times(tab: BrowserTab) -> List<Text> { tab.texts(css(".panel .timer-sheet .time")) }

pub fn totals(tab: BrowserTab) -> List<Text> { tab.texts(css(".panel .timer-sheet td:last-child")) }

// The lines that list the misses and the narrow areas.
pub fn faults(tab: BrowserTab) -> List<Text> { tab.texts(css(".panel .accuracy li")) }

// The path around what's hatched, if anything is. The paper has to show the same as the screen.
pub fn hatching(tab: BrowserTab) -> Text? {
  on_screen = hatching_in(tab, "#surface")
  expect hatching_in(tab, ".work-print") == on_screen
  on_screen
}

fn hatching_in(tab: BrowserTab, drawing: Str) -> Text? {
  if tab.count(css("{drawing} .missed")) == 0 { return none }
  tab.attribute(css("{drawing} .missed"), "d") else panic("hatching has a path")
}

// The labels on the screen's map.
pub fn labels(tab: BrowserTab) -> List<Text> { tab.texts(css("#surface .level")) }

// The view that's chosen, such as "Map".
pub fn look(tab: BrowserTab) -> Text { only_text(tab, "[aria-selected=true]") }

// The meter's line under the print.
pub fn reading(tab: BrowserTab) -> Text { only_text(tab, ".meter") }

pub fn reading_at(tab: BrowserTab, x: F64, y: F64) -> Text {
  point(tab, x, y)
  reading(tab)
}

fn only_text(tab: BrowserTab, selector: Str) -> Text {
  texts = tab.texts(css(selector))
  expect texts.size == 1
  texts[0]
}

pub fn enter(tab: BrowserTab, field: Str, text: Str) {
  tab.type(field, text)
  tab.press("enter")
}

pub fn open_cleared() -> BrowserTab {
  tab = open_sample()
  tab.click("Clear the painting")
  tab
}

// Opens a picture that's one row of cells, which are painted with these levels.
pub fn open_row(levels: [Int]) -> BrowserTab { open_rows(1, levels) }

pub fn open_rows(rows: Int, levels: [Int]) -> BrowserTab {
  tab = open_sample()
  tab.store(:unsent, "work", saved_work(levels.size / rows, rows, levels))
  tab
}

// Work as the page saves it. It's written by hand, so that tests notice if the format changes. With
// no `heights`, it's as it was saved before cards had their own.
pub fn saved_work(
  columns: Int,
  rows: Int,
  levels: [Int],
  source: Str = `"sample"`,
  heights: Str? = none,
) -> Text {
  grid = "\{\"columns\":{columns},\"rows\":{rows}}"
  painting = "\{\"grid\":{grid},\"levels\":[{levels.map(level => "{level}").join(",")}]}"
  own = if heights is some(pairs) { ",\"heights\":\{\"by_purpose\":{pairs}}" } else { "" }
  "\{\"source\":{source},\"painting\":{painting}{own}}"
}

// The title and the description of each card in the rack.
pub fn rack(tab: BrowserTab) -> List<Text> {
  (titles, descriptions) = (tab.texts(css(".rack h3")), tab.texts(css(".rack li p")))
  List.filled_by(titles.size, i => "{titles[i]} {descriptions[i]}")
}

// What's chosen as each card's height.
pub fn own_heights(tab: BrowserTab) -> List<Text> {
  tab.texts(css(".rack h3")).map(title => {
    chosen = tab.value("Height of {title}")
    if chosen == "" { "Usual" } else { "{chosen}%" }
  })
}

// The outline of each card in the rack.
pub fn paths(tab: BrowserTab) -> List<Text> {
  List.filled_by(
    tab.count(css(".rack li")),
    i => tab.attribute(css(".rack li:nth-child({i + 1}) path"), "d") else "",
  )
}

pub fn point(tab: BrowserTab, x: F64, y: F64) { tab.point_at(css("#surface"), x, y) }

pub fn paint(tab: BrowserTab, swatch: Str, path: [(F64, F64)]) {
  tab.click(swatch)
  for i, (x, y) in path {
    point(tab, x, y)
    if i == 0 { tab.pointer_down() }
  }

  tab.pointer_up()
}

pub fn dab(tab: BrowserTab, swatch: Str, size: Int, x: F64, y: F64) {
  tab.type("Brush size", "{size}")
  paint(tab, swatch, [(x, y)])
}

// Makes a BMP file in which every row has these grays.
pub fn add_picture(tab: BrowserTab, name: Str, grays: [u8], height: Int) {
  size = 4 * grays.size * height
  var bytes: List<u8> = "BM".bytes
  for field in [54 + size, 0, 54, 40, grays.size, height, 0x20_0001, 0, size, 0, 0, 0, 0] {
    bytes.put_le32(u32(field))
  }

  for _ in 0..height {
    for gray in grays { bytes.extend([gray, gray, gray, 255]) }
  }

  tab.add_file(name, "image/bmp", bytes)
}

pub fn add_upright_picture(tab: BrowserTab) { add_picture(tab, "upright.bmp", [100, 100], 3) }

pub fn drop_upright_picture(tab: BrowserTab) {
  add_upright_picture(tab)
  tab.drop_files(css("#surface"), ["upright.bmp"])
  wait_for_upright(tab)
}

pub fn wait_for_upright(tab: BrowserTab) {
  expect becomes_true(10s, () => tab.attribute(css("#surface"), "viewBox") == "0 0 80 120")
  wait_for_print(tab)
}
