import test_tabs { BrowserTab, becomes_true, css, open_tab }

pub const pixels_per_mm = 96.0 / 25.4

pub fn open_sample() -> BrowserTab {
  tab = open_tab("/")
  wait_for_print(tab)
  tab
}

pub fn wait_for_print(tab: BrowserTab) {
  expect becomes_true(10s, () => tab.color_at(css("#print"), 5.0, 5.0).a == 255)
}

// The predicted print's gray, at a place that's given in cells of a picture 120 wide.
pub fn gray_at(tab: BrowserTab, x: F64, y: F64) -> Int {
  cell = tab.bounding_box(css("#print")).width / 120.0
  tab.color_at(css("#print"), x * cell, y * cell).r
}

pub fn sheet(tab: BrowserTab) -> List<Text> { tab.texts(css(".panel .timer-sheet tbody tr")) }

pub fn times(tab: BrowserTab) -> List<Text> { tab.texts(css(".panel .timer-sheet .time")) }

pub fn enter(tab: BrowserTab, field: Str, text: Str) {
  tab.type(field, text)
  tab.press("enter")
}

pub fn open_cleared() -> BrowserTab {
  tab = open_sample()
  tab.click("Clear the painting")
  tab
}

// Opens a picture that's one row of cells, which are painted with these levels.
pub fn open_row(levels: [Int]) -> BrowserTab { open_rows(1, levels) }

pub fn open_rows(rows: Int, levels: [Int]) -> BrowserTab {
  tab = open_sample()
  grid = "\{\"columns\":{levels.size / rows},\"rows\":{rows}}"
  list = levels.map(level => "{level}").join(",")
  tab.store(
    :unsent,
    "work",
    "\{\"source\":\"sample\",\"painting\":\{\"grid\":{grid},\"levels\":[{list}]}}",
  )
  tab
}

// The title and the description of each card in the rack.
pub fn rack(tab: BrowserTab) -> List<Text> {
  (titles, descriptions) = (tab.texts(css(".rack h3")), tab.texts(css(".rack li p")))
  List.filled_by(titles.size, i => "{titles[i]} {descriptions[i]}")
}

// What's chosen as each card's height.
pub fn own_heights(tab: BrowserTab) -> List<Text> {
  tab.texts(css(".rack h3")).map(title => {
    chosen = tab.value("Height of {title}")
    if chosen == "" { "Usual" } else { "{chosen}%" }
  })
}

// The outline of each card in the rack.
pub fn paths(tab: BrowserTab) -> List<Text> {
  List.filled_by(
    tab.count(css(".rack li")),
    i => tab.attribute(css(".rack li:nth-child({i + 1}) path"), "d") else "",
  )
}

pub fn point(tab: BrowserTab, x: F64, y: F64) { tab.point_at(css("#surface"), x, y) }

pub fn paint(tab: BrowserTab, swatch: Str, path: [(F64, F64)]) {
  tab.click(swatch)
  for i, (x, y) in path {
    point(tab, x, y)
    if i == 0 { tab.pointer_down() }
  }

  tab.pointer_up()
}

pub fn dab(tab: BrowserTab, swatch: Str, size: Int, x: F64, y: F64) {
  tab.type("Brush size", "{size}")
  paint(tab, swatch, [(x, y)])
}

// Makes a BMP file in which every row has these grays.
pub fn add_picture(tab: BrowserTab, name: Str, grays: [u8], height: Int) {
  size = 4 * grays.size * height
  var bytes: List<u8> = "BM".bytes
  for field in [54 + size, 0, 54, 40, grays.size, height, 0x20_0001, 0, size, 0, 0, 0, 0] {
    bytes.put_le32(u32(field))
  }

  for _ in 0..height {
    for gray in grays { bytes.extend([gray, gray, gray, 255]) }
  }

  tab.add_file(name, "image/bmp", bytes)
}

pub fn add_upright_picture(tab: BrowserTab) { add_picture(tab, "upright.bmp", [100, 100], 3) }

pub fn drop_upright_picture(tab: BrowserTab) {
  add_upright_picture(tab)
  tab.drop_files(css("#surface"), ["upright.bmp"])
  wait_for_upright(tab)
}

pub fn wait_for_upright(tab: BrowserTab) {
  expect becomes_true(10s, () => tab.attribute(css("#surface"), "viewBox") == "0 0 80 120")
  wait_for_print(tab)
}
