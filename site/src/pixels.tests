// Finds a place in the tower on the plate and on the photograph. Their sizes are written out here,
// and not taken from the code that paints them, so that a slip there can't move both.
import test_tabs { BrowserTab, TestColor, css }
import ./playing { wait_for_file }
import ./watching { brightness }

pub const unexposed = TestColor { r: 7, g: 6, b: 15, a: 255 }

// The heights that the plate shows. It's 720 wide, and its border is a pixel.
pub data PlateView { bottom: F64, top: F64 }

pub const cellar_plate = PlateView { bottom: -160.0, top: 2990.0 }

pub fn storm_plate(bottom: F64) -> PlateView { PlateView { bottom, top: bottom + 4200.0 } }

pub fn plate_column(tab: BrowserTab, x: F64) -> F64 {
  1.0 + (360.0 + x) * (tab.bounding_box(css("#plate")).width - 2.0) / 720.0
}

fn PlateView.scale(self, tab: BrowserTab) -> F64 {
  (tab.bounding_box(css("#plate")).height - 2.0) / (@top - @bottom)
}

pub fn PlateView.height_at(self, tab: BrowserTab, row: F64) -> F64 {
  @top - (row - 1.0) / @scale(tab)
}

pub fn PlateView.color_at(self, tab: BrowserTab, x: F64, height: F64) -> TestColor {
  tab.color_at(css("#plate"), plate_column(tab, x), 1.0 + (@top - height) * @scale(tab))
}

// A photograph's panels, which are 720 wide and 20 apart, in a margin of 56. The lowest begins 160
// below the first gap.
pub data Print { panels: F64, tall: F64 }

pub const cellar_print = Print { panels: 3.0, tall: 1050.0 }

pub fn Print.scale(self, tab: BrowserTab) -> F64 {
  tab.bounding_box(css("#print")).width / (92.0 + 740.0 * @panels)
}

pub fn Print.color_at(self, tab: BrowserTab, x: F64, height: F64) -> TestColor {
  (panel, scale) = (((height + 160.0) / @tall).floor(), @scale(tab))
  down = 56.0 + @tall * (panel + 1.0) - (height + 160.0)
  tab.color_at(css("#print"), (416.0 + 740.0 * panel + x) * scale, down * scale)
}

// The width and height of the picture's file, whose name is given.
pub fn saved_size(tab: BrowserTab, name: Str) -> (F64, F64) {
  tab.click("Save picture")
  wait_for_file(tab)
  file = tab.downloads()[0]
  expect file.name == name
  (F64(file.body.be32(16) else 0), F64(file.body.be32(20) else 0))
}

// The brightest pixel within two of a place, as the screen shows it.
pub fn brightest_near(tab: BrowserTab, canvas: Str, x: F64, y: F64) -> Int {
  [-2.0, -1.0, 0.0, 1.0, 2.0]
      .map(step => brightness(tab.color_at(css(canvas), x.floor() + 0.5 + step, y)))
      .max()
    else panic("there are five")
}

// Whether a wire shows in every row of pixels, and about as brightly in each as in the next.
pub fn is_unbroken(rows: [Int]) -> Bool {
  for i in 1..rows.size {
    if min(rows[i - 1], rows[i]) < max(100, max(rows[i - 1], rows[i]) / 2) { return false }
  }

  true
}
