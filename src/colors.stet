// The server chooses each cell's color and saves it, so that all viewers draw the cell alike.
import ./ids { CellId }

// Colors differ only in hue, in degrees, so that each is bright enough to show on a gray image.
pub type Hue = Int where 0 <= it < 360

// This is near the golden angle, which spreads any run of cells evenly around the color wheel.
const step = 137

const brightest = 240
const darkest = 60

pub fn for_cell(id: CellId) -> Hue { Int(id).floor_mod(360) * step % 360 }

// The color of a piece that's split off from a cell whose largest piece keeps the color `kept`.
pub fn for_piece(id: CellId, kept: Hue) -> Hue {
  // The cut is easy to see, as the two are at least a sixth of the color wheel apart.
  claim 60 <= (result - kept).abs() <= 300

  hue = for_cell(id)
  if distance(hue, kept) >= 60 { hue } else { (hue + 180) % 360 }
}

// Returns the color as #rrggbb.
pub fn show(hue: Hue) -> Text { "#{channel(hue, 0)}{channel(hue, 120)}{channel(hue, 240)}" }

// A primary is at its brightest within 60 degrees of its own hue, and fades over the next 60.
fn channel(hue: Hue, primary: Hue) -> Text {
  faded = (distance(hue, primary) - 60).clamp(0, 60)
  (brightest - (brightest - darkest) * faded / 60).hex(2)
}

fn distance(a: Hue, b: Hue) -> Int { min((a - b).abs(), 360 - (a - b).abs()) }
