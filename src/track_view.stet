// Draws the stadium from above. The ground is lit wherever a judge can see it, by the same rule
// that decides a warning, so the rivals cast shadows.
import extra/term_ui as ui
import extra/tui { Color, Frame, Style }
import ./race { Race }
import ./rivals { Rival }
import ./sight { Point }
import ./track { Judge, Lane }

// How much of the ground is shown, to either side of the middle.
const half_width = 390
const half_height = 150

// With fewer cells than this, the lanes would be a smudge.
const min_columns = 40
const min_rows = 7

const inner_edge = Lane.inner.radius - track.lane_width / 2
const outer_edge = Lane.outer.radius + track.lane_width / 2

// From the 256-color palette. `spent` is the light of a judge who has already given their warning.
table Surface | unlit: u8 | lit: u8 | spent: u8 {
  grass       | 22        | 64      | 28
  cinders     | 52        | 179     | 95
  finish_line | 250       | 231     | 253
}

const black = Color.numbered(16)
const white = Color.numbered(231)
const walker_style = Style { color: black, background: :numbered(51), bold: true }
const rival_style = Style { color: white, background: :numbered(25), bold: true }
const judge_style = Style { color: black, background: white, bold: true }
const red_card_style = Style { color: white, background: :numbered(160), bold: true }

// Fits the stadium into a frame. `scale` is the ground across one cell, which is twice as tall.
data Camera { center_column: Int, center_row: Int, scale: F64 }

fn Camera.new(columns: Size, rows: Size) -> Camera {
  scale = max(F64(2 * half_width) / F64(columns), F64(half_height) / F64(rows))
  Camera { center_column: columns / 2, center_row: rows / 2, scale }
}

fn Camera.cell(self, point: Point) -> (Int, Int) {
  column = @center_column + track.nearest(F64(point.x) / @scale)
  row = @center_row + track.nearest(F64(point.y) / @scale / 2.0)
  (column, row)
}

// The ground at a column and a fractional row, or none outside the stadium.
fn Camera.ground(self, column: Int, row: F64) -> Point? {
  x = track.nearest(F64(column - @center_column) * @scale)
  y = track.nearest((row - F64(@center_row)) * 2.0 * @scale)
  if x.abs() < half_width and y.abs() < half_height { Point { x, y } } else { none }
}

// The race as it stands at `time`, with the walker `steps` along.
pub fn show(race: Race, steps: Size, time: Duration) {
  ui.canvas((edit frame) => {
    if frame.columns < min_columns or frame.rows < min_rows {
      frame.put(1, frame.rows / 2, "Enlarge the window to see the track.", Style {})
    } else {
      draw(edit frame, race, steps, time)
    }
  })
}

fn draw(edit frame: Frame, race: Race, steps: Size, time: Duration) {
  camera = Camera(frame.columns, frame.rows)
  scene = race.field.scene(steps, time)

  // A photo of an earlier moment leaves out the warnings that were still to come.
  given = race.warnings.filter(warning => race.footfalls[warning.footfall].time <= time)
  spent = given.map(warning => warning.judge)
  draw_ground(edit frame, camera, spent, scene.rivals)

  for judge in Judge.all {
    (column, row) = camera.cell(judge.viewpoint().eye)
    style = if spent.has(judge) { red_card_style } else { judge_style }
    frame.put(column - 1, row, " {judge.number} ", style)
  }

  for rival in Rival.all {
    position = race.field.position(rival, time) else continue
    (column, row) = camera.cell(position)
    frame.put(column, row, rival.title.first_bytes(1), rival_style)
  }

  (column, row) = camera.cell(scene.walker)
  frame.put(column, row, "@", walker_style)
}

// Each cell is two square pixels, one above the other.
fn draw_ground(edit frame: Frame, camera: Camera, spent: [Judge], rivals: [Point]) {
  for row in 0..frame.rows {
    for column in 0..frame.columns {
      upper = pixel(camera.ground(column, F64(row) - 0.25) else continue, spent, rivals)
      lower = pixel(camera.ground(column, F64(row) + 0.25) else continue, spent, rivals)
      glyph = if upper.color == lower.color { upper.glyph } else { Char('▀') }
      frame.put(column, row, "{glyph}", Style { color: upper.color, background: lower.color })
    }
  }
}

// The glyph is drawn in the color of its background, so it shows only on a screen without color.
data Pixel { color: Color, glyph: Char }

fn pixel(point: Point, spent: [Judge], rivals: [Point]) -> Pixel {
  surface = surface_at(point)
  if is_within(point, outer_edge)
      and track.judge_facing(point) is some(judge)
      and judge.viewpoint().look_at(point, rivals) == :clear {
    shade = if spent.has(judge) { surface.spent } else { surface.lit }
    return Pixel { color: :numbered(shade), glyph: '░' }
  }

  Pixel { color: :numbered(surface.unlit), glyph: if surface == :grass { ' ' } else { '·' } }
}

fn surface_at(point: Point) -> Surface {
  if is_within(point, inner_edge) or not is_within(point, outer_edge) { return :grass }

  // The line is two steps wide, so that it shows at the smallest scale too.
  past_finish = point.x - track.spot(:outer, 0).x
  if point.y > 0 and 0 <= past_finish < 2 * track.step_length { :finish_line } else { :cinders }
}

// Whether a point is inside the oval whose bends have this radius.
fn is_within(point: Point, radius: Int) -> Bool {
  into_bend = max(point.x.abs() - track.bend_center, 0)
  into_bend * into_bend + point.y * point.y < radius * radius
}
