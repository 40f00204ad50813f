// Draws text and pyramids as SVG. Lengths are in tenths of a millimeter, measured from the top
// left.
import markup
import unicode
import ./pyramid { Brick, Rows, bricks }

pub const ink = "#1f2933"
pub const gray = "#66717c"
pub const faint = "#d3d8de"

pub data Area { x: Int, y: Int, width: Int, height: Int }

pub fn Area.right(self) -> Int { @x + @width }

pub fn Area.bottom(self) -> Int { @y + @height }

// The part of the area from this height down.
pub fn Area.below(self, y: Int) -> Area { Area { ..self, y, height: @bottom() - y } }

pub type Anchor = start | middle | end
pub type Weight = normal | bold

pub data Style {
  size: Int,
  color: Str = ink,
  anchor: Anchor = :start,
  weight: Weight = :normal,
  is_right_to_left: Bool = false,
}

// `y` is the baseline.
pub fn text(x: Int, y: Int, words: Str, style: Style) -> Html {
  direction: Str? = if style.is_right_to_left { "rtl" } else { none }
  """
    <text x="{x}" y="{y}" font-size="{style.size}" fill="{style.color}" text-anchor="{style.anchor.name}" font-weight="{style.weight.name}" direction="{direction}">{words}</text>

    """
}

// The name's right edge is at `right`, whichever way it runs.
pub fn name_at_right(right: Int, y: Int, name: Str, size: Int) -> Html {
  style = if is_right_to_left(name) {
    Style { size, anchor: :start, is_right_to_left: true }
  } else {
    Style { size, anchor: :end }
  }

  text(right, y, name, style)
}

// Goes by the first letter. Unicode keeps these blocks for scripts that run from right to left.
fn is_right_to_left(words: Str) -> Bool {
  letter = words.char_list().first_where(unicode.is_letter) else return false
  Int(letter) is 0x590..=0x8ff | 0xfb1d..=0xfdff | 0xfe70..=0xfeff | 0x10800..=0x10fff
    | 0x1e800..=0x1efff
}

pub fn rule(x: Int, y: Int, width: Int, color: Str, thickness: Int) -> Html {
  """
    <line x1="{x}" y1="{y}" x2="{x + width}" y2="{y}" stroke="{color}" stroke-width="{thickness}"/>

    """
}

// Where a pyramid's bricks go. `x` and `y` are the top left corner of its bounding box.
pub data Wall { rows: Rows, x: Int, y: Int, brick_width: Int, brick_height: Int }

const max_brick_width = 320

// As large as suits the area, and centered at its top.
pub fn Wall.within(area: Area, rows: Rows) -> Wall {
  brick_height = min(area.height / rows, min(area.width / rows, max_brick_width) * 5 / 8)
  brick_width = min(area.width / rows, min(brick_height * 5 / 2, max_brick_width))
  x = area.x + (area.width - rows * brick_width) / 2
  Wall { rows, x, y: area.y, brick_width, brick_height }
}

pub fn Wall.bottom(self) -> Int { @y + @rows * @brick_height }

pub fn Wall.area_of(self, brick: Brick) -> Area {
  Area {
    x: @x + brick.place * @brick_width + brick.row * @brick_width / 2,
    y: @bottom() - (brick.row + 1) * @brick_height,
    width: @brick_width,
    height: @brick_height,
  }
}

// Draws every brick, empty, and tints those that hold clues.
pub fn Wall.draw(self, shown: [Brick], tint: Str) -> Html {
  var parts = List<Html>()
  for brick in bricks(@rows) {
    area = @area_of(brick)
    fill = if shown.has(brick) { tint } else { "#ffffff" }
    parts.push("""
      <rect x="{area.x}" y="{area.y}" width="{area.width}" height="{area.height}" rx="{area.height / 10}" fill="{fill}" stroke="{ink}" stroke-width="4"/>

      """)
  }

  Html.join(parts)
}

// The font size at which a number as long as this one fits a brick.
pub fn Wall.number_size(self, largest: Int) -> Int {
  min(@brick_height / 2, @brick_width * 6 / (5 * "{largest}".size))
}

pub fn Wall.write(self, brick: Brick, number: Int, style: Style) -> Html {
  area = @area_of(brick)
  baseline = area.y + area.height / 2 + style.size * 3 / 8
  text(area.x + area.width / 2, baseline, "{number}", Style { ..style, anchor: :middle })
}

// Labels a brick at its top left, clear of its number.
pub fn Wall.write_in_corner(self, brick: Brick, label: Str, style: Style) -> Html {
  area = @area_of(brick)
  text(area.x + 8, area.y + style.size + 2, label, style)
}
