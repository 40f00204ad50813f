// Reads a page back from its SVG, going by where things are drawn, as a person would.
import ./model { brick_at }
import ./pyramid { Brick }

pub data Label { x: Int, y: Int, size: Int, anchor: Text, is_right_to_left: Bool, words: Text }

pub data Frame { x: Int, y: Int, width: Int, height: Int, is_shaded: Bool }

// One pyramid as it's drawn: its bricks, what's written in them, and the lines outside them.
pub data Drawn {
  frames: Map<Brick, Frame>,
  numbers: Map<Brick, Int>,
  letters: Map<Text, Brick>,
  lines: List<Label>,
}

pub fn Drawn.shaded(self) -> Set<Brick> {
  Set.of(@frames.keys().filter(brick => @frames[brick].is_shaded))
}

fn setting(tag: Str, name: Str) -> Str {
  rest = tag.cut_text(" {name}=\"").1 else panic("no such attribute")
  rest.cut('"').0
}

fn attribute(tag: Str, name: Str) -> Int {
  setting(tag, name).to_int() else panic("not a whole number")
}

fn unescaped(words: Str) -> Text {
  expect not words.has('<')
  var plain = "{words}"
  for (entity, char) in [("lt", "<"), ("gt", ">"), ("quot", `"`), ("#39", "'"), ("amp", "&")] {
    plain = plain.replace("&{entity};", char)
  }

  plain
}

pub fn labels_in(svg: Str) -> List<Label> {
  svg.lines().filter(line => line.starts_with("<text ")).map(tag => Label {
    x: attribute(tag, "x"),
    y: attribute(tag, "y"),
    size: attribute(tag, "font-size"),
    anchor: setting(tag, "text-anchor"),
    is_right_to_left: tag.cut('>').0.contains(` direction="rtl"`),
    words: unescaped((tag.cut('>').1 else panic("an unclosed tag")).trim_suffix("</text>")),
  })
}

fn frames_in(svg: Str) -> Map<Brick, Frame> {
  all = svg.lines().filter(line => line.starts_with("<rect ")).map(tag => Frame {
    x: attribute(tag, "x"),
    y: attribute(tag, "y"),
    width: attribute(tag, "width"),
    height: attribute(tag, "height"),
    is_shaded: setting(tag, "fill") != "#ffffff",
  })

  Map.of(all, frame => {
    row = Set.of(all.filter(other => other.y > frame.y).map(other => other.y)).size
    (brick_at(row, all.count(other => other.y == frame.y and other.x < frame.x)), frame)
  })
}

fn Frame.holds(self, label: Label) -> Bool {
  @x < label.x < @x + @width and @y < label.y < @y + @height
}

fn read_pyramid(svg: Str) -> Drawn {
  var drawn = Drawn { frames: frames_in(svg), numbers: Map(), letters: Map(), lines: [] }
  for label in labels_in(svg) {
    match (drawn.frames.keys().filter(at => drawn.frames[at].holds(label)), label.words.to_int()) {
      ([brick], some(number)) => {
        expect not drawn.numbers.has(brick)
        drawn.numbers[brick] = number
      }
      ([brick], none) => {
        expect not drawn.letters.has(label.words)
        drawn.letters[label.words] = brick
      }
      else => drawn.lines.push(label)
    }
  }

  drawn
}

pub fn read_pyramids(svg: Str) -> List<Drawn> {
  groups = svg.split_text("<g class=\"pyramid\">").list()
  groups[1..].map(group => read_pyramid(group.cut_text("</g>").0))
}

// All that a page says outside its pyramids and their working.
pub fn words_around_pyramids(svg: Str) -> List<Text> {
  parts = svg.split_text("</g>").map(part => part.cut_text("<g class=\"pyramid\">").0)
  parts.flat_map(part => labels_in(part).map(label => label.words))
}

// The pages of a class file, in order.
pub fn pages_in(html: Str) -> List<Text> {
  html.split_text("<svg ").list()[1..].map(rest => "<svg {rest.cut_text("</svg>\n").0}</svg>\n")
}
