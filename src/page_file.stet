// Names a page's file, and tells a file that this program saved from a teacher's own. A page says
// in its title and footer which one it is, so the folder needs no list of them.
import ./page_kind { Kind, theme }
import ./solver { Level }

// Pages are numbered from 1.
pub data PageFile { level: Level, kind: Kind, number: Int }

pub fn PageFile.name(self) -> Text {
  suffix = if @number == 1 { "" } else { "-{@number}" }
  "{@level.name}{@kind.infix}{suffix}.svg"
}

// Returns none if no page is ever given this name.
pub fn PageFile.named(name: Str) -> PageFile? {
  claim if result is some(file) { file.name() == name }

  ending = name.trim_suffix(".svg").cut_last('-').1
  number = ending?.to_int() else 1
  for level in Level.all {
    for kind in Kind.all {
      file = PageFile { level, kind, number }
      if file.name() == name { return file }
    }
  }

  none
}

// Every tag that a page has had, without its attributes' values. Teachers' folders hold pages from
// earlier releases, so keep a tag here even when it's no longer drawn.
const known_tags: List<Text> = [
  "svg xmlns= width= height= viewBox= font-family=",
  "title",
  "style",
  "g class=",
  "rect width= height= fill=/",
  "rect x= y= width= height= rx= fill= stroke= stroke-width=/",
  "line x1= y1= x2= y2= stroke= stroke-width=/",
  "text x= y= font-size= fill= text-anchor= font-weight=",
  "text x= y= font-size= fill= text-anchor= font-weight= direction=",
  "/svg",
  "/title",
  "/style",
  "/g",
  "/text",
]

// Whether this is the page, from any run. One that a teacher has drawn on is their own.
pub fn PageFile.is_drawn_in(self, svg: Str) -> Bool {
  svg.starts_with("<svg ")
    and svg.contains("\n<title>{@kind.title}: {theme(@level).label}</title>\n")
    and svg.ends_with(" · page {@number}</text>\n</svg>\n")
    and has_only_known_tags(svg)
}

pub fn has_only_known_tags(svg: Str) -> Bool {
  tags = svg.split('<').list()[1..].map(piece => without_values(piece.cut('>').0))
  tags.all(tag => known_tags.has(tag))
}

fn without_values(tag: Str) -> Text {
  var outside = ""
  for at, part in tag.split('"').list() {
    if at % 2 == 0 { outside.add(part) }
  }

  outside
}
