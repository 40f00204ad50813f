// The kinds of page, and all that differs between their headings and colors.
import ./solver { Level }

pub table Kind | infix: Str | title: Str {
  sheet        | ""         | "Number pyramids"
  key          | "-key"     | "Number pyramids · worked key"
}

// Whose a page is. A lesson's pages are for anyone, and a class set's for a pupil or a spare.
pub type Owner = anyone | pupil(Text) | spare(Int)

pub fn spare_name(number: Int) -> Text { "Spare {number}" }

pub fn Owner.name(self) -> Text? {
  match self {
    :anyone => none
    :pupil(name) => name
    :spare(number) => spare_name(number)
  }
}

pub data Theme { label: Str, color: Str, tint: Str }

pub table theme(level: Level) -> Theme {
  :adding   => Theme { label: "Adding only", color: "#1b7a4b", tint: "#d5f0df" }
  :backward => Theme { label: "Working backward", color: "#1c5fae", tint: "#d7e7fa" }
  :unknown  => Theme { label: "Using an unknown", color: "#a8430d", tint: "#fde3cc" }
}

// Every sheet of a class set has this, so that the class can't tell who has the easy one. Its label
// takes the place of the title.
const class_theme = Theme { label: "Number pyramids", color: "#5b3f9e", tint: "#e6dff5" }

pub data Look {
  theme: Theme,
  title: Str? = none,       // in small type, above the label
  file_title: Str? = none,  // none for a page that's bound into a class file
  has_name_line: Bool = false,
}

pub fn Look.of(owner: Owner, kind: Kind, level: Level) -> Look {
  labeled = Look { theme: theme(level), title: kind.title }
  match (owner, kind) {
    (:anyone, :sheet) => Look { ..labeled, file_title: kind.title, has_name_line: true }
    (:anyone, :key) => Look { ..labeled, file_title: kind.title }
    (:pupil(_), :sheet) => Look { theme: class_theme }
    (:spare(_), :sheet) => Look { theme: class_theme, has_name_line: true }
    (:pupil(_) | :spare(_), :key) => labeled
  }
}
