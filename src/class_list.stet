// Reads a teacher's list of pupils, as it's typed or as a spreadsheet exports it.
import unicode
import ./quoting { as_typed, name_in, unpadded }
import ./solver { Level }

pub const max_pupils = 40
pub const max_name_chars = 40

pub data Pupil { name: Text, level: Level }

pub table Fault | message: LogLine {
  not_utf8      | "it isn't UTF-8 text"
  no_level      | "expected a name, a comma, and adding, backward or unknown"
  no_name       | "the name is missing"
  long_name     | "the name has more than 40 characters"
  control_char  | "the name has a control character"
  repeated_name | "an earlier pupil has the same name"
  too_many      | "a class has at most 40 pupils"
}

// Lines are numbered from 1, and blank ones count.
pub type BadList = no_pupils | bad_line(number: Int, fault: Fault)

BadList is Shown {
  fn text(self) -> LogLine {
    match self {
      :no_pupils => "the class list has no pupils"
      :bad_line(number, fault) => "line {number} of the class list: {fault.message}"
    }
  }
}

pub fn parse(list: [u8]) -> List<Pupil> {
  claim if succeeds { 1 <= result.size <= max_pupils }
  claim if succeeds {
    every at, pupil in result {
      every earlier in 0..at { result[earlier].name != pupil.name }
    }
  }

  var pupils = List<Pupil>(), is_first = true
  for at, bytes in (list.strip_prefix("\u{feff}") else list).split('\n').list() {
    line = as_typed(bytes.utf8() else fail BadList.bad_line(at + 1, :not_utf8))
    if unicode.trim(line) is "" | "," { continue }  // A spreadsheet's empty row keeps its comma.

    (name_cell, level_cell) = line.cut_last(',')
    level_name = unpadded(level_cell else "").lower_ascii()
    is_heading = is_first and level_name == "level"
    is_first = false
    if is_heading { continue }

    level = Level.from_name(level_name) else fail BadList.bad_line(at + 1, :no_level)
    name = name_in(name_cell)
    if refusal(name, pupils) is some(fault) { fail BadList.bad_line(at + 1, fault) }
    pupils.push(Pupil { name, level })
  }

  if pupils.is_empty() { fail BadList.no_pupils }
  pupils
}

// Why a pupil with this name can't join the others, if they can't.
fn refusal(name: Str, others: [Pupil]) -> Fault? {
  if name.is_empty() { return :no_name }
  if name.char_count() > max_name_chars { return :long_name }
  if name.char_list().any(char => unicode.category(char) is :control) { return :control_char }
  if others.any(other => other.name == name) { return :repeated_name }
  if others.size >= max_pupils { :too_many } else { none }
}
