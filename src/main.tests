// Runs the real main on a simulated machine, for the tests in command/.
import server/scenarios { main_host, read_file }
import ./model { brick_at }
import ./reader { pages_in, read_pyramids, words_around_pyramids }

pub fn with_tool(scene: fn()) {
  scenarios.run(main, autostart: false, files: [("notes.txt", "")], scene)
}

pub fn saved(path: Str) -> Text { read_file(path) else panic("the file wasn't saved") }

// The files in sheets/ and below it, apart from the hidden drafts that a killed save leaves.
pub fn sheets_folder() -> Map<Text, Text> {
  paths = main_host().edit_disk(disk => disk.files.keys())
  shown = paths.filter(path => path.starts_with("sheets/") and not path.starts_with("sheets/."))
  Map.of(shown, path => (copy path, saved(path)))
}

pub fn tops_on(path: Str, rows: Rows) -> List<Int> {
  read_pyramids(saved(path)).map(drawn => drawn.numbers[brick_at(rows - 1, 0)])
}

// The first thing that each page of a class's sheets says.
pub fn owners_in(path: Str) -> List<Text> {
  pages_in(saved(path)).map(page => words_around_pyramids(page)[0])
}

// What a run prints when it saves this many pages at each level.
pub fn lesson_listing(tops: Str, seed: Int, folder: Str, pages: Int) -> Text {
  var printed = "Tops: {tops}\nSeed: {seed}\n"
  for level in ["adding", "backward", "unknown"] {
    for suffix in ["", "-2", "-3"][..pages] {
      printed.add("{folder}/{level}{suffix}.svg\n{folder}/{level}-key{suffix}.svg\n")
    }
  }

  printed
}

// What a run prints when it saves a class set.
pub fn class_listing(
  tops: Str,
  seed: Int,
  pupils: Str,
  pages: Int,
  folder: Str = "sheets",
  has_spares: Bool = false,
) -> Text {
  spares = if has_spares { "Spares: 3\n" } else { "" }
  "Tops: {tops}\nSeed: {seed}\nPupils: {pupils}\n{spares}Pages for each pupil: {pages}\n"
    + "{folder}/class.html\n{folder}/class-key.html\n"
}
