import file_details
import system { FakeDisk }
import ./class_list { Pupil }
import ./class_set
import ./lesson
import ./maker { Top }
import ./printout { Request }

with Fs, Disk, FileInfo, FileControl = FakeDisk.new()

// Two of these tops fill a page.
fn lesson_of(pages: Size, seed: Int) -> List<File> {
  tops: List<Top> = List.filled(2 * pages, 1000)
  lesson.prepare(Request { tops, rows: 4, paper: :a4, seed }).files
}

const long_lesson = lesson_of(2, seed: 1)
const short_lesson = lesson_of(1, seed: 2)

fn class_of(size: Size, tops: List<Top>, seed: Int) -> List<File> {
  pupils = List.filled_by(size, at => Pupil { name: "Pupil {at}", level: :adding })
  class_set.prepare(Request { tops, rows: 4, paper: :a4, seed }, pupils).files
}

const old_class = class_of(2, [100], seed: 1)
const new_class = class_of(1, [100], seed: 2)

type Pairing = two_lessons | class_then_lesson | lesson_then_class | two_classes

// The old run has seed 1, and the new one seed 2.
table old_and_new(pairing: Pairing) -> ([File], [File]) {
  :two_lessons       => (long_lesson, short_lesson)
  :class_then_lesson => (old_class, short_lesson)
  :lesson_then_class => (long_lesson, new_class)
  :two_classes       => (old_class, new_class)
}

fn count_pages_of(seed: Int) -> Int {
  Fs.files.count(
    (path, page) => (path.ends_with(".svg") or path.ends_with(".html"))
      and page.contains(">Seed {seed} ")
  )
}

// Puts a teacher's own files under the names of a sheet and its key, and then runs in some way that
// may stop partway.
fn check_own_files(run: fn([File])) {
  (before, after) = old_and_new(each(:class_then_lesson, :lesson_then_class))
  _ = replace_pages("sheets", before)
  wanted = [after[0], after[1]]
  for file in wanted { io.save("sheets/{file.name}", "My notes") }
  run(after)
  for file in wanted {
    held = Fs.files.get("sheets/{file.name}")?.utf8_lossy()
    expect held == "My notes" or held == file.contents
  }
}

// What may hold a name, and whether it blocks a run that needs that name.
table Holder      | blocks: Bool {
  nothing         | false
  page            | false
  protected_page  | false
  own             | false
  unreadable_page | true
  unreadable_own  | true
  write_only_own  | true
  protected_own   | true
  link_to_page    | true
  broken_link     | true
  empty_folder    | true
  full_folder     | true
  pipe            | true
}

// Puts this in the place of an old page.
fn Holder.take_over(self, name: Str) {
  path: Path = "sheets/{name}"
  if self is not :page | :protected_page | :unreadable_page { io.rename(path, "sheets/kept") }

  match self {
    :nothing | :page | :protected_page | :unreadable_page => {}
    :own | :unreadable_own | :write_only_own | :protected_own => io.save(path, "My notes")
    :link_to_page => file_details.make_symlink("kept", path)
    :broken_link => file_details.make_symlink("nowhere", path)
    :empty_folder | :full_folder => io.make_folders(path)
    :pipe => file_details.make_pipe(path, 0o644)
  }

  match self {
    :protected_page | :protected_own => file_details.chmod(path, 0o444)
    :unreadable_page | :unreadable_own => file_details.chmod(path, 0)
    :write_only_own => file_details.chmod(path, 0o200)
    :full_folder => io.save("{path}/notes.txt", "My notes")
    else => {}
  }
}

// Clearing out old pages

test "either kind of run clears out the other, and a class file counts as one page" {
  _ = replace_pages("sheets", long_lesson)
  expect replace_pages("sheets", old_class) == 12
  expect replace_pages("sheets", new_class) == 0
  expect io.list_names("sheets") == ["class-key.html", "class.html"]
  expect count_pages_of(seed: 1) == 0
  expect replace_pages("sheets", long_lesson) == 2
  expect count_pages_of(seed: 2) == 0
}

test "a class file that's larger than any page is cleared out" {
  large = class_of(40, List.filled(20, 1000), seed: 1)
  expect large[0].contents.size > max_page_bytes
  _ = replace_pages("sheets", large)
  expect replace_pages("sheets", short_lesson) == 2
  expect count_pages_of(seed: 1) == 0
}

test "pages are replaced on a disk that can't sync a folder" {
  Fs.can_sync_folders = false
  _ = replace_pages("sheets", long_lesson)
  expect replace_pages("sheets", short_lesson) == 6
}

// What isn't an old page

test "a file that can't be read stays, and the run goes on" {
  _ = replace_pages("sheets", long_lesson)
  Fs.denied = ["sheets/adding-2.svg"]
  file_details.chmod("sheets/adding-key-2.svg", 0)
  expect replace_pages("sheets", short_lesson) == 4
  expect count_pages_of(seed: 1) == 2 and count_pages_of(seed: 2) == 6
}

test "a link to a page, a folder, a photo or a huge file with a page's name stays" {
  _ = replace_pages("sheets/old", long_lesson)
  file_details.make_symlink("old/adding-2.svg", "sheets/adding-2.svg")
  file_details.make_symlink("nowhere", "sheets/adding-3.svg")
  io.make_folders("sheets/adding-4.svg")
  io.save("sheets/adding-5.svg", [0xff, 0xd8, 0xff])
  io.save("sheets/adding-6.svg", " ".repeat(max_page_bytes + 1))
  expect replace_pages("sheets", short_lesson) == 0
  for number in 2..=6 {
    expect io.stat_no_follow("sheets/adding-{number}.svg") is not none
  }

  expect count_pages_of(seed: 1) == 12
}

test "a teacher's own class.html stays, until its name is needed" {
  own = each("", "<!doctype html>\n<h1>7B</h1>\n".repeat(9), old_class[1].contents)
  io.make_folders("sheets")
  io.save("sheets/class.html", own)
  expect replace_pages("sheets", short_lesson) == 0
  expect io.read_text("sheets/class.html") == own
  expect replace_pages("sheets", new_class) == 6
  expect io.read_text("sheets/class.html") == new_class[0].contents
}

test "a link to a class file stays, and so does a class file that can't be read" {
  _ = replace_pages("sheets", old_class)
  io.rename("sheets/class.html", "sheets/kept.html")
  file_details.make_symlink("kept.html", "sheets/class.html")
  file_details.chmod("sheets/class-key.html", 0)
  expect replace_pages("sheets", short_lesson) == 0
  expect io.list_names("sheets").count(name => name.ends_with(".html")) == 3
}

// Blocked names

test "whatever holds a needed name, a run saves everything, or names it and changes nothing" {
  (before, after) = old_and_new(each(:two_lessons, :two_classes))
  name = after[each(0..after.size)].name
  holder = each(Holder.all)
  _ = replace_pages("sheets", before)
  holder.take_over(name)
  if holder.blocks {
    (names, contents) = (io.list_names("sheets"), copy Fs.files)
    expect replace_pages("sheets", after) fails io.Error { path, .. } and path == "sheets/{name}"
    expect io.list_names("sheets") == names and Fs.files == contents
  } else {
    _ = replace_pages("sheets", after)
    for file in after { expect io.read_text("sheets/{file.name}") == file.contents }
  }
}

test "a run that can't replace a teacher's own sheets leaves their own key too" {
  _ = replace_pages("sheets", old_class)
  for name in ["class.html", "class-key.html"] {
    io.append_lines("sheets/{name}", "<p>My notes</p>\n")
    file_details.chmod("sheets/{name}", 0o444)
  }

  before = copy Fs.files
  expect replace_pages("sheets", new_class) fails io.Error { path: "sheets/class.html", .. }
  expect Fs.files.has("sheets/class-key.html")
  expect Fs.files == before
}

test "an unreadable sheet whose name is needed leaves the old lesson whole" {
  _ = replace_pages("sheets", lesson_of(1, seed: 1))
  file_details.chmod("sheets/backward.svg", 0)
  expect replace_pages("sheets", short_lesson) fails io.Error { path: "sheets/backward.svg", .. }
  expect count_pages_of(seed: 1) == 6 and count_pages_of(seed: 2) == 0
}

// Saves that stop partway

test "if an old page can't be removed, nothing is saved" {
  _ = replace_pages("sheets", long_lesson)
  Fs.failing_changes = [each(0..12)]
  expect replace_pages("sheets", short_lesson) fails io.Error { .. }
  expect count_pages_of(seed: 1) > 0 and count_pages_of(seed: 2) == 0
}

test "one call that fails, even a read, never leaves pages of two runs" {
  (before, after) = old_and_new(each(Pairing.all))
  _ = replace_pages("sheets", before)
  calls = each(0..=200)
  Fs.failing_calls = [calls]
  _ = replace_pages("sheets", after) catch _ {}
  expect count_pages_of(seed: 1) == 0 or count_pages_of(seed: 2) == 0
  if calls == 200 { expect not Fs.failing_calls.is_empty() }  // So every call has had its turn.
}

test "a power cut never leaves pages of two runs, whatever it loses" {
  (before, after) = old_and_new(each(Pairing.all))
  _ = replace_pages("sheets", before)
  Disk.power_loss_after = each(0..30)
  _ = replace_pages("sheets", after) catch _ {}
  Disk.restart(each(0..10))
  expect count_pages_of(seed: 1) == 0 or count_pages_of(seed: 2) == 0
}

test "a teacher's own file goes only when its new page arrives, whichever call fails" {
  calls = each(0..=200)
  check_own_files(files => {
    Fs.failing_calls = [calls]
    _ = replace_pages("sheets", files) catch _ {}
    if calls == 200 { expect not Fs.failing_calls.is_empty() }  // So every call has had its turn.
  })
}

test "a teacher's own file goes only when its new page arrives, even on a full disk" {
  check_own_files(files => {
    Fs.fullness = each(:filling, :full)
    expect replace_pages("sheets", files) fails io.Error { reason: :full, .. }
  })
}

test "a teacher's own file goes only when its new page arrives, whenever the power is cut" {
  check_own_files(files => {
    Disk.power_loss_after = each(0..30)
    _ = replace_pages("sheets", files) catch _ {}
    Disk.restart(each(0..10))
  })
}
