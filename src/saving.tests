import file_details
import system { FakeDisk }
import ./lesson { Request }
import ./maker { Top }

with Fs, Disk, FileInfo, FileControl = FakeDisk.new()

// Two of these tops fill a page.
fn handouts_for(pages: Size, seed: Int) -> List<Handout> {
  tops: List<Top> = List.filled(2 * pages, 1000)
  lesson.prepare(Request { tops, rows: 4, paper: :a4, seed }).handouts
}

const long_lesson = handouts_for(2, seed: 1)
const short_lesson = handouts_for(1, seed: 2)

fn count_pages_of(seed: Int) -> Int {
  Fs.files.count((path, svg) => path.ends_with(".svg") and svg.contains(">Seed {seed} "))
}

test "a file that can't be read stays, and the run goes on" {
  _ = replace_pages("sheets", long_lesson)
  Fs.denied = ["sheets/adding-2.svg"]
  file_details.chmod("sheets/adding-key-2.svg", 0)
  expect replace_pages("sheets", short_lesson) == 4
  expect count_pages_of(seed: 1) == 2 and count_pages_of(seed: 2) == 6
}

test "so does a link to a page, a folder, a photo or a huge file with a page's name" {
  _ = replace_pages("sheets/old", long_lesson)
  file_details.make_symlink("old/adding-2.svg", "sheets/adding-2.svg")
  file_details.make_symlink("nowhere", "sheets/adding-3.svg")
  io.make_folders("sheets/adding-4.svg")
  io.save("sheets/adding-5.svg", [0xff, 0xd8, 0xff])
  io.save("sheets/adding-6.svg", " ".repeat(max_page_bytes + 1))
  expect replace_pages("sheets", short_lesson) == 0
  for number in 2..=6 {
    expect io.stat_no_follow("sheets/adding-{number}.svg") is not none
  }

  expect count_pages_of(seed: 1) == 12
}

test "if an old page can't be removed, nothing is saved" {
  _ = replace_pages("sheets", long_lesson)
  Fs.failing_changes = [each(0..12)]
  expect replace_pages("sheets", short_lesson) fails io.Error { .. }
  expect count_pages_of(seed: 1) > 0 and count_pages_of(seed: 2) == 0
}

test "one call that fails, even a read, never leaves pages of two runs" {
  _ = replace_pages("sheets", long_lesson)
  calls = each(0..=200)
  Fs.failing_calls = [calls]
  _ = replace_pages("sheets", short_lesson) catch _ {}
  expect count_pages_of(seed: 1) == 0 or count_pages_of(seed: 2) == 0
  if calls == 200 { expect not Fs.failing_calls.is_empty() }  // So every call has had its turn.
}

test "nor does a power cut, whatever it loses" {
  _ = replace_pages("sheets", long_lesson)
  Disk.power_loss_after = each(0..30)
  _ = replace_pages("sheets", short_lesson) catch _ {}
  Disk.restart(each(0..10))
  expect count_pages_of(seed: 1) == 0 or count_pages_of(seed: 2) == 0
}

test "it works on a disk that can't sync a folder" {
  Fs.can_sync_folders = false
  _ = replace_pages("sheets", long_lesson)
  expect replace_pages("sheets", short_lesson) == 6
}
