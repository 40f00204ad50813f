// Replaces the pages in a folder, which may hold a teacher's own files too.
import io
import ./class_file
import ./page_file { PageFile }
import ./printout { File }

// The fullest page is about 20 KB, so an SVG file that's larger than this needn't be read.
const max_page_bytes = 1_000_000

// Returns how many old pages it removed, apart from those whose names it used again. A class file
// counts as one.
pub fn replace_pages(folder: Path, new_files: [File]) -> Int {
  // So a run that stops partway never leaves pages of two runs.
  claim before io.save(_, _, _) { clear_out(folder) returned _ }

  // Only an old page is removed. Any other file can go only by a save, which is all or nothing.
  claim before io.remove(path, _) { is_old_page(path) returned true }
  claim never uses files except [
    files.read,
    io.make_folders,
    io.lock,
    io.open_to_write,
    io.remove,
    io.sync,
    io.save,
  ]

  // A blocked name stops the run before it changes anything.
  claim before clear_out(_) { check_names(folder, new_files) returned _ }

  io.make_folders(folder)
  _lock = io.lock("{folder}/")
  check_names(folder, new_files)
  var removed = clear_out(folder)
  for file in new_files {
    io.save("{folder}/{file.name}", file.contents)
    _ = removed.swap_remove(file.name)
  }

  removed.size
}

fn check_names(folder: Path, new_files: [File]) {
  for file in new_files { check_name(folder, file.name) }
}

// Fails if the name is held by something that a run may not replace.
fn check_name(folder: Path, name: Str) {
  path: Path = "{folder}/{name}"
  holder = io.stat_no_follow(path) else return
  match holder.kind {
    :file => {}
    :folder => fail io.error(path, :is_folder)
    :link => fail io.error(path, :link)
    else => fail io.error(path, :not_file)
  }

  // Opening a file shows what's allowed, and changes nothing. An old page is removed and not
  // written over, so it may be write-protected.
  _ = io.open(path)
  _ = io.open_to_write(path, create: false) catch e {
    if not is_old_page(path, name) { fail e }
  }
}

// Removes every page that an earlier run left, and returns their names.
fn clear_out(folder: Path) -> Set<Text> {
  claim if succeeds { io.remove never failed }

  var removed = Set<Text>()
  for name in io.list_names(folder) {
    path: Path = "{folder}/{name}"
    if not is_old_page(path, name) { continue }
    io.remove(path, durable: false)
    removed.add(name)
  }

  io.sync(folder)  // Otherwise a power cut could bring old pages back, beside the new.
  removed
}

// A link isn't a page, wherever it leads. If the disk fails, so does this, since the file may be
// one.
fn is_old_page(path: Path, name: Str) -> Bool {
  {
    if PageFile.named(name) is some(file) {
      is_plain_file(path) and file.is_drawn_in(io.read_text(path, max_bytes: max_page_bytes))
    } else if class_file.named(name) is some(kind) {
      // A class file can be any size, so it's read whole only if it begins like one.
      is_plain_file(path)
        and begins_with(path, class_file.opening(kind).text())
        and class_file.is_bound_in(kind, io.read_text(path))
    } else {
      false
    }
  } catch io.Error { reason: :denied | :missing | :too_large | :not_utf8, .. } {
    false
  }
}

fn is_plain_file(path: Path) -> Bool { io.stat_no_follow(path)?.kind == :file }

fn begins_with(path: Path, opening: [u8]) -> Bool {
  io.open(path).read_exact(0, opening.size) is some(start) and start == opening
}
