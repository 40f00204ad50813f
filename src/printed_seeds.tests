// Never work these digests out again: they stand for sheets that teachers have already printed. If
// one fails, look for a change in the order of the random draws.
import codec
import sha256
import ./class_list { Pupil }
import ./class_set
import ./lesson
import ./maker { Top }
import ./printout { Printout, Request, pairs_in }
import ./pyramid { Numbers, Rows }
import ./reader { read_pyramids }
import ./solver { Level }

// The digests were taken of this very text, so it mustn't change.
fn spelled_out(clues: Numbers) -> Text {
  entries = clues.map((at, number) => "Brick \{ level: {at.row}, place: {at.place} }: {number}")
  "Map \{ {entries.join(", ")} }"
}

// Stands for every clue on the sheets, in order.
fn digest_of_clues(made: Printout) -> Text {
  sheets = pairs_in(made).map(pair => pair.sheet.contents).join("")
  puzzles = read_pyramids(sheets).map(drawn => spelled_out(drawn.numbers))
  codec.hex(sha256.sha256("[{puzzles.join(", ")}]")[..8])
}

fn lesson_digest(rows: Rows, tops: [Top], seed: Int) -> Text {
  digest_of_clues(lesson.prepare(Request { tops, rows, paper: :a4, seed }))
}

fn class_digest(rows: Rows, tops: [Top], size: Size, seed: Int, has_spares: Bool = false) -> Text {
  pupils = List.filled_by(size, at => Pupil { name: "Pupil {at}", level: Level.all[at % 3] })
  digest_of_clues(class_set.prepare(Request { tops, rows, paper: :a4, seed }, pupils, has_spares))
}

test "a scarce lesson that never had a repeat still gets the same puzzles" {
  expect lesson_digest(4, [12, 12, 12, 12], seed: 3) == "c2b3204218567689"
}

test "a lesson that falls back on the tight patterns still gets the same puzzles" {
  expect lesson_digest(7, [92], seed: 1) == "e0b69474fa3dfd70"
}

test "a lesson whose repeats were replaced still gets the same puzzles" {
  expect lesson_digest(4, List.filled(8, 14), seed: 2) == "0e72749472b7b6ac"
  expect lesson_digest(5, List.filled(8, 26), seed: 1) == "22b1e277341f8979"
}

test "a seed still gives the puzzles that it gave in the first release with class sets" {
  expect class_digest(4, [], 4, seed: 1) == "4fe906d5b5bbdd33"
  expect class_digest(3, [16, 16, 17], 40, seed: 4) == "f89b7a7b6e217b3f"
  expect class_digest(6, [128, 5000], 3, seed: 1) == "060d0b9220110dc0"
}

test "a crowded class and its spares still get the same puzzles" {
  expect class_digest(3, List.filled(6, 16), 40, seed: 1, has_spares: true) == "e97c38bcc838e5e5"
}
