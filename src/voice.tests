expect [0, 1, 6, 7, 8, 14].map(depth => note_name(depth)) == ["C5", "B4", "D4", "C4", "B3", "C3"]

test "a voice is recognized three notes on, and not four" {
  expect is_recognized(5, 5) and is_recognized(8, 5) and not is_recognized(9, 5)
}

// Returns how many cells of unbroken woods a call crosses.
fn range_in_woods(voice: Depth) -> Int {
  var cells = 0
  while carries(voice, SoundPath { distance: cells + 1, foliage: cells + 1 }) { cells += 1 }
  cells
}

test "a hatchling's call crosses 22 cells of open ground, and 10 of woods" {
  expect carries(0, SoundPath { distance: 22, foliage: 0 })
  expect not carries(0, SoundPath { distance: 23, foliage: 0 })
  expect range_in_woods(0) == 10
}

test "a grown call goes almost three times as far through woods" { expect range_in_woods(12) == 28 }

test "woods stop muffling a call any less at sixteen notes" {
  expect [15, 16, 18, 24].map(notes => range_in_woods(notes)) == [34, 38, 41, 50]
}
