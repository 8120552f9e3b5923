// Her voice: what it's called, who recognizes it, and how far it carries.

// A pitch, as the number of notes of the scale below the call that she hatched with.
pub type Depth = Size

// A relative recognizes a voice that's at most this many notes from the one that it remembers.
pub const tolerance = 3

// What lies between a caller and a listener. `foliage` is how much of it is trees, where a cell of
// woods counts 1 and a thicket 2.
pub data SoundPath { distance: Size, foliage: Size }

// Returns the note's name, going down the white keys of a piano from C5.
pub fn note_name(depth: Depth) -> Text {
  letter = ["C", "B", "A", "G", "F", "E", "D"][depth % 7]
  "{letter}{5 - depth.ceil_div(7)}"
}

pub fn is_recognized(voice: Depth, remembered: Depth) -> Bool {
  claim result == (remembered - 3 <= voice <= remembered + 3)

  (voice - remembered).abs() <= tolerance
}

// Returns how many cells of open ground a call crosses.
pub fn open_range(voice: Depth) -> Int { 22 + 2 * voice }

// Returns the range that a call loses to each unit of foliage, in tenths of a cell. Leaves scatter
// a high note more than a low one.
fn muffling(voice: Depth) -> Int { max(12 - voice / 2, 4) }

pub fn carries(voice: Depth, path: SoundPath) -> Bool {
  10 * path.distance + path.foliage * muffling(voice) <= 10 * open_range(voice)
}

// A deeper call carries wherever a higher one does, and along any path that's easier.
pub proof fn deeper_carries(high: Depth, deep: Depth, hard: SoundPath, easy: SoundPath) {
  require high <= deep, easy.distance <= hard.distance, easy.foliage <= hard.foliage

  claim if carries(high, hard) { carries(deep, easy) }
}
