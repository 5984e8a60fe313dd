// Sets of tiles that several files test with, and ways to make more.
import random
import ./code
import ./design { Design }
import ./tile { Tile }

pub fn tiles_of(text: Str) -> List<Tile> { code.read(text) else panic("the test has a bad code") }

pub fn design_of(text: Str) -> Design {
  Design.from_code(text) else panic("the test has a bad code")
}

// The code of each tile in a set.
pub fn words_of(code: Str) -> List<Text> { code.split('-').list().map(word => "{word}") }

// These fit together in too many ways for one shift, which ends with 30 sizes ruled out.
pub const overtime_code = "gbBB-RgRB-bbgB-gbgB-rbGB-BbrG-GbbB"

// A full rack, with no copies, that outlasts his shift too.
pub const endless_code = "{overtime_code}-bbbb"

// These are the same tiles, which make a 5 × 5. He needs 2,999,986 steps for the first order, and
// 3,001,736 for the second.
pub const just_in_time_code = "GbGB-bbRB-RbBg-GbrB-bbrB-gGBB-RbGB"
pub const too_late_code = "GbGB-bbRB-gGBB-RbBg-bbrB-GbrB-RbGB"

// They score 36, and take him a few seconds.
pub const six_tiles = "GBBG-bRRb-rGGr-gbbg-BrrB-RggR"

// A design at par for each goal, in order. These are spoilers.
pub const par_codes: List<Text> = [
  "RbrB",
  "RRrB-gbGr",
  "RbgB-GRGr-gRrr",
  "RBbB-Bbrb",
  "RGrb-RBrR-RbrG-Rgrg-RrrB",
  "rbbb-BBbR-grGB-BbRb",
  "RBBR-GrrR-brrB-Rbgb",
  "gRrB-Rbgg-GGGr",
  "gbgg-gGgr-GRGB-GbGr-gRGB",
  "Rrbg-bGrB-RbbG-BgrR-RrBG",
  "gRbB-gGGr-GRGB-Bbgg-gGgr-GbGg",
  "bbbB-BbRb-RrBB-rBrR",
  "GgGB-Rbgg-RGgr-GRGG-gRrr",
  "Rrbb-RBrR-BBbR-BrrB-BbrG-Bgrb",
  "Rrbb-RBrR-Bbrb-BBbR-BrrB-Bbbb",
  "BGrB-RBbB-Rbrg-RGrb",
  "gRrB-GRGB-gbgg-gGgr-RRgB-GbGr",
  "rbGB-GbbB-bbgB-BbrG-RgRB-gbBB",
]

// Some tiles and a plan, as the words and rows of a link.
pub data Sketch { words: List<Text>, rows: List<Text> }

pub fn Sketch.to_code(self) -> Text { "{@words.join("-")}/{@rows.join("-")}" }

// A sketch of any size, whose edges are drawn from those letters.
pub fn random_sketch(seed: u32, edges: Str, has_gaps: Bool) -> Sketch {
  var dice = random.new(seed)
  (tile_count, width, height) = (1 + dice.below(8), 1 + dice.below(6), 1 + dice.below(6))
  letters = "ABCDEFGH"[..tile_count] + if has_gaps { "x" } else { "" }
  Sketch {
    words: List.filled_by(tile_count, _ => random_word(edit dice, edges, 4)),
    rows: List.filled_by(height, _ => random_word(edit dice, letters, width)),
  }
}

fn random_word(edit dice: random.Rng, letters: Str, size: Int) -> Text {
  var word = ""
  for _ in 0..size { word.push(letters[dice.below(letters.size)]) }
  word
}
