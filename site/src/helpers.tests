import ./code
import ./tile { Tile }

pub fn tiles_of(text: Str) -> List<Tile> { code.read(text) else panic("the test has a bad code") }

// A full rack, with no copies, that fits together in too many ways for one shift.
pub const endless_code = "gbBB-RgRB-bbgB-gbgB-rbGB-BbrG-GbbB-bbbb"

// A design at par for each goal, in order. These are spoilers.
pub const par_codes: List<Text> = [
  "RbrB",
  "RRrB-gbGr",
  "RbgB-GRGr-gRrr",
  "RBbB-Bbrb",
  "RGrb-RBrR-RbrG-Rgrg-RrrB",
  "rbbb-BBbR-grGB-BbRb",
  "RBBR-GrrR-brrB-Rbgb",
  "gRrB-Rbgg-GGGr",
  "gbgg-gGgr-GRGB-GbGr-gRGB",
  "Rrbg-bGrB-RbbG-BgrR-RrBG",
  "gRbB-gGGr-GRGB-Bbgg-gGgr-GbGg",
  "bbbB-BbRb-RrBB-rBrR",
  "GgGB-Rbgg-RGgr-GRGG-gRrr",
  "Rrbb-RBrR-BBbR-BrrB-BbrG-Bgrb",
  "Rrbb-RBrR-Bbrb-BBbR-BrrB-Bbbb",
  "BGrB-RBbB-Rbrg-RGrb",
  "gRrB-GRGB-gbgg-gGgr-RRgB-GbGr",
  "rbGB-GbbB-bbgB-BbrG-RgRB-gbBB",
]
