// The pattern book, which keeps the player's most economical floor for each score.
import ./design { Design }
import ./inspection { Finding, inspect }

// Par is the fewest tiles that are known to earn a score. Fewer may be possible.
pub data Goal { key score: Int, par: Int }

const pars: List<(Int, Int)> = [
  (1, 1), (2, 2), (3, 3), (4, 2), (5, 5), (6, 4), (8, 4), (9, 3), (10, 5),
  (12, 5), (15, 6), (16, 4), (18, 5), (20, 6), (24, 6), (25, 4), (30, 6), (36, 6),
]

pub const goals: List<Goal> = pars.map(((score, par)) => Goal { score, par })

pub type Book { floors: Map<Int, Finding> = Map() }
  claim every score, finding in @floors { finding.score() == score }

// Only designs are saved, and never scores, so each has to pass inspection again to get in.
pub fn Book.from_codes(codes: [Text]) -> Book {
  // Whatever order they were saved in, no design is passed over for one with more tiles.
  claim every code in codes {
    if finding_for(code) is some(finding) { result.has_as_good_as(finding) }
  }

  // No floor is in the book unless one of the designs earned it.
  claim every _, finding in result.floors {
    any code in codes { finding_for(code) == finding }
  }

  var book = Book {}
  for code in codes {
    if finding_for(code) is some(finding) { book.add(finding) }
  }

  book
}

fn finding_for(code: Str) -> Finding? {
  claim match Design.from_code(code) {
    none => result is none
    some(design) => match inspect(design.tiles).verdict_on(design.tiles) {
      :smallest(finding) => result == finding and finding.block.tiles == design.tiles
      :no_block | :undecided => result is none
    }
  }

  design = try Design.from_code(code)
  if inspect(design.tiles).verdict_on(design.tiles) is :smallest(finding) { finding } else { none }
}

pub fn Book.floor(self, score: Int) -> Finding? {
  claim (result is none) == not @floors.has(score)
  claim if result is some(finding) { finding.block.cells.size == score }

  @floors.get(score)
}

// The book has a floor with the same score, from no more tiles.
spec fn Book.has_as_good_as(self, finding: Finding) -> Bool {
  @floor(finding.score()) is some(kept) and kept.block.tiles.size <= finding.block.tiles.size
}

pub fn Book.is_improved_by(self, finding: Finding) -> Bool {
  claim result == not @has_as_good_as(finding)

  kept = @floors.get(finding.score()) else return true
  finding.block.tiles.size < kept.block.tiles.size
}

fn Book.add(edit self, finding: Finding) {
  claim @floors.has(finding.score())

  // A floor gets in just when its score is new, or it needs fewer tiles than the one that's there.
  claim if old @has_as_good_as(finding) {
    identical(self, old self)
  } else {
    @floor(finding.score()) == finding
  }

  claim every score: Int {
    if score != finding.score() { @floor(score) == old @floor(score) }
  }

  // A floor is never lost, except to one that needs fewer tiles.
  claim every score, before in old @floors {
    @floors.get(score) is some(after)
      and (after == before or after.block.tiles.size < before.block.tiles.size)
  }

  if @is_improved_by(finding) { @floors[finding.score()] = finding }
}

pub fn Book.floor_count(self) -> Int { @floors.size }

pub fn Book.best_score(self) -> Int? {
  claim if result is some(best) { @floors.has(best) }
  claim every score, _ in @floors { result is some(best) and score <= best }

  @floors.keys().max()
}

pub fn Book.has_star(self, goal: Goal) -> Bool {
  @floors.get(goal.score) is some(finding) and finding.block.tiles.size <= goal.par
}
