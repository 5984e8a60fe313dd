// The pattern book, which keeps the player's most economical floor for each score.
import ./design { Design }
import ./inspection { Finding, inspect }

// Par is the fewest tiles that are known to earn a score. Fewer may be possible.
pub data Goal { key score: Int, par: Int }

const pars: List<(Int, Int)> = [
  (1, 1), (2, 2), (3, 3), (4, 2), (5, 5), (6, 4), (8, 4), (9, 3), (10, 5),
  (12, 5), (15, 6), (16, 4), (18, 5), (20, 6), (24, 6), (25, 4), (30, 6), (36, 6),
]

pub const goals: List<Goal> = pars.map(((score, par)) => Goal { score, par })

pub type Book { floors: Map<Int, Finding> = Map() }
  claim every score, finding in @floors { finding.score() == score }

// Only designs are saved, and never scores, so each has to pass inspection again to get in.
pub fn Book.from_codes(codes: [Text]) -> Book {
  var book = Book {}
  for code in codes {
    design = Design.from_code(code) else continue
    if inspect(design.tiles).verdict() is :smallest(finding) { book.add(finding) }
  }

  book
}

pub fn Book.floor(self, score: Int) -> Finding? { @floors.get(score) }

pub fn Book.is_improved_by(self, finding: Finding) -> Bool {
  kept = @floors.get(finding.score()) else return true
  finding.block.tiles.size < kept.block.tiles.size
}

fn Book.add(edit self, finding: Finding) {
  claim @floors.has(finding.score())

  // A floor is never lost, except to one that needs fewer tiles.
  claim every score, before in old @floors {
    @floors.get(score) is some(after)
      and (after == before or after.block.tiles.size < before.block.tiles.size)
  }

  if @is_improved_by(finding) { @floors[finding.score()] = finding }
}

pub fn Book.floor_count(self) -> Int { @floors.size }

pub fn Book.best_score(self) -> Int? { @floors.keys().max() }

pub fn Book.has_star(self, goal: Goal) -> Bool {
  @floors.get(goal.score) is some(finding) and finding.block.tiles.size <= goal.par
}
