// A worn stone together with its answer. The claims here are the puzzle's promise to its player,
// and since `chip` is the only way to wear one down, no setter can break them.
import ./carving { Patch }
import ./deduction { is_deducible, needs_no_guess }
import ./grid { Entry, Spot, Table }
import ./stone { Stone, is_significant }

pub type Puzzle {
  pub readonly stone: Stone,
  pub readonly original: Table,
  // The most doubtful digits that one step of the solution has to weigh at once.
  pub readonly most_open: Int,
}
  // The original's sums are exact, and it agrees with all the surviving stone.
  claim @stone.is_restored_by(@original)
  // No other table does both.
  claim every other: Table {
    if @stone.is_restored_by(other) { other == @original }
  }
  // Every digit but a leading zero has a face, however worn.
  claim every spot: Spot { @stone.is_carved(spot) == is_significant(@original, spot) }
  // The solver and the hints only look for digits that are in doubt, so every worn one has to be.
  claim every spot: Spot { @stone.is_worn(spot) == @stone.is_in_doubt(spot) }
  // However the stone has been chipped, every digit can still be found without a guess.
  claim needs_no_guess(@stone, @most_open)

pub fn Puzzle.new(entries: [Entry; 9], most_open: Int) -> Puzzle {
  claim result.original == Table.totaling(entries) and result.most_open == most_open

  original = Table.totaling(entries)
  Puzzle { stone: Stone.carved(original), original, most_open }
}

// Knocks these patches off a digit, unless that would leave it in no doubt, or leave some digit
// impossible to deduce.
pub fn Puzzle.chip(edit self, spot: Spot, lost: [Patch]) -> Bool {
  spec worn = (old @stone).chipped(spot, lost)
  claim result == (worn.is_in_doubt(spot) and needs_no_guess(worn, @most_open))
  claim @stone == if result { worn } else { old @stone }
  claim @original == old @original and @most_open == old @most_open

  chipped = @stone.chipped(spot, lost)
  if not chipped.is_in_doubt(spot) or not is_deducible(chipped, @most_open) { return false }
  @stone = chipped
  true
}
