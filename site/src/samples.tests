// A small puzzle that the tests can work by hand.
//
//      6 + 17 = 23      The 6 keeps a centered dot, so it's 6 or 8.
//      8 +  5 = 13      The 17 keeps a dot off center, so it's 17 or 19.
//     14 + 22 = 36      The 8 and the 5 are gone.
import ./carving { Patch, all_patches }
import ./grid { Entry, Index, Spot }
import ./puzzle { Puzzle }

pub const small_entries: [Entry; 9] = [6, 17, 0, 8, 5, 0, 0, 0, 0]

pub fn ones(row: Index, column: Index) -> Spot { Spot { row, column, place: 0 } }

pub fn all_but(kept: Patch) -> List<Patch> { all_patches.filter(patch => patch != kept) }

pub fn small_puzzle() -> Puzzle {
  var puzzle = Puzzle(small_entries, 2)
  is_chipped = puzzle.chip(ones(0, 0), all_but(10))
    and puzzle.chip(ones(0, 1), all_but(23))
    and puzzle.chip(ones(1, 0), all_patches)
    and puzzle.chip(ones(1, 1), all_patches)

  if not is_chipped { panic("the sample should be deducible") }
  puzzle
}
