// How one digit is carved, and what is left of it once the stone has been chipped.
//
// A digit's face is a grid of patches, each of which is either whole or lost. Bars lie on the
// lowest tiers, and the dots sit centered on the tier above them. This is thirteen:
//
//     . . . . . . .   tier 3
//     . o . o . o .   tier 2
//     = = = = = = =   tier 1
//     = = = = = = =   tier 0

pub const tiers = 4
pub const patches_per_tier = 7
pub const patch_count = 28

pub type Digit = Int where 0 <= it <= 19

// Patches are numbered from the bottom left, a tier at a time.
pub type Patch = Int where 0 <= it < patch_count

// What one patch shows. The word "mark" is kept for the pencil's.
pub type Motif = bare | dot | bar | shell

pub const all_digits: List<Digit> = List.filled_by(20, digit => digit)
pub const all_patches: List<Patch> = List.filled_by(patch_count, patch => patch)

table has_dot(dots: Int, across: Int) -> Bool {
  1 | 3                => true
  2 | 2 or 4           => true
  3 | 1 or 3 or 5      => true
  4 | 0 or 2 or 4 or 6 => true
  _ | _                => false
}

pub fn motif_at(digit: Digit, patch: Patch) -> Motif {
  (tier, across) = (patch / patches_per_tier, patch % patches_per_tier)
  bars = digit / 5
  if digit == 0 and tier <= 1 and 1 <= across <= 5 { return :shell }
  if tier < bars { return :bar }
  if tier == bars and has_dot(digit % 5, across) { return :dot }
  :bare
}

// A carving is worth its digit, at one for a dot and five for a bar, and only zero has a shell.
const is_each_read_rightly: Bool = all_digits.all(digit => {
  motifs = all_patches.map(patch => motif_at(digit, patch))
  bars = motifs.count(motif => motif == :bar) / patches_per_tier
  motifs.count(motif => motif == :dot) + 5 * bars == digit and motifs.has(:shell) == (digit == 0)
})

claim is_each_read_rightly

// What survives of one digit. A lost patch is none, so a face can't give away what was there.
pub data Face { patches: [Motif?; patch_count] }

pub fn Face.carved(digit: Digit) -> Face {
  claim every patch: Patch { result.patches[patch] == motif_at(digit, patch) }

  var patches: [Motif?; patch_count] = [none; patch_count]
  for patch in 0..patch_count { patches[patch] = motif_at(digit, patch) }
  Face { patches }
}

pub fn Face.without(self, lost: [Patch]) -> Face {
  claim every patch: Patch {
    result.patches[patch] == if lost.has(patch) { none } else { @patches[patch] }
  }

  var patches = @patches
  for patch in lost { patches[patch] = none }
  Face { patches }
}

pub fn Face.is_worn(self) -> Bool { @patches.any(motif => motif is none) }

pub fn Face.clashes_at(self, patch: Patch, digit: Digit) -> Bool {
  @patches[patch] is some(motif) and motif != motif_at(digit, patch)
}

pub fn Face.allows(self, digit: Digit) -> Bool {
  // A candidate is allowed just when its carving agrees with all the surviving stone.
  claim result == every patch: Patch {
    @patches[patch] is none or @patches[patch] == motif_at(digit, patch)
  }

  for patch in 0..patch_count {
    if @clashes_at(patch, digit) { return false }
  }

  true
}

pub fn Face.candidates(self) -> List<Digit> {
  claim every digit: Digit { result.has(digit) == @allows(digit) }

  all_digits.filter(digit => @allows(digit))
}

// No two digits are carved alike.
pub proof fn whole_face_allows_one_digit(carved: Digit, candidate: Digit) {
  claim Face.carved(carved).allows(candidate) == (candidate == carved)
}
