import ./carving { Digit, Patch }

test "a whole face is drawn with its own dots and bars" {
  digit: Digit = each(0..20)
  face = Face.carved(digit)
  expect dots(face).size == digit % 5
  expect bars(face).map(bar => bar.width) == List.filled(digit / 5, 98.0)
  expect has_shell(face) == (digit == 0)
  expect scar(face, 1) == ""
}

test "a chip breaks a bar in two, and takes a dot" {
  face = Face.carved(7).without([2, 9])
  expect dots(face) == [Point { x: 63.0, y: 37.5 }]
  expect bars(face).map(bar => (bar.x, bar.width)) == [(0.0, 34.5), (35.5, 62.5)]
  expect scar(face, 1).split('M').list().size - 1 == 2
}

test "a worn face is drawn with just the motifs that survive" (digit: Digit, lost: List<Patch>) {
  face = Face.carved(digit).without(lost)
  for patch in all_patches {
    middle = center(patch)
    is_under_bar = bars(face).any(bar => {
      bar.x < middle.x < bar.x + bar.width and bar.y < middle.y < bar.y + bar_height
    })

    expect is_under_bar == (face.patches[patch] == :bar)
    expect dots(face).has(middle) == (face.patches[patch] == :dot)
  }

  expect has_shell(face)
    == (digit == 0 and [1, 2, 3, 4, 5, 8, 9, 10, 11, 12].any(patch => not lost.has(patch)))
  expect scar(face, 1).bytes.count(byte => byte == 'M') == Set.of(lost).size
}

test "any piece of bar is much longer than a dot, and lies only where every candidate has bar" {
  // This is each way to chip a tier, at each height.
  (tier, kept) = (each(0..3), each(0..128))
  face = Face.carved(15).without(all_patches.filter(patch => {
    patch / patches_per_tier != tier or (kept >> (patch % patches_per_tier)) & 1 == 0
  }))

  expect bars(face).is_empty() == (kept == 0)
  for piece in bars(face) {
    expect piece.width > 1.7 * (2.0 * dot_radius)
    for digit in face.candidates() {
      expect bars(Face.carved(digit)).any(whole => {
        whole.y == piece.y and whole.x <= piece.x and piece.x + piece.width <= whole.x + whole.width
      })
    }
  }
}

test "a scar's edge stays close to the patches that are lost" (lost: List<Patch>, seed: u16) {
  face = Face.carved(19).without(lost)
  for across in 1..patches_per_tier {
    for tier in 1..tiers {
      (drawn, exact) = (ragged_corner(face, across, tier, seed), point(F64(across), F64(tier)))
      expect (drawn.x - exact.x).abs() < 4.5 and (drawn.y - exact.y).abs() < 4.5
    }
  }
}
