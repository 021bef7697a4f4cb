// Reads the saved game, and forges one, for the page tests.
import json
import test_tabs { BrowserTab }
import ./deduction { Unknown }
import ./grid { Spot, all_spots }
import ./names
import ./progress { Writing, Pencilling, Progress, Record }
import ./setter { Grade }

pub const save_key = "worn-number-stone"

pub fn saved_text(tab: BrowserTab) -> Text? { tab.stored(:local, save_key) }

// Replaces the saved game with these stones, which are given by their slugs, as another tab would.
// A tab that's frozen, or in the back/forward cache, doesn't hear of it.
pub fn forge_save(tab: BrowserTab, stones: [(Text, Record)], is_heard: Bool = true) {
  save = Progress { stones: Map.of(stones, stone => stone) }
  tab.store(:local, save_key, json.encode(save), is_heard: is_heard)
}

// A stone on which only this digit, such as "Heron total, ones", is carved.
pub fn with_carving(name: Str, digit: Int) -> Record {
  Record { written: [carving(spot_named(name), digit)] }
}

// A stone that has only this pencil mark.
pub fn with_mark(name: Str, digit: Int) -> Record {
  Record { pencilled: [Pencilling { spot: spot_named(name).number(), digits: [digit] }] }
}

// A stone that has this many of its worn digits recarved, rightly.
pub fn with_right_digits(grade: Grade, number: Int, count: Int) -> Record {
  puzzle = setter.set(grade, number)
  worn = puzzle.stone.worn_spots()
  written = worn[..count].map(spot => carving(spot, puzzle.original.digit(spot)))
  Record { written, is_restored: count == worn.size }
}

fn carving(spot: Spot, digit: Int) -> Writing {
  Writing { unknown: Unknown.digit(spot).number(), value: digit }
}

fn spot_named(name: Str) -> Spot {
  all_spots.first_where(spot => names.spot(spot) == name) else panic("no digit is called {name}")
}
