// What is kept between visits. A stone can be set again from its name, so only the player's own
// work is saved.
import json { Json }
import ./carving { Digit, all_digits }
import ./deduction { UnknownNumber, all_unknowns, unknown_at }
import ./grid { SpotNumber, all_spots }
import ./setter { Grade, StoneNumber }
import ./work { Work }

pub data StoneName { grade: Grade, number: StoneNumber }

// The name as it's written in an address, such as "altar-3".
pub fn StoneName.slug(self) -> Text { "{@grade.name}-{@number}" }

// The name as the page shows it, such as "Altar 3".
pub fn StoneName.title(self) -> Text { "{@grade.title} {@number}" }

pub fn StoneName.read(slug: Str) -> StoneName? {
  (grade, some(number)) = slug.cut('-') else return none
  StoneName { grade: try Grade.from_name(grade), number: try StoneNumber.of(try number.to_int()) }
}

// A digit that's recarved, or a carry that's noted.
pub data Writing is Json { unknown: UnknownNumber, value: Int }
pub data Pencilling is Json { spot: SpotNumber, digits: List<Int> }

pub data Record {
  written: List<Writing> = [],
  is_restored: Bool = false,
  pencilled: List<Pencilling> = [],
}

// Saves have had this name since the first release, though it covers digits as well as carries.
pub Record is Json { written as "notes" }

// The stones are found by their slugs.
pub data Progress is Json { stones: Map<Text, Record> = Map(), last_opened: Text = "" }

pub fn Progress.keep(edit self, name: StoneName, work: Work) {
  edit record = @stones.get_or_insert(name.slug(), Record {})
  record.is_restored = work.is_restored()
  record.written = all_unknowns.filter_map(unknown => {
    Writing { unknown: unknown.number(), value: try work.written_at(unknown) }
  })

  record.pencilled = all_spots.filter_map(spot => {
    digits = all_digits.filter(digit => work.has_mark(spot, digit)).map(digit => Int(digit))
    if digits.is_empty() { none } else { Pencilling { spot: spot.number(), digits } }
  })
}

// Saved marks, digits and carries are made again one by one, so any that the stone rules out are
// dropped. The marks go first, since a recarved digit takes no pencil.
pub fn Progress.resume(self, name: StoneName) -> Work {
  var work = Work(setter.set(name.grade, name.number))
  record = @stones.get(name.slug()) else return work
  for pencilling in record.pencilled {
    for digit in pencilling.digits.filter_map(value => Digit.of(value)) {
      _ = work.set_mark(grid.spot_at(pencilling.spot), digit, true)
    }
  }

  for writing in record.written { _ = work.write(unknown_at(writing.unknown), writing.value) }
  work
}

pub fn Progress.is_restored(self, name: StoneName) -> Bool {
  @stones.get(name.slug()) is some(record) and record.is_restored
}

pub fn Progress.restored_count(self, grade: Grade) -> Int {
  @stones.count((slug, record) => record.is_restored and StoneName.read(slug)?.grade == grade)
}

// The first stone from this one on that is still to be restored.
pub fn Progress.unrestored_from(self, start: StoneName) -> StoneName {
  var name = start
  while @is_restored(name) and name.plus(1) is some(next) { name = next }
  name
}

pub fn StoneName.plus(self, offset: Int) -> StoneName? {
  StoneName { grade: @grade, number: try StoneNumber.of(@number + offset) }
}
