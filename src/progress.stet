// What the player has done on each level that they've opened.
import json { Json }
import ./levels { LevelId, LevelNumber }
import ./stars { Stars }

// A level's best stars, and how many hints have been asked for.
pub data Record { stars: Stars, hints: Size }

const untouched = Record { stars: 0, hints: 0 }

pub type Progress { pub readonly records: Map<LevelId, Record> }
  claim every method { @includes(old self) }

pub Progress is Json

pub fn Progress.new() -> Progress { Progress { records: Map() } }

// No level, star or hint of the other's is missing here.
pub spec fn Progress.includes(self, other: Progress) -> Bool {
  every id, record in other.records {
    @records.get(id) is some(kept) and kept.stars >= record.stars and kept.hints >= record.hints
  }
}

pub fn Progress.of(self, id: LevelId) -> Record { @records.get(id) else untouched }

// Keeps the best stars and the most hints.
pub fn Progress.raise(edit self, id: LevelId, stars: Stars = 0, hints: Size = 0) {
  claim @records.has(id)
  claim @of(id).stars == max((old self).of(id).stars, stars)
  claim @of(id).hints == max((old self).of(id).hints, hints)
  claim every other: LevelId {
    other == id or @records.get(other) == (old @records).get(other)
  }

  before = @of(id)
  @records[id] = Record { stars: max(before.stars, stars), hints: max(before.hints, hints) }
}

pub fn Progress.take_in(edit self, other: Progress) {
  claim @includes(other)
  claim every id: LevelId {
    @of(id).stars == max((old self).of(id).stars, other.of(id).stars)
      and @of(id).hints == max((old self).of(id).hints, other.of(id).hints)
  }

  for id, record in other.records { @raise(id, record.stars, record.hints) }
}

const always_listed: List<LevelNumber> = [1, 2, 3, 4, 5, 6, 7, 8, 9]

pub fn Progress.listed(self, seed: u32) -> List<LevelNumber> {
  claim result.is_sorted()
  claim every number: LevelNumber {
    result.has(number) == (number <= 9 or @records.has(LevelId { seed, number }))
  }

  var numbers = copy always_listed
  for id, _ in @records {
    invariant every number: LevelNumber {
      level = LevelId { seed, number }
      numbers.has(number) == (number <= 9 or (@records.has(level) and not _rest.has(level)))
    }

    if id.seed == seed and not always_listed.has(id.number) { numbers.push(id.number) }
  }

  numbers.sorted()
}

pub fn Progress.total(self, seed: u32) -> Int {
  @records.entry_list().filter(entry => entry.key.seed == seed).sum(entry => Int(entry.value.stars))
}

pub fn Progress.first_unwon(self, seed: u32, from: LevelNumber) -> LevelNumber {
  claim @of(LevelId { seed, number: result }).stars == 0

  // It passes over none that's unwon, even if it goes round from the highest level to the first.
  claim every number: LevelNumber {
    if is_passed(number, from, result) { @of(LevelId { seed, number }).stars > 0 }
  }

  var reached = from
  while @of(LevelId { seed, number: reached }).stars > 0 { reached = levels.number_after(reached) }

  reached
}

spec fn is_passed(number: Int, from: Int, to: Int) -> Bool {
  if from <= to { from <= number < to } else { number >= from or number < to }
}

// Returns the first seed from this one on of which no level has been opened.
pub fn Progress.unplayed_seed(self, from: u32) -> u32 {
  claim every id, _ in @records { id.seed != result }

  played = Set.of(@records.keys().map(id => id.seed))
  var seed = from
  while played.has(seed) { seed += 1 }
  seed
}
