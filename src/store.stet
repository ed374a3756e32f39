// Keeps the player's progress in one file, which several games may share. The file is only ever
// replaced whole, so reading it takes no lock, and a kill leaves the old one or the new one.
import io
import json { Json }
import settings
import ./app { App }
import ./levels { LevelId, LevelNumber }
import ./progress { Progress }

// `last_opened` has one level for each seed, and ends with the seed that was opened last.
pub type Saved { pub readonly progress: Progress, last_opened: List<LevelId> }

Saved is Json { is_saved = true }

claim every saved: Saved { json.decode_saved<Saved>(json.encode(saved)) == saved }

pub fn Saved.new() -> Saved { Saved { progress: Progress.new(), last_opened: [] } }

pub fn Saved.last_seed(self) -> u32? { @last_opened.last()?.seed }

pub fn Saved.level_to_carry_on(self, seed: u32) -> LevelNumber {
  @progress.first_unwon(seed, @last_opened.last_where(id => id.seed == seed)?.number else 1)
}

// Half of the two seconds for which a suspended game may hold this one up.
const patience = 1s

type Problem = no_home | not_understood

// A relative path counts as not set, or each working folder would have progress of its own.
fn if_absolute(take path: Path?) -> Path? {
  if path is some(found) and found.display().starts_with("/") { path } else { none }
}

fn folder() -> Path {
  if_absolute(settings.path("XDG_STATE_HOME/after-you"))
    else if_absolute(settings.path("HOME/.local/state/after-you"))
    else fail Problem.no_home
}

fn file() -> Path { "{folder()}/progress.json" }

// `contents` is none if nothing has been saved yet.
fn decode(contents: [u8]?) -> Saved {
  bytes = contents else return Saved.new()
  json.decode_saved<Saved>(bytes) catch _ { fail Problem.not_understood }
}

pub fn load() -> Saved {
  // Reading a named pipe would wait for ever.
  if io.stat(file()) is some(found) and found.kind is not :file { fail io.error(file(), :not_file) }
  decode(io.read(file())) catch io.Error { reason: :missing, .. } { decode(none) }
}

// What the file should hold once this game's progress has been added to it. `opened` has the
// openings that haven't been saved yet, and `current` is the level in play.
fn updated(contents: [u8]?, progress: Progress, opened: [LevelId], current: LevelId) -> Saved {
  claim if succeeds {
    result.progress.includes(decode(contents).progress) and result.progress.includes(progress)
  }

  // It always says where to carry on with this seed. Only an opening changes a place that's saved.
  claim if succeeds { result.last_opened.any(id => id.seed == current.seed) }
  claim if succeeds and opened.is_empty() {
    before = decode(contents).last_opened
    is_known = before.any(id => id.seed == current.seed)
    result.last_opened == if is_known { before } else { before + [current] }
  }

  var saved = decode(contents)
  saved.progress.take_in(progress)
  for id in opened {
    saved.last_opened.retain(earlier => earlier.seed != id.seed)
    saved.last_opened.push(id)
  }

  if not saved.last_opened.any(id => id.seed == current.seed) { saved.last_opened.push(current) }
  saved
}

fn save(progress: Progress, opened: [LevelId], current: LevelId, wait: Duration) {
  io.make_folders(folder())
  io.update(
    file(),
    wait: wait,
    contents => json.encode(updated(contents, progress, opened, current)).into_bytes(),
  )
}

// `trouble` says why the last save failed, and `is_held_up` that it was kept out by another game.
// The opening of a level is saved just once, so that it can't overtake another game's later one.
pub type Store {
  pub readonly trouble: Text? = none,
  is_held_up: Bool = false,
  openings_saved: Size = 0,
}

pub fn Store.new() -> Store { Store {} }

// Takes in the other games' progress, which lets a win be scored, and then saves this one's.
pub fn Store.sync(edit self, edit state: App) {
  claim not state.needs_sync

  // Unless it has trouble to tell of, it has saved every star and hint that the game knows of.
  claim if @trouble is none {
    load returned _ and last save(kept, _, _, _) returned _ and identical(kept, state.progress)
  }

  wait = if @is_held_up { 0s } else { patience }
  (@trouble, @is_held_up) = (none, false)
  {
    saved = load() catch e {
      state.catch_up(Progress.new())
      fail e
    }

    state.catch_up(saved.progress)
    save(state.progress, state.opened[@openings_saved..], state.level.id(), wait)
    @openings_saved = state.opened.size
  } catch e {
    @is_held_up = e is io.Error { reason: :busy, .. }
    @trouble = match e {
      io.Error(_) if @is_held_up => "its file is busy, perhaps with a suspended game"
      io.Error(cause) => "{cause.reason}"
      Problem(:not_understood) => "after-you/progress.json can't be understood"
      Problem(:no_home) => "no absolute path in XDG_STATE_HOME or HOME"
      settings.Invalid(cause) => "{cause}"
    }
  }
}
