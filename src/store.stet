// Keeps the player's progress in one file, which several games may share. The file is only ever
// replaced whole, so reading it takes no lock, and a kill leaves the old one or the new one.
import io
import json { Json }
import settings
import ./app { App }
import ./levels { LevelId, LevelNumber }
import ./progress { Progress }

// `last_opened` has one level for each seed, and ends with the seed that was opened last.
pub type Saved { pub readonly progress: Progress, last_opened: List<LevelId> }

Saved is Json { is_saved = true }

claim every saved: Saved { json.decode_saved<Saved>(json.encode(saved)) == saved }

pub fn Saved.new() -> Saved { Saved { progress: Progress.new(), last_opened: [] } }

pub fn Saved.last_seed(self) -> u32? { @last_opened.last()?.seed }

pub fn Saved.level_to_carry_on(self, seed: u32) -> LevelNumber {
  @progress.first_unwon(seed, @last_opened.last_where(id => id.seed == seed)?.number else 1)
}

// Half of the two seconds for which a suspended game may hold this one up.
const patience = 1s

// Why progress couldn't be saved. `held_up` means that another game kept this one out.
pub type Failure = no_home | not_understood | held_up | other(Text)

pub fn Failure.reason(self) -> Text {
  match self {
    :no_home => "no absolute path in XDG_STATE_HOME or HOME"
    :not_understood => "after-you/progress.json can't be understood"
    :held_up => "its file is busy, perhaps with a suspended game"
    :other(reason) => reason
  }
}

// A relative path counts as not set, or each working folder would have progress of its own.
fn if_absolute(take path: Path?) -> Path? {
  if path is some(found) and found.display().starts_with("/") { path } else { none }
}

fn folder() -> Path {
  if_absolute(settings.path("XDG_STATE_HOME/after-you"))
    else if_absolute(settings.path("HOME/.local/state/after-you"))
    else fail Failure.no_home
}

fn file() -> Path { "{folder()}/progress.json" }

// `contents` is none if nothing has been saved yet.
fn decode(contents: [u8]?) -> Saved {
  bytes = contents else return Saved.new()
  json.decode_saved<Saved>(bytes) catch _ { fail Failure.not_understood }
}

pub fn load() -> Saved {
  // Reading a named pipe would wait for ever.
  if io.stat(file()) is some(found) and found.kind is not :file { fail io.error(file(), :not_file) }
  decode(io.read(file())) catch io.Error { reason: :missing, .. } { decode(none) }
}

// What the file should hold once this game's progress has been added to it. `opened` has the
// openings that haven't been saved yet, and `current` is the level in play.
fn updated(contents: [u8]?, progress: Progress, opened: [LevelId], current: LevelId) -> Saved {
  claim if succeeds {
    result.progress.includes(decode(contents).progress) and result.progress.includes(progress)
  }

  // It always says where to carry on with this seed. Only an opening changes a place that's saved.
  claim if succeeds { result.last_opened.any(id => id.seed == current.seed) }
  claim if succeeds and opened.is_empty() {
    before = decode(contents).last_opened
    is_known = before.any(id => id.seed == current.seed)
    result.last_opened == if is_known { before } else { before + [current] }
  }

  var saved = decode(contents)
  saved.progress.take_in(progress)
  for id in opened {
    saved.last_opened.retain(earlier => earlier.seed != id.seed)
    saved.last_opened.push(id)
  }

  if not saved.last_opened.any(id => id.seed == current.seed) { saved.last_opened.push(current) }
  saved
}

fn save(progress: Progress, opened: [LevelId], current: LevelId, wait: Duration) {
  io.make_folders(folder())
  io.update(
    file(),
    wait: wait,
    contents => json.encode(updated(contents, progress, opened, current)).into_bytes(),
  )
}

// `failure` is that of the latest sync, or none if it saved everything.
pub type Store { pub readonly failure: Failure? = none }

pub fn Store.new() -> Store { Store {} }

// Takes in the other games' progress, which lets a win be scored, and then saves this one's.
pub fn Store.sync(edit self, edit state: App) {
  claim not state.needs_sync

  // Unless it has a failure to tell of, it has saved every star and hint that the game knows of.
  claim if @failure is none {
    load returned _ and last save(kept, _, _, _) returned _ and identical(kept, state.progress)
  }

  wait = @time_to_wait()
  @failure = none
  load_and_save(edit state, wait) catch e {
    @failure = match e {
      Failure(known) => known
      io.Error { reason: :busy, .. } => :held_up
      io.Error(cause) => :other("{cause.reason}")
      settings.Invalid(cause) => :other("{cause}")
    }
  }
}

// A game that has held this one up isn't waited for again until it has let go.
fn Store.time_to_wait(self) -> Duration {
  if @failure is some(:held_up) { 0s } else { patience }
}

fn load_and_save(edit state: App, wait: Duration) {
  saved = load() catch e {
    // There's nothing to take in, but play goes on, so a win still has to be scored.
    state.catch_up(Progress.new())
    fail e
  }

  state.catch_up(saved.progress)
  save(state.progress, state.unsaved_openings, state.level.id(), wait)
  state.forget_openings()
}
