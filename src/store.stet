// Keeps the player's progress in one file, which several games may share. The file is only ever
// replaced whole, so reading it takes no lock, and a kill leaves the old one or the new one.
import io
import json { Json }
import settings
import ./app { App }
import ./progress { Progress }

data Saved { progress: Progress }

Saved is Json { is_saved = true }

// Half of the two seconds for which a suspended game may hold this one up.
const patience = 1s

type Problem = no_home | not_understood

fn folder() -> Path {
  settings.path("XDG_STATE_HOME/after-you")
    else settings.path("HOME/.local/state/after-you")
    else fail Problem.no_home
}

fn file() -> Path { "{folder()}/progress.json" }

// `contents` is none if nothing has been saved yet.
fn decode(contents: [u8]?) -> Saved {
  bytes = contents else return Saved { progress: Progress.new() }
  json.decode_saved<Saved>(bytes) catch _ { fail Problem.not_understood }
}

fn load() -> Saved {
  decode(io.read(file())) catch io.Error { reason: :missing, .. } { decode(none) }
}

// What the file should hold once this game's progress has been added to it.
fn updated(contents: [u8]?, progress: Progress) -> Saved {
  claim if succeeds {
    result.progress.includes(decode(contents).progress) and result.progress.includes(progress)
  }

  var saved = decode(contents)
  saved.progress.take_in(progress)
  saved
}

fn save(progress: Progress, wait: Duration) {
  io.make_folders(folder())
  io.update(file(), wait: wait, contents => json.encode(updated(contents, progress)).into_bytes())
}

// `trouble` says why the last save failed, and `is_held_up` that it was kept out by another game.
pub type Store { pub readonly trouble: Text? = none, is_held_up: Bool = false }

pub fn Store.new() -> Store { Store {} }

// Takes in the other games' progress, which lets a win be scored, and then saves this one's.
pub fn Store.sync(edit self, edit state: App) {
  wait = if @is_held_up { 0s } else { patience }
  (@trouble, @is_held_up) = (none, false)
  {
    saved = load() catch e {
      state.catch_up(Progress.new())
      fail e
    }

    state.catch_up(saved.progress)
    save(state.progress, wait)
  } catch e {
    @is_held_up = e is io.Error { reason: :busy, .. }
    @trouble = match e {
      io.Error(_) if @is_held_up => "its file is busy, perhaps with a suspended game"
      io.Error(cause) => "{cause.reason}"
      Problem(:not_understood) => "after-you/progress.json can't be understood"
      Problem(:no_home) => "neither XDG_STATE_HOME nor HOME is set"
      settings.Invalid(cause) => "{cause}"
    }
  }
}
