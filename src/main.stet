// after-you
//
// A puzzle game that's played on real busy processes.
import cli
import io
import unix { Process, ProcessControl }
import ./app { App }
import ./levels { LevelNumber }
import ./policy
import ./stopping
import ./store { Saved }
import ./worker

// A process only ever changes its own niceness to one that's above what it has just read.
claim before ProcessControl.nice(niceness) {
  last Process.priority returned :ok(current) and niceness > current
}

// Only the store writes anything. Starting a program counts as a use of files too.
claim never uses files except [files.read, store.save, worker.start]

// A puzzle: reach the target processor shares, only by making processes more polite.
data Options {
  level: LevelNumber?,  // start at this level, and not where you left off
  seed: u32?,           // play the levels that this seed gives, and not those last opened
  new: Bool,            // play a random seed that you haven't played
  worker: u8?,          // be one of the workers (the game passes this to itself)
} where not (new and seed is not none), "--new can't be used with --seed"

Options is cli.Cli {}

// A random seed is short enough to pass on to a friend.
const random_seeds = 100_000

// Opens the seed and level that the options ask for. What they leave out is where the player left
// off, or a random seed if there's none to carry on with.
fn open_first_level(options: Options) -> App {
  // The screen says why if this fails, since the first sync reads it again.
  saved = store.load() catch _ { Saved.new() }
  chosen = if options.new { none } else { options.seed else saved.last_seed() }
  seed = chosen else saved.progress.unplayed_seed(u32(Random.below(random_seeds)))
  App.new(seed, options.level else saved.level_to_carry_on(seed), saved.progress)
}

fn main() -> u8 {
  // Play only begins under Linux's normal (0) or batch (3) policy, or if the policy is unknown.
  claim before stopping.play_to_the_end(_) {
    last policy.current returned found and found is none | some(0 | 3)
  }

  options = cli.read<Options>("after-you") catch e { return cli.report(e) }
  if options.worker is some(id) { return worker.run(id) }

  // An ordinary user can't take politeness back, even to start a level.
  if Process.priority() is :ok(niceness) and niceness > 0 {
    return io.report(1, "after-you: it was started at {niceness}, but has to start at niceness 0")
  }

  if policy.current() is some(current) and not policy.heeds_niceness(current) {
    return io.report(
      1,
      "after-you: it was started under a scheduling policy that ignores niceness, but has to start under the normal or batch policy",
    )
  }

  var state = open_first_level(options)
  ending = match stopping.play_to_the_end(edit state) {
    :played(how) => how
    :no_terminal(reason) => return io.report(1, "after-you: can't use the terminal: {reason}")
  }

  number = if state.game.is_won() { state.level.next_number() } else { state.level.number }
  Console.print("To carry on, pass --seed {state.level.seed} --level {number}")

  match ending {
    :quit => 0
    :interrupted => 130  // as a shell reports Ctrl-C
  }
}
