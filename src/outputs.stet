// The errors file and the audio: where they may go, and how they're saved.
import cli
import file_details
import io
import ./first_word
import ./mixer { Mixer }
import ./report
import ./score { Score }
import ./tower { Gap, Ringing }
import ./voice
import ./wav

pub data Outputs { errors: cli.File?, audio: cli.File? }

// One of the run's files. A score that comes through standard input has no name.
pub type RunFile = named(Path) | unnamed(io.Stat)

// An output would destroy another file. One that just can't be written fails with an `io.Error`.
pub type Clash = shares_a_file | replaces_a_score(Text)

Clash is Shown {
  fn text(self) -> Text {
    match self {
      :shares_a_file => "the score and each output need a file of their own"
      :replaces_a_score(name) => "\"{name}\" holds a score, so an output can't replace it"
    }
  }
}

pub type Stream = stdout | stderr

// Refuses bad outputs before the ringing, and changes no file. `source` is the score's file.
//
// The first check to fail decides the message and the exit code. Any of them can fail just in
// looking a file up, so even the order of the two outputs within a step is something users see.
pub fn Outputs.check(self, source: RunFile?, score: Score, gap: Gap) {
  require not score.rounds.is_empty()
  claim if succeeds { @audio is none or not is_due_too_late(score, gap) }

  @check_existing_files(source)
  for output in [@audio, @errors] { check_not_score(output) }
  for output in [@errors, @audio] { check_writable(output) }

  // Two names for a new file wait until now, so that a bad place for it is reported first.
  check_distinct(named(@errors), named(@audio))
  if @audio is not none { check_length(score, gap) }
}

// Saves the errors first, so that they're kept if the audio fails. A ringing can take minutes, in
// which someone may save a score under an output's name, so each is looked at again.
pub fn Outputs.save(self, score: Score, ringing: Ringing) {
  if @errors is some(file) {
    check_not_score(file)
    io.save_or_print(file.path(), add => report.write_errors(score, ringing, add))
  }

  if @audio is some(file) {
    // Some names for one new file only show once it exists, as on a disk that ignores case.
    check_distinct(named(@errors), named(@audio))
    check_not_score(file)

    // allow(slow-guard): it's one pass over the strikes, once in a run
    mixer = Mixer.new(voice.voices(score.weights), ringing.strikes)
    io.save_or_print(file.path(), add => wav.write(mixer, add))
  }
}

// Finds a place for the summary where it won't become part of an output.
pub fn Outputs.first_free_stream(self) -> Stream? {
  outputs = [@errors, @audio]
  if not outputs.any(output => is_sent_to(output, "/dev/stdout")) { return :stdout }
  if not outputs.any(output => is_sent_to(output, "/dev/stderr")) { return :stderr }
  none
}

// A device, such as a terminal, keeps nothing, so it can be shared.
fn is_sent_to(output: cli.File?, stream: Path) -> Bool {
  file = output else return false
  stat = io.stat(file.path()) else return false
  stat.kind is not :char_device and io.is_same_file(file.path(), stream)
}

// Refuses a file that's already there, and is two of the score, the errors and the audio.
fn Outputs.check_existing_files(self, source: RunFile?) {
  (errors, audio) = (named(@errors), named(@audio))

  // The two orders only give different answers if an output can't be looked up.
  pairs = if source is some(:named(_)) {
    [(audio, source), (errors, source), (errors, audio)]
  } else {
    [(errors, audio), (audio, source), (errors, source)]
  }

  for (output, other) in pairs {
    if output?.stat() is not none { check_distinct(output, other) }
  }
}

fn check_distinct(first: RunFile?, second: RunFile?) {
  if (first, second) is (some(a), some(b)) and is_same_file(a, b) { fail Clash.shares_a_file }
}

// A file that isn't there yet has no identity, so it goes by the path that would be saved to.
fn is_same_file(first: RunFile, second: RunFile) -> Bool {
  match (first.stat(), second.stat()) {
    (some(a), some(b)) => a.is_same_file(b)
    (none, none) => (first, second) is (:named(a), :named(b)) and lead_to_one_path(a, b)
    else => false
  }
}

fn lead_to_one_path(first: Path, second: Path) -> Bool {
  // `is_within` follows the links to a folder, but not one to a file that's missing.
  (a, b) = (file_details.resolve_link(first), file_details.resolve_link(second))
  io.is_within(a, b) and io.is_within(b, a)
}

fn named(output: cli.File?) -> RunFile? { :named((try output).path()) }

fn RunFile.stat(self) -> io.Stat? {
  match self {
    :named(path) => io.stat(path)
    :unnamed(stat) => stat
  }
}

// Keeps an output from replacing any score, whether or not it's the one that's being rung.
fn check_not_score(output: cli.File?) {
  file = output else return
  if holds_score(file.path()) { fail Clash.replaces_a_score(file.text()) }
}

// Reading a pipe or a device would take its bytes or wait for them, so only a file is opened.
fn holds_score(path: Path) -> Bool {
  stat = io.stat(path) else return false
  if stat.kind is not :file or stat.size == 0 { return false }
  var reader = io.reader(path)
  first_word.is_weights(() => reader.next())
}

// Refuses an output that's a folder, or that's somewhere it can't be saved.
fn check_writable(output: cli.File?) {
  file = output else return
  try_saving(file.path()) catch e {
    // Other trouble, such as a full disk, is left for the real save to meet.
    if e.reason is :missing | :not_folder | :is_folder | :denied | :read_only | :invalid { fail e }
  }
}

type Abandoned {}

// Begins a save and then gives it up, which leaves the file as it was.
fn try_saving(path: Path) fails io.Error {
  match io.stat(path)?.kind {
    some(:folder) => fail io.error(path, :is_folder)
    some(:file) | none => io.save_or_print(path, _ => { fail Abandoned {} }) catch Abandoned(_) {}

    // Opening and closing a pipe would tell its reader that the output had ended.
    else => {}
  }
}

// A WAV file's 4 GB hold this many milliseconds, at 96 bytes each.
pub spec fn is_due_too_late(score: Score, gap: Int) -> Bool {
  tower.last_beat(score, gap) > 44_739_242
}

// The audio runs on past the time that the last blow is due, but only the ringing shows how far.
fn check_length(score: Score, gap: Gap) fails wav.TooLong {
  require not score.rounds.is_empty()
  claim fails == is_due_too_late(score, gap)

  if tower.last_due(score, gap) > wav.max_ms { fail wav.TooLong {} }
}
