// Puts a build's files in place.
import cli
import file_changes { Snapshot }
import file_details
import io
import ./exits { Trouble, exit_trouble, report }
import ./layout
import ./map_files

// The log that a build is handed may be one that it can't look at, and that mustn't stop it.
pub fn is_stderr_a_map() -> Bool {
  (has_contents("/dev/stderr") and begins_as_map("/dev/stderr")) catch _ { false }
}

// Puts the new edition in place, and returns a line that says what was kept.
pub fn install(bytes: [u8], out: cli.File, keep: cli.File?, list_files: [cli.File]) -> Text {
  if io.stat(out.path()) is none {
    if keep is some(file) { check_can_keep(file, out, list_files) }
    if create_map(out, bytes) { return "nothing kept" }
  }

  check_replaceable(out, "the output")  // A file that was named by mistake may be locked for good.
  _turn = take_turn(out, forever)
  if keep is some(file) {
    check_can_keep(file, out, list_files)
    if edition_to_keep(out, bytes) is some(edition) {
      keep_and_save(file, edition, out, bytes)
      return "kept: {file.text()}"
    }
  }

  save_map(out, bytes, :anything)
  "nothing kept"
}

// A missing output can't be locked, so it's only saved if it's still missing. Returns false if
// there's now a file to take turns at instead.
fn create_map(out: cli.File, bytes: [u8]) -> Bool {
  save_map(out, bytes, :no_file) catch io.Error(error) {
    match error.reason {
      :exists => {}
      // A name that's written in place starts out empty.
      :invalid => _ = io.open_to_write(out.path())
      else => fail error
    }

    return false
  }

  true
}

// Keeps other builds from replacing an ordinary file, until the result is dropped. The lock is on
// the file itself, so it's the same under any name, and a build that's killed leaves nothing
// behind.
fn take_turn(target: cli.File, wait: Duration) -> io.File? {
  while io.stat(target.path()) is some(stat) and stat.kind == :file {
    // /dev/stdout may lead to an empty file that only our caller is allowed to open.
    file = io.open_to_write(target.path(), create: false) catch e {
      if e.reason is :denied and stat.size == 0 { return none }
      fail e
    }

    file.lock(wait)

    // The build before this one may have put another file in its place.
    if io.stat(target.path()) is some(now) and now.is_same_file(file.stat()) { return file }
  }

  none
}

// What the output has to hold for a save to go ahead.
type Expected = no_file | same_as(Snapshot) | anything

fn save_map(out: cli.File, bytes: [u8], expected: Expected) {
  claim before io.save_new(path, saved, _) {
    file_details.resolve_link(out.path()) returned path and saved == bytes and expected is :no_file
  }

  claim before Snapshot.replace_if_unchanged(held, path, saved) {
    path == out.path() and saved == bytes and expected == :same_as(held) and was_just_judged(path)
  }

  claim before io.save(path, saved, _) {
    path == out.path() and saved == bytes and expected is :anything
  }

  claim if succeeds {
    io.save_new returned _ or Snapshot.replace_if_unchanged returned _ or io.save returned _
  }

  // This comes last, since a file may have appeared during a long build.
  check_replaceable(out, "the output")
  match expected {
    :no_file => io.save_new(file_details.resolve_link(out.path()), bytes)
    :same_as(held) => held.replace_if_unchanged(out.path(), bytes)
    :anything => io.save(out.path(), bytes)
  }
}

fn save_kept(file: cli.File, bytes: [u8], expected: Snapshot) {
  claim before Snapshot.replace_if_unchanged(_, path, saved) {
    path == file.path() and saved == bytes
  }

  claim if succeeds { Snapshot.replace_if_unchanged returned _ }

  expected.replace_if_unchanged(file.path(), bytes)
}

fn edition_to_keep(out: cli.File, new_edition: [u8]) -> List<u8>? {
  // It returns what the output holds, just if that's a valid map other than the new one.
  claim if succeeds {
    any io.stat(examined) returned found {
      examined == out.path()
        and if found is some(stat) and stat.kind == :file and stat.size != 0 {
          any io.read(path, _) returned bytes {
            path == out.path()
              and if is_valid_map(bytes) and bytes != new_edition {
                result == bytes
              } else {
                result is none
              }
          }
        } else {
          result is none
        }
    }
  }

  if not has_contents(out.path()) { return none }

  check_replaceable(out, "the output")  // A file that was named by mistake may be too big to read.
  edition = io.read(out.path())
  if edition == new_edition { return none }
  _ = map_files.decode(edition) catch _ { return none }
  edition
}

// The old edition is kept first, so that it's on the disk wherever the build is stopped.
fn keep_and_save(file: cli.File, edition: [u8], out: cli.File, new_edition: [u8]) {
  held = file_changes.snapshot(file.path())

  // The file may be another build's output. That build may want ours in turn, so this doesn't wait.
  _turn = take_turn(file, 0s)
  save_kept(file, edition, held)
  save_map(out, new_edition, :same_as(Snapshot { bytes: edition })) catch e {
    if held.bytes is some(earlier) { put_back(file, earlier, out, edition) }
    fail e
  }
}

// A build that replaced nothing shouldn't cost the edition to roll back to.
fn put_back(file: cli.File, earlier: [u8], out: cli.File, edition: [u8]) {
  {
    // A save can also fail after its rename, and then the kept edition is the only copy.
    if io.read(out.path()) == edition { save_kept(file, earlier, Snapshot { bytes: edition }) }
  } catch e {
    _ = report(exit_trouble, "{file.text()} couldn't be put back as it was ({e.reason})")
  }
}

fn check_can_keep(file: cli.File, out: cli.File, list_files: [cli.File]) {
  role = "the kept edition"
  if io.is_same_file(out.path(), file.path()) {
    fail Trouble { message: "{file.text()} is the output, so it can't be {role}" }
  }

  check_not_a_list(file, list_files, role)
  check_ordinary(file, role)
  check_replaceable(file, role)

  // Unlike the output, it's read and replaced whole even if it's empty.
  if io.stat(file.path())?.size == 0 {
    _ = io.open(file.path())
    check_saved_whole(file, role)
  }
}

pub fn check_ordinary(target: cli.File, role: Str) {
  if io.stat(target.path()) is some(stat) and stat.kind != :file {
    fail Trouble { message: "{target.text()} isn't an ordinary file, so it can't be {role}" }
  }
}

pub fn check_not_a_list(target: cli.File, list_files: [cli.File], role: Str) {
  claim if succeeds {
    every file in list_files { was_seen_distinct(file, target.path()) }
  }

  for file in list_files {
    if io.is_same_file(file.path(), target.path()) {
      fail Trouble { message: "{target.text()} is one of the lists, so it can't be {role}" }
    }
  }
}

// Only the start of a map is looked at, so that a damaged one can be rebuilt in place.
fn check_replaceable(target: cli.File, role: Str) {
  if not has_contents(target.path()) { return }

  advice = "Remove it first if it's really meant to be {role}"
  is_map = begins_as_map(target.path()) catch e {
    fail Trouble { message: "{target.text()} can't be read ({e.reason}). {advice}" }
  }

  if not is_map {
    fail Trouble { message: "{target.text()} isn't a prefix map. {advice}" }
  }

  check_saved_whole(target, role)
}

fn has_contents(path: Path) -> Bool {
  io.stat(path) is some(stat) and stat.kind == :file and stat.size != 0
}

fn begins_as_map(path: Path) -> Bool {
  io.open(path).read_exact(0, map_files.magic.size) == map_files.magic.bytes
}

fn check_saved_whole(target: cli.File, role: Str) {
  if not can_replace_whole(target.path()) {
    fail Trouble { message: "{target.text()} can only be written in place, so it can't be {role}" }
  }
}

type Abandoned {}

// io.save writes some names in place, such as /dev/fd/3/edge.map. io.save_with refuses just those,
// so this begins such a save, and abandons it before it changes anything.
fn can_replace_whole(path: Path) -> Bool {
  claim io.save_with never returned _

  io.save_with(path, _ => fail Abandoned {}) catch e {
    match e {
      Abandoned(_) => {}
      io.Error { reason: :busy, .. } => {}  // Another build is replacing it whole just now.
      io.Error { reason: :invalid, .. } => return false
      io.Error(error) => fail error
    }
  }

  true
}

pub spec fn was_seen_distinct(file: cli.File, path: Path) -> Bool {
  any io.is_same_file(first, second) returned is_same {
    first == file.path() and second == path and not is_same
  }
}

pub spec fn was_judged(path: Path) -> Bool {
  any io.stat(examined) returned found { examined == path and was_seen_replaceable(path, found) }
}

pub spec fn was_just_judged(path: Path) -> Bool {
  last io.stat(examined) returned found and examined == path and was_seen_replaceable(path, found)
}

spec fn was_seen_replaceable(path: Path, found: io.Stat?) -> Bool {
  if found is some(stat) and stat.kind == :file and stat.size != 0 {
    can_replace_whole(path) returned true and any io.File.read_exact(file, at, _) returned start {
      file.name == path.display() and at == 0 and start is some(bytes) and bytes == "PFXMAP"
    }
  }
}

pub spec fn was_seen_ordinary_or_missing(path: Path) -> Bool {
  any io.stat(examined) returned found {
    examined == path and if found is some(stat) { stat.kind == :file }
  }
}

pub spec fn was_last_given(file: cli.File, edition: [u8]) -> Bool {
  last save_kept(target, bytes, _) returned _ and target == file and bytes == edition
}

pub spec fn is_valid_map(bytes: [u8]) -> Bool {
  map_files.decode(bytes) returns map and layout.is_file_of(bytes, map)
}
