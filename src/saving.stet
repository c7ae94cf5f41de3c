// Puts a build's files in place: the new edition at the output, MAP, and with --keep the old one at
// FILE. No other module changes a file.
//
// To judge a file is to refuse the build unless that file may be replaced. A judgment goes stale
// whenever the build waits or works for long, so each is made just before the step that relies on
// it. The order also decides which of two faults the user hears of.
//
// Before the lists are read, in `check_names`:
// 1. Refuse a FILE that isn't an ordinary file. If it's a folder, the limits in package.stet deny
//    any link out of it, so a later step would blame MAP or a list instead.
// 2. Refuse a MAP that's one of the lists.
//
// Once the map is compiled, in `install`:
// 3. If MAP is missing, there's nothing to lock or to keep. So judge FILE, and create MAP only if
//    it's still missing. That ends the build, unless there's now a file to take turns at.
// 4. Judge MAP before waiting for it, since a file that was named by mistake may stay locked.
// 5. Wait for this build's turn, which lasts to the end.
// 6. Judge FILE, even with nothing to keep, since it may be a list that was meant for the map.
// 7. With --keep, judge what the wait has left at MAP, since a file that isn't a map may be too big
//    to read. Then read it.
// 8. If that's a valid edition other than the new one, save it at FILE. That comes first, so that
//    the old edition is on the disk wherever the build is stopped.
// 9. Judge MAP a last time, since other programs don't take turns, and save it. If that fails, put
//    back what FILE had.
import cli
import file_changes { Snapshot }
import file_details
import io
import ./exits { Trouble, exit_trouble, report }
import ./layout
import ./map_files

// The files that a build's command line names.
pub data Files { lists: [cli.File], out: cli.File, keep: cli.File? }

pub type Outcome = kept(cli.File) | nothing_kept

// What a file was named for, as a refusal puts it.
table Role     | title: Str {
  output       | "the output"
  kept_edition | "the kept edition"
}

// The steps

pub fn check_names(files: Files) {
  if files.keep is some(file) and look_at(file.path()) is :not_ordinary { fail not_ordinary(file) }
  check_not_a_list(files.out, files.lists, :output)
}

pub fn install(files: Files, new_edition: [u8]) -> Outcome {
  // It never keeps an edition in the output, or in one of the lists.
  claim before save_kept(target, _, _) { was_seen_apart(files, target.path()) }

  // Whether or not there's an edition to keep, it only saves if the file after --keep is missing or
  // could take one. So that can't be a list that was meant for the map.
  claim before save_map(_, _, _) {
    if files.keep is some(file) {
      path = file.path()
      was_seen_ordinary_or_missing(path) and was_judged(path) and was_seen_apart(files, path)
    }
  }

  // With --keep, the output is only replaced once its edition has been kept, if it has one, and
  // only if it still holds that edition.
  claim before save_map(_, saved, expected) {
    if files.keep is some(file) and expected is not :no_file {
      any edition_to_keep(source, replacement) returned found {
        source == files.out
          and replacement == saved
          and if found is some(edition) {
            was_last_given(file, edition) and expected is :same_as(held) and held.bytes == edition
          }
      }
    }
  }

  // The file is left alone if there's nothing to keep, and once the output has been replaced.
  claim before save_kept(_, _, _) {
    edition_to_keep returned some(_) and save_map never returned _
  }

  out = files.out
  if look_at(out.path()) is :missing {
    if files.keep is some(file) { judge_kept_file(file, files) }
    if create_map(out, new_edition) { return :nothing_kept }
  }

  judge_output(out)
  _turn = take_turn(out, forever)
  if files.keep is some(file) {
    judge_kept_file(file, files)
    judge_output(out)
    if edition_to_keep(out, new_edition) is some(edition) {
      keep_and_save(file, edition, out, new_edition)
      return :kept(file)
    }
  }

  save_map(out, new_edition, :anything)
  :nothing_kept
}

// Returns false if there's now a file to take turns at instead.
fn create_map(out: cli.File, bytes: [u8]) -> Bool {
  save_map(out, bytes, :no_file) catch io.Error(error) {
    if means_written_in_place(error) {
      _ = io.open_to_write(out.path())  // Such a file starts out empty.
    } else if error.reason is not :exists {
      fail error
    }

    return false
  }

  true
}

// Keeps other builds from replacing an ordinary file, until the result is dropped. The lock is on
// the file itself, so it's the same under any name, and a build that's killed leaves nothing
// behind.
fn take_turn(target: cli.File, wait: Duration) -> io.File? {
  while io.stat(target.path()) is some(stat) and stat.kind == :file {
    // /dev/stdout may lead to an empty file that only our caller is allowed to open.
    file = io.open_to_write(target.path(), create: false) catch e {
      if e.reason is :denied and stat.size == 0 { return none }
      fail e
    }

    file.lock(wait)

    // The build before this one may have put another file in its place.
    if io.stat(target.path()) is some(now) and now.is_same_file(file.stat()) { return file }
  }

  none
}

fn edition_to_keep(out: cli.File, new_edition: [u8]) -> List<u8>? {
  // It returns what the output holds, just if that's a valid map other than the new one.
  claim if succeeds {
    any io.stat(examined) returned found {
      examined == out.path()
        and if found is some(stat) and stat.kind == :file and stat.size != 0 {
          any io.read(path, _) returned bytes {
            path == out.path()
              and if is_valid_map(bytes) and bytes != new_edition {
                result == bytes
              } else {
                result is none
              }
          }
        } else {
          result is none
        }
    }
  }

  if look_at(out.path()) is not :filled { return none }
  edition = io.read(out.path())
  if edition == new_edition { return none }
  _ = map_files.decode(edition) catch _ { return none }
  edition
}

fn keep_and_save(file: cli.File, edition: [u8], out: cli.File, new_edition: [u8]) {
  held = file_changes.snapshot(file.path())

  // The file may be another build's output. That build may want ours in turn, so this doesn't wait.
  _turn = take_turn(file, 0s)
  save_kept(file, edition, held)
  save_map(out, new_edition, :same_as(Snapshot { bytes: edition })) catch e {
    if held.bytes is some(earlier) { put_back(file, earlier, out, edition) }
    fail e
  }
}

// A build that replaced nothing shouldn't cost the edition to roll back to.
fn put_back(file: cli.File, earlier: [u8], out: cli.File, edition: [u8]) {
  {
    // A save can also fail after its rename, and then the kept edition is the only copy.
    if io.read(out.path()) == edition { save_kept(file, earlier, Snapshot { bytes: edition }) }
  } catch e {
    _ = report(exit_trouble, "{file.text()} couldn't be put back as it was ({e.reason})")
  }
}

// Writing a file

// What the output has to hold for a save to go ahead.
type Expected = no_file | same_as(Snapshot) | anything

fn save_map(out: cli.File, bytes: [u8], expected: Expected) {
  claim before io.save_new(path, saved, _) {
    file_details.resolve_link(out.path()) returned path and saved == bytes and expected is :no_file
  }

  claim before Snapshot.replace_if_unchanged(held, path, saved) {
    path == out.path() and saved == bytes and expected == :same_as(held) and was_just_judged(path)
  }

  claim before io.save(path, saved, _) {
    path == out.path() and saved == bytes and expected is :anything
  }

  claim if succeeds {
    io.save_new returned _ or Snapshot.replace_if_unchanged returned _ or io.save returned _
  }

  judge_output(out)
  match expected {
    :no_file => io.save_new(file_details.resolve_link(out.path()), bytes)
    :same_as(held) => held.replace_if_unchanged(out.path(), bytes)
    :anything => io.save(out.path(), bytes)
  }
}

fn save_kept(file: cli.File, bytes: [u8], expected: Snapshot) {
  claim before Snapshot.replace_if_unchanged(_, path, saved) {
    path == file.path() and saved == bytes
  }

  claim if succeeds { Snapshot.replace_if_unchanged returned _ }

  expected.replace_if_unchanged(file.path(), bytes)
}

// Judging a file

// An output with no contents has nothing to lose, so it may be a device, or be written in place.
fn judge_output(out: cli.File) {
  if look_at(out.path()) is not :filled { return }
  check_begins_as_map(out, :output)
  check_can_replace_whole(out, :output)
}

// Whatever this file holds, it's read so that it can be put back, and then it's replaced whole.
fn judge_kept_file(file: cli.File, files: Files) {
  if io.is_same_file(files.out.path(), file.path()) {
    fail unfit(file, "is the output", :kept_edition)
  }

  check_not_a_list(file, files.lists, :kept_edition)
  match look_at(file.path()) {
    :missing => return
    :not_ordinary => fail not_ordinary(file)
    :empty => _ = io.open(file.path())
    :filled => check_begins_as_map(file, :kept_edition)
  }

  check_can_replace_whole(file, :kept_edition)
}

// The log that a build is handed may be one that it can't look at, and that mustn't stop it.
pub fn is_stderr_a_map() -> Bool {
  (look_at("/dev/stderr") is :filled and begins_as_map("/dev/stderr")) catch _ { false }
}

// What a path leads to. The last two are ordinary files.
type Found = missing | not_ordinary | empty | filled

fn look_at(path: Path) -> Found {
  stat = io.stat(path) else return :missing
  if stat.kind != :file { return :not_ordinary }
  if stat.size == 0 { :empty } else { :filled }
}

fn check_not_a_list(target: cli.File, list_files: [cli.File], role: Role) {
  claim if succeeds {
    every file in list_files { was_seen_distinct(file, target.path()) }
  }

  for file in list_files {
    if io.is_same_file(file.path(), target.path()) {
      fail unfit(target, "is one of the lists", role)
    }
  }
}

fn check_begins_as_map(target: cli.File, role: Role) {
  advice = "Remove it first if it's really meant to be {role.title}"
  is_map = begins_as_map(target.path()) catch e {
    fail Trouble { message: "{target.text()} can't be read ({e.reason}). {advice}" }
  }

  if not is_map {
    fail Trouble { message: "{target.text()} isn't a prefix map. {advice}" }
  }
}

// Only the start of a map is looked at, so that a damaged one can be rebuilt in place.
fn begins_as_map(path: Path) -> Bool {
  io.open(path).read_exact(0, map_files.magic.size) == map_files.magic.bytes
}

fn check_can_replace_whole(target: cli.File, role: Role) {
  if not can_replace_whole(target.path()) {
    fail unfit(target, "can only be written in place", role)
  }
}

type Abandoned {}

// Begins a whole save to see if it's refused, and abandons it before it changes anything.
fn can_replace_whole(path: Path) -> Bool {
  claim io.save_with never returned _

  io.save_with(path, _ => fail Abandoned {}) catch e {
    match e {
      Abandoned(_) => {}
      io.Error { reason: :busy, .. } => {}  // Another build is replacing it whole just now.
      io.Error(error) => if means_written_in_place(error) { return false } else { fail error }
    }
  }

  true
}

// io.save writes some names in place, such as /dev/fd/3/edge.map. io.save_new and io.save_with
// refuse those names, with this error.
fn means_written_in_place(error: io.Error) -> Bool { error.reason is :invalid }

fn not_ordinary(file: cli.File) -> Trouble { unfit(file, "isn't an ordinary file", :kept_edition) }

fn unfit(target: cli.File, reason: Str, role: Role) -> Trouble {
  Trouble { message: "{target.text()} {reason}, so it can't be {role.title}" }
}

// Terms for the claims, here and in main

// Whether some look at the path found that it could be replaced. That's all that can be claimed of
// FILE, since MAP is looked at between FILE's judgment and its save.
pub spec fn was_judged(path: Path) -> Bool {
  any io.stat(examined) returned found { examined == path and was_seen_replaceable(path, found) }
}

// Whether the very last look at any file found that. MAP needs this stronger claim, since the
// weaker one would be met by step 4's judgment, however long the wait that followed it.
pub spec fn was_just_judged(path: Path) -> Bool {
  last io.stat(examined) returned found and examined == path and was_seen_replaceable(path, found)
}

spec fn was_seen_replaceable(path: Path, found: io.Stat?) -> Bool {
  if found is some(stat) and stat.kind == :file and stat.size != 0 {
    can_replace_whole(path) returned true and any io.File.read_exact(file, at, _) returned start {
      file.name == path.display() and at == 0 and start is some(bytes) and bytes == "PFXMAP"
    }
  }
}

spec fn was_seen_ordinary_or_missing(path: Path) -> Bool {
  any io.stat(examined) returned found {
    examined == path and if found is some(stat) { stat.kind == :file }
  }
}

pub spec fn was_seen_distinct(file: cli.File, path: Path) -> Bool {
  any io.is_same_file(first, second) returned is_same {
    first == file.path() and second == path and not is_same
  }
}

// Whether the path was found to be neither the output nor a list.
spec fn was_seen_apart(files: Files, path: Path) -> Bool {
  was_seen_distinct(files.out, path) and every list in files.lists { was_seen_distinct(list, path) }
}

pub spec fn was_last_given(file: cli.File, edition: [u8]) -> Bool {
  last save_kept(target, bytes, _) returned _ and target == file and bytes == edition
}

pub spec fn is_valid_map(bytes: [u8]) -> Bool {
  map_files.decode(bytes) returns map and layout.is_file_of(bytes, map)
}
