// The prefixmap command. It reads the arguments and the files, and only this module uses ports.
import cli
import file_changes { Snapshot }
import file_details
import io
import system
import ./blocks { Family }
import ./capacities { Capacities }
import ./changes { Change }
import ./compiler { Row }
import ./flows { Flow }
import ./impact { Site }
import ./layout
import ./lists
import ./map_files
import ./maps { PrefixMap }
import ./output
import ./totals
import ./traffic

// Compiles prioritized lists of address prefixes into a map file, and inspects such files.
type Command =
  | build(lists: ListFiles, Build)  // compile CSV lists, given from highest priority to lowest
  // look up these addresses, or those on standard input
  | lookup(map: cli.File, addresses: List<Text>)
  | validate(map: cli.File)                     // check a map, and exit with 1 if it's invalid
  | diff(old_map: cli.File, new_map: cli.File)  // list the changed blocks, and exit with 1 if any
  // count the requests that each site gains and loses, and exit with 1 if there's a problem
  | impact(old_map: cli.File, new_map: cli.File, traffic: cli.File, Impact)

type ListFiles = List<cli.File> where it.size > 0

data Build {
  out: cli.File,    // where to save the map
  keep: cli.File?,  // keep the edition that's replaced in this file
}

data Impact {
  capacity: cli.File?,  // check each site against its capacity in this CSV file
  moves: Bool,          // list the requests that move between each two sites instead
}

Command is cli.Cli
Build is cli.Cli { out as "-o --out MAP", keep as "--keep FILE" }
Impact is cli.Cli { capacity as "--capacity FILE" }

// As with diff and grep, 1 means that the answer is no, and 2 that there's no answer.
const exit_no: u8 = 1
const exit_trouble: u8 = 2

// Why a command couldn't do its job, in words for the user.
type Trouble { message: Text }

// The only writes are whole saves: of the output, and of the file after --keep.
claim never uses files except [
  io.is_same_file,
  io.stat,
  io.open,
  io.File.read_exact,
  io.read,
  io.open_to_write,
  io.File.lock,
  io.File.stat,
  io.save,
  io.save_new,
  io.save_with,
  file_details.resolve_link,
  file_changes.snapshot,
  Snapshot.replace_if_unchanged,
]

claim never uses io.save except [save_map]
claim never uses io.save_new except [save_map]
claim never uses Snapshot.replace_if_unchanged except [save_map, save_kept]
claim never uses io.save_with except [can_replace_whole]

// A file is opened to write only so that it can be locked, and only the output is created for that.
claim before io.open_to_write(path, creates, _) {
  if creates {
    any cli.read<Command>(_, _, _, _, _) returned command {
      command is :build(_, options) and path == options.out.path()
    }
  }
}

// Only a build saves. It saves the map of the lists that were named, to the path that was named.
claim before save_map(out, saved, _) {
  any cli.read<Command>(_, _, _, _, _) returned command {
    command is :build(named, options)
      and out == options.out
      and any read_lists(files) returned rows {
        files == named and any map_files.encode_checked(map) returned bytes {
          map == compiler.compile(rows) and saved == bytes and layout.is_file_of(saved, map)
        }
      }
  }
}

// It never saves over an ordinary file that has something in it, unless that begins as a map does
// and can be replaced whole.
claim before io.save(path, _, _) { was_just_judged(path) }

// That goes for a save that expects certain bytes too, such as that of the kept edition.
claim before Snapshot.replace_if_unchanged(_, path, _) { was_judged(path) }

// The only other file that's changed is the one after --keep.
claim before save_kept(file, _, _) {
  any cli.read<Command>(_, _, _, _, _) returned command {
    command is :build(_, options) and options.keep == file
  }
}

spec fn was_seen_distinct(file: cli.File, path: Path) -> Bool {
  any io.is_same_file(first, second) returned is_same {
    first == file.path() and second == path and not is_same
  }
}

spec fn was_judged(path: Path) -> Bool {
  any io.stat(examined) returned found { examined == path and was_seen_replaceable(path, found) }
}

spec fn was_just_judged(path: Path) -> Bool {
  last io.stat(examined) returned found and examined == path and was_seen_replaceable(path, found)
}

spec fn was_seen_replaceable(path: Path, found: io.Stat?) -> Bool {
  if found is some(stat) and stat.kind == :file and stat.size != 0 {
    can_replace_whole(path) returned true and any io.File.read_exact(file, at, _) returned start {
      file.name == path.display() and at == 0 and start is some(bytes) and bytes == "PFXMAP"
    }
  }
}

fn main() -> u8 {
  // The exit code is the command's answer, or 2 if it had none.
  claim every run returned code { result == code }
  claim if run failed _ { result == 2 }

  // After `-o /dev/stdout >> edge.map 2>&1`, even a refusal would be written into the map.
  if Env.args().first() is some(word) and word == "build" and is_stderr_a_map() {
    return exit_trouble
  }

  command = cli.read<Command>("prefixmap", reject_repeats: true) catch e { return cli.report(e) }
  run(command) catch e {
    match e {
      Trouble(trouble) => report(exit_trouble, trouble.message)
      io.Error(error) => report(exit_trouble, "{error.unquoted()}")
    }
  }
}

// The log that a build is handed may be one that it can't look at, and that mustn't stop it.
fn is_stderr_a_map() -> Bool {
  (has_contents("/dev/stderr") and begins_as_map("/dev/stderr")) catch _ { false }
}

fn run(command: Command) -> u8 {
  // Answers are only printed by a call that fails if they're lost, so that main can say so.
  claim never uses Stdout except [io.with_stdout]

  // Each command is handed the files that were named, in order, and its exit code is passed on.
  claim if succeeds {
    match command {
      :build(named, options) => build(named, options.out, options.keep) returned result
      :lookup(map_file, addresses) => any lookup(map, queries) returned code {
        load(map_file) returned map and queries == addresses and code == result
      }
      :validate(map_file) => validate(map_file) returned result
      :diff(old_file, new_file) => any diff(earlier, later) returned code {
        load(old_file) returned earlier and load(new_file) returned later and code == result
      }
      :impact(old_file, new_file, traffic_file, options) => any assess(
        earlier, later, rows, limits, shows_moves,
      ) returned code {
        load(old_file) returned earlier
          and load(new_file) returned later
          and read_traffic(traffic_file) returned rows
          and read_capacities(options.capacity) returned limits
          and shows_moves == options.moves
          and code == result
      }
    }
  }

  match command {
    :build(list_files, options) => build(list_files, options.out, options.keep)
    :lookup(map_file, addresses) => lookup(load(map_file), addresses)
    :validate(map_file) => validate(map_file)
    :diff(old_file, new_file) => diff(load(old_file), load(new_file))
    :impact(old_file, new_file, traffic_file, options) => assess(
      load(old_file),
      load(new_file),
      read_traffic(traffic_file),
      read_capacities(options.capacity),
      options.moves,
    )
  }
}

fn report(exit_code: u8, message: Str) -> u8 {
  io.report(exit_code, "prefixmap: {system.unquoted_line(message)}")
}

fn build(list_files: [cli.File], out: cli.File, keep: cli.File?) -> u8 {
  // It never saves over one of the lists, and it doesn't report success without having saved.
  claim before save_map(target, _, _) {
    every file in list_files { was_seen_distinct(file, target.path()) }
  }

  claim if succeeds { save_map returned _ }

  // It never keeps an edition in the output, or in one of the lists.
  claim before save_kept(target, _, _) {
    path = target.path()
    was_seen_distinct(out, path) and every file in list_files { was_seen_distinct(file, path) }
  }

  // Whether or not there's an edition to keep, it only saves if the file after --keep is missing or
  // could take one. So that can't be a list that was meant for the map.
  claim before save_map(_, _, _) {
    if keep is some(file) {
      path = file.path()
      was_seen_ordinary_or_missing(path)
        and was_judged(path)
        and was_seen_distinct(out, path)
        and every list in list_files { was_seen_distinct(list, path) }
    }
  }

  // With --keep, the output is only replaced once its edition has been kept, if it has one, and
  // only if it still holds that edition.
  claim before save_map(_, saved, expected) {
    if keep is some(file) and expected is not :no_file {
      any edition_to_keep(source, new_edition) returned found {
        source == out
          and new_edition == saved
          and if found is some(edition) {
            was_last_given(file, edition) and expected is :same_as(held) and held.bytes == edition
          }
      }
    }
  }

  // The file is left alone if there's nothing to keep, and once the output has been replaced.
  claim before save_kept(_, _, _) {
    edition_to_keep returned some(_) and save_map never returned _
  }

  // It only says `kept:` of a file that was last given a valid map, as it was read from the output.
  claim before io.print_error(line) {
    if line.starts_with("kept:") {
      keep is some(file)
        and line == "kept: {file.text()}"
        and any io.read(path, _) returned edition {
          path == out.path() and is_valid_map(edition) and was_last_given(file, edition)
        }
    }
  }

  // This comes first, since the limits in package.stet deny any link out of a folder after --keep.
  if keep is some(file) { check_ordinary(file, "the kept edition") }
  check_not_a_list(out, list_files, "the output")
  map = compiler.compile(read_lists(list_files))
  bytes = map_files.encode_checked(map)
  outcome = install(bytes, out, keep, list_files)

  // On standard output, these would spoil a map that was saved to /dev/stdout.
  io.print_error("built: {describe(map, bytes.size)}")
  if keep is not none { io.print_error(outcome) }
  0
}

spec fn was_seen_ordinary_or_missing(path: Path) -> Bool {
  any io.stat(examined) returned found {
    examined == path and if found is some(stat) { stat.kind == :file }
  }
}

spec fn was_last_given(file: cli.File, edition: [u8]) -> Bool {
  last save_kept(target, bytes, _) returned _ and target == file and bytes == edition
}

spec fn is_valid_map(bytes: [u8]) -> Bool {
  map_files.decode(bytes) returns map and layout.is_file_of(bytes, map)
}

// Puts the new edition in place, and returns a line that says what was kept.
fn install(bytes: [u8], out: cli.File, keep: cli.File?, list_files: [cli.File]) -> Text {
  if io.stat(out.path()) is none {
    if keep is some(file) { check_can_keep(file, out, list_files) }
    if create_map(out, bytes) { return "nothing kept" }
  }

  check_replaceable(out, "the output")  // A file that was named by mistake may be locked for good.
  _turn = take_turn(out, forever)
  if keep is some(file) {
    check_can_keep(file, out, list_files)
    if edition_to_keep(out, bytes) is some(edition) {
      keep_and_save(file, edition, out, bytes)
      return "kept: {file.text()}"
    }
  }

  save_map(out, bytes, :anything)
  "nothing kept"
}

// A missing output can't be locked, so it's only saved if it's still missing. Returns false if
// there's now a file to take turns at instead.
fn create_map(out: cli.File, bytes: [u8]) -> Bool {
  save_map(out, bytes, :no_file) catch io.Error(error) {
    match error.reason {
      :exists => {}
      // A name that's written in place starts out empty.
      :invalid => _ = io.open_to_write(out.path())
      else => fail error
    }

    return false
  }

  true
}

// Keeps other builds from replacing an ordinary file, until the result is dropped. The lock is on
// the file itself, so it's the same under any name, and a build that's killed leaves nothing
// behind.
fn take_turn(target: cli.File, wait: Duration) -> io.File? {
  while io.stat(target.path()) is some(stat) and stat.kind == :file {
    // /dev/stdout may lead to an empty file that only our caller is allowed to open.
    file = io.open_to_write(target.path(), create: false) catch e {
      if e.reason is :denied and stat.size == 0 { return none }
      fail e
    }

    file.lock(wait)

    // The build before this one may have put another file in its place.
    if io.stat(target.path()) is some(now) and now.is_same_file(file.stat()) { return file }
  }

  none
}

// What the output has to hold for a save to go ahead.
type Expected = no_file | same_as(Snapshot) | anything

fn save_map(out: cli.File, bytes: [u8], expected: Expected) {
  claim before io.save_new(path, saved, _) {
    file_details.resolve_link(out.path()) returned path and saved == bytes and expected is :no_file
  }

  claim before Snapshot.replace_if_unchanged(held, path, saved) {
    path == out.path() and saved == bytes and expected == :same_as(held) and was_just_judged(path)
  }

  claim before io.save(path, saved, _) {
    path == out.path() and saved == bytes and expected is :anything
  }

  claim if succeeds {
    io.save_new returned _ or Snapshot.replace_if_unchanged returned _ or io.save returned _
  }

  // This comes last, since a file may have appeared during a long build.
  check_replaceable(out, "the output")
  match expected {
    :no_file => io.save_new(file_details.resolve_link(out.path()), bytes)
    :same_as(held) => held.replace_if_unchanged(out.path(), bytes)
    :anything => io.save(out.path(), bytes)
  }
}

fn save_kept(file: cli.File, bytes: [u8], expected: Snapshot) {
  claim before Snapshot.replace_if_unchanged(_, path, saved) {
    path == file.path() and saved == bytes
  }

  claim if succeeds { Snapshot.replace_if_unchanged returned _ }

  expected.replace_if_unchanged(file.path(), bytes)
}

fn edition_to_keep(out: cli.File, new_edition: [u8]) -> List<u8>? {
  // It returns what the output holds, just if that's a valid map other than the new one.
  claim if succeeds {
    any io.stat(examined) returned found {
      examined == out.path()
        and if found is some(stat) and stat.kind == :file and stat.size != 0 {
          any io.read(path, _) returned bytes {
            path == out.path()
              and if is_valid_map(bytes) and bytes != new_edition {
                result == bytes
              } else {
                result is none
              }
          }
        } else {
          result is none
        }
    }
  }

  if not has_contents(out.path()) { return none }

  check_replaceable(out, "the output")  // A file that was named by mistake may be too big to read.
  edition = io.read(out.path())
  if edition == new_edition { return none }
  _ = map_files.decode(edition) catch _ { return none }
  edition
}

// The old edition is kept first, so that it's on the disk wherever the build is stopped.
fn keep_and_save(file: cli.File, edition: [u8], out: cli.File, new_edition: [u8]) {
  held = file_changes.snapshot(file.path())

  // The file may be another build's output. That build may want ours in turn, so this doesn't wait.
  _turn = take_turn(file, 0s)
  save_kept(file, edition, held)
  save_map(out, new_edition, :same_as(Snapshot { bytes: edition })) catch e {
    if held.bytes is some(earlier) { put_back(file, earlier, out, edition) }
    fail e
  }
}

// A build that replaced nothing shouldn't cost the edition to roll back to.
fn put_back(file: cli.File, earlier: [u8], out: cli.File, edition: [u8]) {
  {
    // A save can also fail after its rename, and then the kept edition is the only copy.
    if io.read(out.path()) == edition { save_kept(file, earlier, Snapshot { bytes: edition }) }
  } catch e {
    _ = report(exit_trouble, "{file.text()} couldn't be put back as it was ({e.reason})")
  }
}

fn check_can_keep(file: cli.File, out: cli.File, list_files: [cli.File]) {
  role = "the kept edition"
  if io.is_same_file(out.path(), file.path()) {
    fail Trouble { message: "{file.text()} is the output, so it can't be {role}" }
  }

  check_not_a_list(file, list_files, role)
  check_ordinary(file, role)
  check_replaceable(file, role)

  // Unlike the output, it's read and replaced whole even if it's empty.
  if io.stat(file.path())?.size == 0 {
    _ = io.open(file.path())
    check_saved_whole(file, role)
  }
}

fn check_ordinary(target: cli.File, role: Str) {
  if io.stat(target.path()) is some(stat) and stat.kind != :file {
    fail Trouble { message: "{target.text()} isn't an ordinary file, so it can't be {role}" }
  }
}

fn check_not_a_list(target: cli.File, list_files: [cli.File], role: Str) {
  claim if succeeds {
    every file in list_files { was_seen_distinct(file, target.path()) }
  }

  for file in list_files {
    if io.is_same_file(file.path(), target.path()) {
      fail Trouble { message: "{target.text()} is one of the lists, so it can't be {role}" }
    }
  }
}

// Only the start of a map is looked at, so that a damaged one can be rebuilt in place.
fn check_replaceable(target: cli.File, role: Str) {
  if not has_contents(target.path()) { return }

  advice = "Remove it first if it's really meant to be {role}"
  is_map = begins_as_map(target.path()) catch e {
    fail Trouble { message: "{target.text()} can't be read ({e.reason}). {advice}" }
  }

  if not is_map {
    fail Trouble { message: "{target.text()} isn't a prefix map. {advice}" }
  }

  check_saved_whole(target, role)
}

fn has_contents(path: Path) -> Bool {
  io.stat(path) is some(stat) and stat.kind == :file and stat.size != 0
}

fn begins_as_map(path: Path) -> Bool {
  io.open(path).read_exact(0, map_files.magic.size) == map_files.magic.bytes
}

fn check_saved_whole(target: cli.File, role: Str) {
  if not can_replace_whole(target.path()) {
    fail Trouble { message: "{target.text()} can only be written in place, so it can't be {role}" }
  }
}

type Abandoned {}

// io.save writes some names in place, such as /dev/fd/3/edge.map. io.save_with refuses just those,
// so this begins such a save, and abandons it before it changes anything.
fn can_replace_whole(path: Path) -> Bool {
  claim io.save_with never returned _

  io.save_with(path, _ => fail Abandoned {}) catch e {
    match e {
      Abandoned(_) => {}
      io.Error { reason: :busy, .. } => {}  // Another build is replacing it whole just now.
      io.Error { reason: :invalid, .. } => return false
      io.Error(error) => fail error
    }
  }

  true
}

fn read_lists(files: [cli.File]) -> List<Row> {
  // Each file's rows have its place among the arguments as their priority, and there are no others.
  claim if succeeds {
    every list, file in files {
      any io.read(path, _) returned bytes {
        path == file.path()
          and lists.parse(bytes, list) returns parsed
          and result.filter(row => row.list == list) == parsed
      }
    }
  }

  claim if succeeds {
    every row in result { row.list < files.size and row.block.is_standard() }
  }

  claim if succeeds { compiler.has_no_ties(result) }

  var rows = List<Row>()
  for list, file in files {
    // The rows so far are all from earlier lists, so none can tie with this list's.
    invariant compiler.has_no_ties(rows)
      and every row in rows { row.list < list and row.block.is_standard() }
    invariant every done in 0..list {
      any io.read(path, _) returned bytes {
        path == files[done].path()
          and lists.parse(bytes, done) returns parsed
          and rows.filter(row => row.list == done) == parsed
      }
    }

    bytes = io.read(file.path())
    added = lists.parse(bytes, list) catch e { fail Trouble { message: "{file.text()}: {e}" } }
    proof lists_stay_apart(rows, added, list)
    rows.append(added)
  }

  rows
}

// This keeps the search for the proof of `read_lists` short.
proof fn lists_stay_apart(rows: [Row], added: [Row], list: Int) {
  require every row in rows { row.list < list }, every row in added { row.list == list }
  claim (rows + added).filter(row => row.list == list) == added
  claim every done in 0..list {
    (rows + added).filter(row => row.list == done) == rows.filter(row => row.list == done)
  }
}

fn load(file: cli.File) -> PrefixMap {
  claim if succeeds { result.is_complete() }
  claim if succeeds {
    any io.read(path, _) returned bytes { path == file.path() and layout.is_file_of(bytes, result) }
  }

  bytes = io.read(file.path())
  map_files.decode(bytes) catch damage { fail Trouble { message: "{file.text()}: {damage}" } }
}

// One bad address doesn't stop the rest, but it does set the exit code.
fn lookup(map: PrefixMap, arguments: [Text]) -> u8 {
  proved require map.is_complete()

  // Each answer is the map's record for the address that it's printed beside.
  claim before output.lookup_line(query, record) {
    blocks.parse_address(query) is some(address) and map.assignment(address) == record
  }

  // It prints those answers and their header, and nothing else.
  claim before Stdout.write(text) {
    text == output.lookup_header or any output.lookup_line returned line { text == line }
  }

  var exit_code: u8 = 0
  io.with_stdout(print => {
    print(output.lookup_header)
    each_query(arguments, query => {
      if blocks.parse_address(query) is some(address) {
        print(output.lookup_line(query, map.lookup(address)))
      } else {
        exit_code = report(exit_trouble, "\"{query}\" isn't an IP address")
      }
    })
  })

  exit_code
}

fn each_query(arguments: [Text], answer: fn(Str) fails io.Error) {
  if arguments.is_empty() {
    io.each_stdin_line(line => if not line.trim().is_empty() { answer(line.trim().utf8_lossy()) })
  } else {
    for argument in arguments { answer(argument) }
  }
}

fn validate(file: cli.File) -> u8 {
  // It only passes a file that follows FORMAT.md, and only fails one that the reader refused.
  claim if succeeds {
    any io.read(path, _) returned bytes {
      path == file.path()
        and if map_files.decode(bytes) returns map {
          result == 0 and layout.is_file_of(bytes, map)
        } else {
          result == 1
        }
    }
  }

  bytes = io.read(file.path())
  map = map_files.decode(bytes) catch damage { return report(exit_no, "{file.text()}: {damage}") }
  io.with_stdout(print => print("valid: {describe(map, bytes.size)}\n"))
  0
}

// The summary goes to standard error, so that the output is only CSV.
fn diff(earlier: PrefixMap, later: PrefixMap) -> u8 {
  proved require earlier.is_complete(), later.is_complete()

  // It prints a line for each block that's found, and nothing else.
  claim if succeeds {
    io.printed()
      == output.diff_header + changes.compare(earlier, later).flat_map(output.change_text)
  }

  // The totals are the numbers of addresses that moved.
  claim before io.print_error(summary) {
    summary.ends_with(
      ": " + output.totals_text(
        changes.moved_count(earlier, later, Family.ipv4.whole_block()),
        changes.moved_count(earlier, later, Family.ipv6.whole_block()),
      )
    )
  }

  claim if succeeds { result == Int(changes.has_anyone_moved(earlier, later)) }

  found = changes.compare(earlier, later)
  prove if found.first() is some(change) { changes.has_moved(earlier, later, change.block.start) }
  print_changes(found)
  io.print_error(output.diff_summary(found))
  if found.is_empty() { 0 } else { exit_no }
}

fn print_changes(found: [Change]) {
  claim if succeeds {
    io.printed() == output.diff_header + found.flat_map(output.change_text)
  }

  io.with_stdout(print => {
    print(output.diff_header)
    for change in found { print(output.diff_line(change)) }
  })
}

fn read_traffic(file: cli.File) -> List<traffic.Row> {
  claim if succeeds {
    every row in result { row.block.is_standard() }
  }

  claim if succeeds {
    any io.read(path, _) returned bytes {
      path == file.path() and traffic.parse(bytes) returns rows and rows == result
    }
  }

  bytes = io.read(file.path())
  traffic.parse(bytes) catch e { fail Trouble { message: "{file.text()}: {e}" } }
}

fn read_capacities(named: cli.File?) -> Capacities? {
  claim if succeeds and named is some(file) {
    any io.read(path, _) returned bytes {
      path == file.path() and capacities.parse(bytes) returns known and result == known
    }
  }

  claim if succeeds and named is none { result is none }

  file = try named
  bytes = io.read(file.path())
  capacities.parse(bytes) catch e { fail Trouble { message: "{file.text()}: {e}" } }
}

fn assess(
  earlier: PrefixMap,
  later: PrefixMap,
  rows: [traffic.Row],
  limits: Capacities?,
  shows_moves: Bool,
) -> u8 {
  proved require earlier.is_complete(), later.is_complete()
  proved require every row in rows { row.block.is_standard() }

  // It exits with 1 just when there's a problem, whichever table it prints.
  claim if succeeds {
    result == Int(totals.is_harmful(earlier, later, rows, limits))
  }

  // It prints a line for each move or each site, and nothing else.
  claim if succeeds {
    any flows.count(first, second, counted) returned found {
      first == earlier
        and second == later
        and counted == rows
        and if shows_moves {
          io.printed() == output.moves_header + impact.moves(found).flat_map(output.move_text)
        } else {
          io.printed()
            == output.sites_header
              + impact.sites(found).flat_map(site => output.site_text(site, site.problem(limits)))
        }
    }
  }

  // The summary gives the number of requests that move, and the number of them all.
  claim if succeeds {
    any io.print_error(summary) returned _ {
      summary == output.moved_text(
        totals.requests(earlier, later, rows, :moved),
        totals.requests(earlier, later, rows, :all),
      )
    }
  }

  found = flows.count(earlier, later, rows)
  sites = impact.sites(found)
  if shows_moves { print_moves(impact.moves(found)) } else { print_sites(sites, limits) }
  io.print_error(output.impact_summary(sites))
  proof impact.problems_are_harm(earlier, later, rows, found, sites, limits)
  report_problems(sites, limits)
}

fn report_problems(sites: [Site], limits: Capacities?) -> u8 {
  claim result == Int(sites.any(site => site.problem(limits) is not none))

  var exit_code: u8 = 0
  for site in sites {
    if site.problem(limits) is some(problem) {
      io.print_error(output.problem_message(site, problem))
      exit_code = exit_no
    }
  }

  exit_code
}

fn print_sites(sites: [Site], limits: Capacities?) {
  claim if succeeds {
    io.printed()
      == output.sites_header + sites.flat_map(site => output.site_text(site, site.problem(limits)))
  }

  io.with_stdout(print => {
    print(output.sites_header)
    for site in sites { print(output.site_line(site, site.problem(limits))) }
  })
}

fn print_moves(moves: [Flow]) {
  claim if succeeds {
    io.printed() == output.moves_header + moves.flat_map(output.move_text)
  }

  io.with_stdout(print => {
    print(output.moves_header)
    for move in moves { print(output.move_line(move)) }
  })
}

fn describe(map: PrefixMap, file_size: Size) -> Text {
  records = map.records.size.with_noun("record", "records")
  nodes = map.nodes.size.with_noun("node", "nodes")
  width = map_files.pointer_width(map.records.size, map.nodes.size)
  "{records}, {nodes}, {width}-bit pointers, {file_size.with_commas()} bytes"
}
