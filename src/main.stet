// The prefixmap command. It reads the arguments and the files, and prints the answers.
import cli
import file_changes { Snapshot }
import file_details
import io
import ./blocks { Family }
import ./capacities { Capacities }
import ./changes { Change }
import ./compiler { Row }
import ./exits { Trouble, exit_no, exit_trouble, report }
import ./flows { Flow }
import ./impact { Site }
import ./layout
import ./lists
import ./map_files
import ./maps { PrefixMap }
import ./output
import ./questions
import ./saving
import ./spreading { Demand }
import ./traffic

// Compiles prioritized lists of address prefixes into a map file, and inspects such files.
type Command =
  | build(lists: ListFiles, Build)  // compile CSV lists, given from highest priority to lowest
  // look up these addresses, or those on standard input
  | lookup(map: cli.File, addresses: List<Text>)
  | validate(map: cli.File)                     // check a map, and exit with 1 if it's invalid
  | diff(old_map: cli.File, new_map: cli.File)  // list the changed blocks, and exit with 1 if any
  // count the requests that each site gains and loses, and exit with 1 if there's a problem
  | impact(old_map: cli.File, new_map: cli.File, traffic: cli.File, Impact)

type ListFiles = List<cli.File> where it.size > 0

data Build {
  out: cli.File,    // where to save the map
  keep: cli.File?,  // keep the edition that's replaced in this file
}

data Impact {
  capacity: cli.File?,  // check each site against its capacity in this CSV file
  moves: Bool,          // list the requests that move between each two sites instead
}

Command is cli.Cli
Build is cli.Cli { out as "-o --out MAP", keep as "--keep FILE" }
Impact is cli.Cli { capacity as "--capacity FILE" }

// The only writes are whole saves: of the output, and of the file after --keep.
claim never uses files except [
  io.is_same_file,
  io.stat,
  io.open,
  io.File.read_exact,
  io.read,
  io.open_to_write,
  io.File.lock,
  io.File.stat,
  io.save,
  io.save_new,
  io.save_with,
  file_details.resolve_link,
  file_changes.snapshot,
  Snapshot.replace_if_unchanged,
]

claim never uses io.save except [saving.save_map]
claim never uses io.save_new except [saving.save_map]
claim never uses Snapshot.replace_if_unchanged except [saving.save_map, saving.save_kept]
claim never uses io.save_with except [saving.can_replace_whole]
claim never uses saving.save_map except [saving.install]
claim never uses saving.save_kept except [saving.install]

// A file is opened to write only so that it can be locked, and only the output is created for that.
claim before io.open_to_write(path, creates, _) {
  if creates {
    any cli.read<Command>(_, _, _, _, _) returned command {
      command is :build(_, options) and path == options.out.path()
    }
  }
}

// Only a build saves. It saves the map of the lists that were named, to the path that was named.
claim before saving.save_map(out, saved, _) {
  any cli.read<Command>(_, _, _, _, _) returned command {
    command is :build(named, options)
      and out == options.out
      and any read_lists(files) returned rows {
        files == named and any map_files.encode_checked(map) returned bytes {
          map == compiler.compile(rows) and saved == bytes and layout.is_file_of(saved, map)
        }
      }
  }
}

// It never saves over an ordinary file that has something in it, unless that begins as a map does
// and can be replaced whole.
claim before io.save(path, _, _) { saving.was_just_judged(path) }

// That goes for a save that expects certain bytes too, such as that of the kept edition.
claim before Snapshot.replace_if_unchanged(_, path, _) { saving.was_judged(path) }

// The only other file that's changed is the one after --keep.
claim before saving.save_kept(file, _, _) {
  any cli.read<Command>(_, _, _, _, _) returned command {
    command is :build(_, options) and options.keep == file
  }
}

fn main() -> u8 {
  // The exit code is the command's answer, or 2 if it had none.
  claim every run returned code { result == code }
  claim if run failed _ { result == 2 }

  // After `-o /dev/stdout >> edge.map 2>&1`, even a refusal would be written into the map.
  if Env.args().first() is some(word) and word == "build" and saving.is_stderr_a_map() {
    return exit_trouble
  }

  command = cli.read<Command>("prefixmap", reject_repeats: true) catch e { return cli.report(e) }
  run(command) catch e {
    match e {
      Trouble(trouble) => report(exit_trouble, trouble.message)
      io.Error(error) => report(exit_trouble, "{error.unquoted()}")
    }
  }
}

fn run(command: Command) -> u8 {
  // Answers are only printed by a call that fails if they're lost, so that main can say so.
  claim never uses Stdout except [io.with_stdout]

  // Each command is handed the files that were named, in order, and its exit code is passed on.
  claim if succeeds {
    match command {
      :build(named, options) => build(named, options.out, options.keep) returned result
      :lookup(map_file, addresses) => any lookup(map, queries) returned code {
        load(map_file) returned map and queries == addresses and code == result
      }
      :validate(map_file) => validate(map_file) returned result
      :diff(old_file, new_file) => any diff(earlier, later) returned code {
        load(old_file) returned earlier and load(new_file) returned later and code == result
      }
      :impact(old_file, new_file, traffic_file, options) => any assess(
        earlier, later, demands, capacities, shows_moves,
      ) returned code {
        load(old_file) returned earlier
          and load(new_file) returned later
          and read_traffic(traffic_file) returned demands
          and read_capacities(options.capacity) returned capacities
          and shows_moves == options.moves
          and code == result
      }
    }
  }

  match command {
    :build(list_files, options) => build(list_files, options.out, options.keep)
    :lookup(map_file, addresses) => lookup(load(map_file), addresses)
    :validate(map_file) => validate(map_file)
    :diff(old_file, new_file) => diff(load(old_file), load(new_file))
    :impact(old_file, new_file, traffic_file, options) => assess(
      load(old_file),
      load(new_file),
      read_traffic(traffic_file),
      read_capacities(options.capacity),
      options.moves,
    )
  }
}

fn build(list_files: [cli.File], out: cli.File, keep: cli.File?) -> u8 {
  // It never saves over one of the lists, and it doesn't report success without having saved.
  claim before saving.save_map(target, _, _) {
    every file in list_files { saving.was_seen_distinct(file, target.path()) }
  }

  claim if succeeds { saving.save_map returned _ }

  // It saves by one call of `install`, with the files that were named. So what that claims
  // of --keep is true of the whole build.
  claim saving.install.calls.size <= 1
  claim before saving.install(named, _) {
    named.lists == list_files and named.out == out and named.keep == keep
  }

  // It only says `kept:` of a file that was last given a valid map, as it was read from the output.
  claim before io.print_error(line) {
    if line.starts_with("kept:") {
      keep is some(file)
        and line == "kept: {file.text()}"
        and any io.read(path, _) returned edition {
          path == out.path()
            and saving.is_valid_map(edition)
            and saving.was_last_given(file, edition)
        }
    }
  }

  files = saving.Files { lists: list_files, out, keep }
  saving.check_names(files)
  map = compiler.compile(read_lists(list_files))
  bytes = map_files.encode_checked(map)
  outcome = saving.install(files, bytes)

  // On standard output, these would spoil a map that was saved to /dev/stdout.
  io.print_error("built: {describe(map, bytes.size)}")
  match outcome {
    :kept(file) => io.print_error("kept: {file.text()}")
    :nothing_kept => if keep is not none { io.print_error("nothing kept") }
  }

  0
}

fn read_lists(files: [cli.File]) -> List<Row> {
  // Each file's rows have its place among the arguments as their priority, and there are no others.
  claim if succeeds {
    every list, file in files {
      any io.read(path, _) returned bytes {
        path == file.path()
          and lists.parse(bytes, list) returns parsed
          and result.filter(row => row.list == list) == parsed
      }
    }
  }

  claim if succeeds {
    every row in result { row.list < files.size and row.block.is_standard() }
  }

  claim if succeeds { compiler.has_no_ties(result) }

  var rows = List<Row>()
  for list, file in files {
    // The rows so far are all from earlier lists, so none can tie with this list's.
    invariant compiler.has_no_ties(rows)
      and every row in rows { row.list < list and row.block.is_standard() }
    invariant every done in 0..list {
      any io.read(path, _) returned bytes {
        path == files[done].path()
          and lists.parse(bytes, done) returns parsed
          and rows.filter(row => row.list == done) == parsed
      }
    }

    bytes = io.read(file.path())
    added = lists.parse(bytes, list) catch e { fail Trouble { message: "{file.text()}: {e}" } }
    proof lists_stay_apart(rows, added, list)
    rows.append(added)
  }

  rows
}

// This keeps the search for the proof of `read_lists` short.
proof fn lists_stay_apart(rows: [Row], added: [Row], list: Int) {
  require every row in rows { row.list < list }, every row in added { row.list == list }
  claim (rows + added).filter(row => row.list == list) == added
  claim every done in 0..list {
    (rows + added).filter(row => row.list == done) == rows.filter(row => row.list == done)
  }
}

fn load(file: cli.File) -> PrefixMap {
  claim if succeeds { result.is_complete() }
  claim if succeeds {
    any io.read(path, _) returned bytes { path == file.path() and layout.is_file_of(bytes, result) }
  }

  bytes = io.read(file.path())
  map_files.decode(bytes) catch damage { fail Trouble { message: "{file.text()}: {damage}" } }
}

// One bad address doesn't stop the rest, but it does set the exit code.
fn lookup(map: PrefixMap, arguments: [Text]) -> u8 {
  proved require map.is_complete()

  // Each answer is the map's record for the address that it's printed beside.
  claim before output.lookup_line(query, record) {
    blocks.parse_address(query) is some(address) and map.assignment(address) == record
  }

  // It prints those answers and their header, and nothing else.
  claim before Stdout.write(text) {
    text == output.lookup_header or any output.lookup_line returned line { text == line }
  }

  var exit_code: u8 = 0
  io.with_stdout(print => {
    print(output.lookup_header)
    each_query(arguments, query => {
      if blocks.parse_address(query) is some(address) {
        print(output.lookup_line(query, map.lookup(address)))
      } else {
        exit_code = report(exit_trouble, "\"{query}\" isn't an IP address")
      }
    })
  })

  exit_code
}

fn each_query(arguments: [Text], answer: fn(Str) fails io.Error) {
  if arguments.is_empty() {
    io.each_stdin_line(line => if not line.trim().is_empty() { answer(line.trim().utf8_lossy()) })
  } else {
    for argument in arguments { answer(argument) }
  }
}

fn validate(file: cli.File) -> u8 {
  // It only passes a file that follows FORMAT.md, and only fails one that the reader refused.
  claim if succeeds {
    any io.read(path, _) returned bytes {
      path == file.path()
        and if map_files.decode(bytes) returns map {
          result == 0 and layout.is_file_of(bytes, map)
        } else {
          result == 1
        }
    }
  }

  bytes = io.read(file.path())
  map = map_files.decode(bytes) catch damage { return report(exit_no, "{file.text()}: {damage}") }
  io.with_stdout(print => print("valid: {describe(map, bytes.size)}\n"))
  0
}

// The summary goes to standard error, so that the output is only CSV.
fn diff(earlier: PrefixMap, later: PrefixMap) -> u8 {
  proved require earlier.is_complete(), later.is_complete()

  // It prints a line for each block that's found, and nothing else.
  claim if succeeds {
    io.printed()
      == output.diff_header + changes.compare(earlier, later).flat_map(output.change_text)
  }

  // The totals are the numbers of addresses that moved.
  claim before io.print_error(summary) {
    summary.ends_with(
      ": " + output.totals_text(
        changes.moved_count(earlier, later, Family.ipv4.whole_block()),
        changes.moved_count(earlier, later, Family.ipv6.whole_block()),
      )
    )
  }

  claim if succeeds { result == Int(changes.has_anyone_moved(earlier, later)) }

  found = changes.compare(earlier, later)
  prove if found.first() is some(change) { changes.has_moved(earlier, later, change.block.start) }
  print_changes(found)
  io.print_error(output.diff_summary(found))
  if found.is_empty() { 0 } else { exit_no }
}

fn print_changes(found: [Change]) {
  claim if succeeds {
    io.printed() == output.diff_header + found.flat_map(output.change_text)
  }

  io.with_stdout(print => {
    print(output.diff_header)
    for change in found { print(output.diff_line(change)) }
  })
}

fn read_traffic(file: cli.File) -> List<Demand> {
  claim if succeeds {
    every demand in result { demand.block.is_standard() }
  }

  claim if succeeds {
    any io.read(path, _) returned bytes {
      path == file.path() and traffic.parse(bytes) returns demands and demands == result
    }
  }

  bytes = io.read(file.path())
  traffic.parse(bytes) catch e { fail Trouble { message: "{file.text()}: {e}" } }
}

fn read_capacities(named: cli.File?) -> Capacities? {
  claim if succeeds and named is some(file) {
    any io.read(path, _) returned bytes {
      path == file.path() and capacities.parse(bytes) returns known and result == known
    }
  }

  claim if succeeds and named is none { result is none }

  file = try named
  bytes = io.read(file.path())
  capacities.parse(bytes) catch e { fail Trouble { message: "{file.text()}: {e}" } }
}

fn assess(
  earlier: PrefixMap,
  later: PrefixMap,
  demands: [Demand],
  capacities: Capacities?,
  shows_moves: Bool,
) -> u8 {
  proved require earlier.is_complete(), later.is_complete()
  proved require every demand in demands { demand.block.is_standard() }

  // It exits with 1 just when there's a problem, whichever table it prints.
  claim if succeeds {
    result == Int(questions.is_harmful(earlier, later, demands, capacities))
  }

  // It prints a line for each move or each site, and nothing else.
  claim if succeeds {
    any flows.count(first, second, counted) returned found {
      first == earlier
        and second == later
        and counted == demands
        and if shows_moves {
          io.printed() == output.moves_header + impact.moves(found).flat_map(output.move_text)
        } else {
          io.printed()
            == output.sites_header + impact.sites(found)
              .flat_map(site => output.site_text(site, site.problem(capacities)))
        }
    }
  }

  // The summary gives the number of requests that move, and the number of them all.
  claim if succeeds {
    any io.print_error(summary) returned _ {
      summary == output.moved_text(
        questions.requests(earlier, later, demands, :moved),
        questions.requests(earlier, later, demands, :all),
      )
    }
  }

  found = flows.count(earlier, later, demands)
  sites = impact.sites(found)
  if shows_moves { print_moves(impact.moves(found)) } else { print_sites(sites, capacities) }
  io.print_error(output.impact_summary(sites))
  proof impact.problems_are_harm(earlier, later, demands, found, sites, capacities)
  report_problems(sites, capacities)
}

fn report_problems(sites: [Site], capacities: Capacities?) -> u8 {
  claim result == Int(sites.any(site => site.problem(capacities) is not none))

  var exit_code: u8 = 0
  for site in sites {
    if site.problem(capacities) is some(problem) {
      io.print_error(output.problem_message(site, problem))
      exit_code = exit_no
    }
  }

  exit_code
}

fn print_sites(sites: [Site], capacities: Capacities?) {
  claim if succeeds {
    io.printed()
      == output.sites_header
        + sites.flat_map(site => output.site_text(site, site.problem(capacities)))
  }

  io.with_stdout(print => {
    print(output.sites_header)
    for site in sites { print(output.site_line(site, site.problem(capacities))) }
  })
}

fn print_moves(moves: [Flow]) {
  claim if succeeds {
    io.printed() == output.moves_header + moves.flat_map(output.move_text)
  }

  io.with_stdout(print => {
    print(output.moves_header)
    for move in moves { print(output.move_line(move)) }
  })
}

fn describe(map: PrefixMap, file_size: Size) -> Text {
  records = map.records.size.with_noun("record", "records")
  nodes = map.nodes.size.with_noun("node", "nodes")
  width = map_files.pointer_width(map.records.size, map.nodes.size)
  "{records}, {nodes}, {width}-bit pointers, {file_size.with_commas()} bytes"
}
