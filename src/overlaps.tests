// Tests commands that run at the same time.
import file_details
import tasks
import server/scenarios { check_concurrent, read_file_bytes, run_command, write_file }
import ./tool { bytes_of, with_old_map }

table Concurrent | arguments: Str {
  build_one      | "build -o old.map overrides.csv"
  build_both     | "build -o old.map overrides.csv geo.csv"
  validate       | "validate old.map"
  lookup         | "lookup old.map 10.1.0.1 2001:db8::1"
}

// A build's options, and the files that they lead to.
table Target | options: Str                     | map: Str   | file: Str? {
  plain      | "-o edge.map"                    | "edge.map" | none
  keeping    | "-o edge.map --keep last.map"    | "edge.map" | "last.map"
  by_link    | "-o current --keep last.map"     | "edge.map" | "last.map"
  elsewhere  | "-o ./edge.map --keep other.map" | "edge.map" | "other.map"
  over_kept  | "-o last.map --keep other.map"   | "last.map" | "other.map"
}

table Edition | lists: Str {
  first       | "geo.csv"
  second      | "overrides.csv"
  third       | "overrides.csv geo.csv"
}

data Release { target: Target, edition: Edition }

fn released_files() -> Map<Text, List<u8>> {
  var files = Map<Text, List<u8>>()
  for name in ["edge.map", "last.map", "other.map"] {
    if read_file_bytes(name) is some(bytes) { files[name] = bytes }
  }

  files
}

// Whether running these one after another, in some order, would turn `files` into what's there now.
fn is_some_order(files: Map<Text, List<u8>>, releases: [Release]) -> Bool {
  if releases.is_empty() { return files == released_files() }
  for index, release in releases {
    var after = copy files
    built = bytes_of(release.edition.name)
    if release.target.file is some(file) and files.get(release.target.map) is some(held) {
      is_valid = Edition.all.any(edition => held == bytes_of(edition.name))
      if is_valid and held != built { after[file] = held }
    }

    after[release.target.map] = built
    if is_some_order(after, releases[..index] + releases[index + 1..]) { return true }
  }

  false
}

test "two commands at once act as if one ran after the other" (
  first: Concurrent,
  second: Concurrent,
) with scenarios {
  with_old_map(() => check_concurrent(first.arguments, second.arguments))
}

test "a release script that's run twice at once keeps the previous edition" with scenarios {
  release = "build --keep last.map -o old.map overrides.csv geo.csv"
  with_old_map(() => check_concurrent(release, release))
}

test "of two different builds at once, the second keeps the first one's edition" with scenarios {
  start = "build --keep last.map -o old.map"
  with_old_map(() => check_concurrent("{start} overrides.csv", "{start} overrides.csv geo.csv"))
}

test "different builds at once both succeed, and both editions survive" with scenarios {
  inputs = ["overrides.csv", "overrides.csv geo.csv"]
  with_old_map(() => {
    for index, names in inputs {
      expect run_command("build -o {index}.map {names}").exit_code == 0
    }

    built = [bytes_of("0.map"), bytes_of("1.map")]

    outcomes = simulate(only: [], () => {
      tasks.map_index(2, index => run_command("build --keep last.map -o old.map {inputs[index]}"))
    })

    winner = built.find(bytes_of("old.map")) else panic("one of the builds was saved")
    expect outcomes.all(outcome => outcome.stderr.ends_with("kept: last.map\n"))
    expect bytes_of("last.map") == built[1 - winner]
  })
}

test "builds at once end as if those that succeeded had run one after another" (
  releases: [Release; 3],
) with scenarios {
  with_old_map(() => {
    for edition in Edition.all {
      expect run_command("build -o {edition.name} {edition.lists}").exit_code == 0
    }

    valid = bytes_of("first")
    held: [u8]? = each(valid[..], none, valid[..0], valid[..40])
    if held is some(bytes) { write_file("edge.map", bytes) }
    file_details.make_symlink("edge.map", "current")
    before = released_files()

    codes = simulate(only: [], () => tasks.map(releases, release => {
      run_command("build {release.target.options} {release.edition.lists}").exit_code
    }))

    expect codes.has(0) and codes.all(code => code is 0 | 2)
    var succeeded = List<Release>()
    for index, release in releases {
      if codes[index] == 0 { succeeded.push(release) }
    }

    expect is_some_order(before, succeeded)
  })
}
