// Helpers for the tests that run the real main on a simulated machine.
import server/scenarios { CommandResult, read_file_bytes, run_command }
import ./main

pub const geo = """
  prefix,site,region
  10.0.0.0/8,fra,eu
  10.1.0.0/16,ams,
  2001:db8::/32,iad,us
  """
  + "\n"

pub const overrides = """
  prefix,site
  10.0.0.0/15,lhr
  """
  + "\n"

// Runs a test's commands in an empty folder.
pub fn with_tool(scene: fn()) { scenarios.run(main.main, autostart: false, scene) }

// Runs them in a folder with geo.csv, overrides.csv and old.map, which is built from geo.csv.
pub fn with_old_map(scene: fn()) {
  files: List<(Str, [u8])> = [("geo.csv", geo), ("overrides.csv", overrides)]
  scenarios.run(main.main, autostart: false, files: files, () => {
    expect run_command("build -o old.map geo.csv").exit_code == 0
    scene()
  })
}

// Runs a build that has to succeed, and returns the line that follows `built:`.
pub fn build_keeping(file: Str, arguments: Str) -> Text {
  outcome = run_command("build --keep {file} {arguments}")
  lines = outcome.stderr.lines()
  expect outcome.exit_code == 0 and outcome.stdout == ""
  expect lines.size == 2 and lines[0].starts_with("built: ")
  lines[1]
}

pub fn bytes_of(name: Str) -> List<u8> { read_file_bytes(name) else panic("{name} is missing") }

pub fn printed(exit_code: u8, lines: Str) -> CommandResult {
  CommandResult { exit_code, stdout: "{lines}\n" }
}

pub fn refusal(exit_code: u8, message: Str) -> CommandResult {
  CommandResult { exit_code, stderr: "prefixmap: {message}\n" }
}

pub fn cut_off(name: Str, line: Int) -> CommandResult {
  refusal(
    2,
    "{name}: line {line}: the list may have been cut off. It needs a line break at its end",
  )
}
