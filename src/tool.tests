// Helpers for the tests that run the real main on a simulated machine.
import server/scenarios { CommandResult, read_file_bytes, run_command, write_file }
import ./main

pub const geo = """
  prefix,site,region
  10.0.0.0/8,fra,eu
  10.1.0.0/16,ams,
  2001:db8::/32,iad,us
  """
  + "\n"

pub const overrides = """
  prefix,site
  10.0.0.0/15,lhr
  """
  + "\n"

// Runs a test's commands in an empty folder.
pub fn with_tool(scene: fn()) { scenarios.run(main.main, autostart: false, scene) }

// Runs them in a folder with geo.csv, overrides.csv and old.map, which is built from geo.csv.
pub fn with_old_map(scene: fn()) {
  files: List<(Str, [u8])> = [("geo.csv", geo), ("overrides.csv", overrides)]
  scenarios.run(main.main, autostart: false, files: files, () => {
    expect run_command("build -o old.map geo.csv").exit_code == 0
    scene()
  })
}

// Runs a test's commands in a folder with old.map, new.map, and a day's and a night's traffic.
pub fn with_editions(scene: fn()) {
  common = """
    prefix,site,region
    10.0.0.0/8,fra,eu
    10.1.0.0/16,ams,
    172.16.0.0/12,iad,us
    2001:db8::/32,iad,us
    ::fffe:0:0/96,ams,eu
    """

  with_tool(() => {
    write_file("geo.csv", "{common}\n192.0.2.0/24,iad,us\n")
    write_file("geo2.csv", "{common}\n192.0.2.0/24,,us\n")
    write_lines(
      "overrides.csv",
      """
        prefix,site,region
        10.0.0.0/15,lhr,
        10.2.0.128/25,ams,
        172.16.0.0/12,,ca
        2001:db8:8000::/33,fra,
        """,
    )
    write_lines(
      "day.csv",
      """
        prefix,requests
        10.0.5.0/24,100
        10.1.2.3,40
        ::ffff:10.1.2.3,2
        10.2.0.0/24,5
        172.16.0.0/16,70
        2001:db8::/32,9
        198.51.100.0/24,6
        192.0.2.0/24,0
        """,
    )
    write_file(
      "night.csv",
      "requests,prefix\r\n8,10.0.0.0/14\r\n2,192.0.2.0/24\r\n1,10.2.0.0/24\r\n3,2001:db8:ffff::/48\r\n",
    )
    expect run_command("build -o old.map geo.csv").exit_code == 0
    expect run_command("build -o new.map overrides.csv geo2.csv").exit_code == 0
    scene()
  })
}

pub fn write_lines(name: Str, lines: Str) { write_file(name, "{lines}\n") }

// Runs a build that has to succeed, and returns the line that follows `built:`.
pub fn build_keeping(file: Str, arguments: Str) -> Text {
  outcome = run_command("build --keep {file} {arguments}")
  lines = outcome.stderr.lines()
  expect outcome.exit_code == 0 and outcome.stdout == ""
  expect lines.size == 2 and lines[0].starts_with("built: ")
  lines[1]
}

pub fn bytes_of(name: Str) -> List<u8> { read_file_bytes(name) else panic("{name} is missing") }

pub fn printed(exit_code: u8, lines: Str) -> CommandResult {
  CommandResult { exit_code, stdout: "{lines}\n" }
}

pub fn refusal(exit_code: u8, message: Str) -> CommandResult {
  CommandResult { exit_code, stderr: "prefixmap: {message}\n" }
}

pub fn cut_off(name: Str, line: Int) -> CommandResult {
  refusal(
    2,
    "{name}: line {line}: the list may have been cut off. It needs a line break at its end",
  )
}
