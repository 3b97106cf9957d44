// Runs the real main on a simulated machine, for main.tests and the tests in this folder.
import server/scenarios { CommandResult, read_file, run_command, write_file }
import ../main

// Ann, Bo and Cai form a circle. Dea is ahead of it, and Eli is behind it.
pub const lists = """
  building,position,member,name,joined
  Engen,1,4,Dea,2027-01-21
  Engen,2,1,Ann,2027-01-01
  Engen,3,2,Bo,2027-01-06
  Havnen,1,2,Bo,2027-01-06
  Havnen,2,3,Cai,2027-01-11
  Solgården,1,3,Cai,2027-01-11
  Solgården,2,1,Ann,2027-01-12
  Solgården,3,5,Eli,2026-12-01
  """

pub const command = "lists.csv --date 2027-01-31 --out out"

pub const header = "building,position,member,name,joined\n"

pub fn with_tool(scene: fn()) {
  scenarios.run(main.main, autostart: false, files: [("lists.csv", lists)], scene)
}

pub fn run_dropping(rows: Str, options: Str = "") -> CommandResult {
  write_file("lists.csv", header + rows)
  run_command("lists.csv --date 2027-02-01 --out out --drop-repeats {options}")
}

pub fn result_file(name: Str) -> Text {
  read_file("out/{name}") else panic("the result has no {name}")
}

// The lines of a CSV file of the result, without its header.
pub fn rows_of(name: Str) -> List<Text> { result_file(name).lines()[1..].map(line => "{line}") }

pub fn statement_of(member: Int) -> Text { result_file("statements/{member}.txt") }

// What the command gives when it writes a result.
pub fn printed(summary: Str, warnings: [Text] = []) -> CommandResult {
  CommandResult { stdout: "{summary}\n", stderr: warned(warnings) }
}

pub fn warned(warnings: [Text]) -> Text {
  warnings.map(one => "onelist: warning: {one}\n").join("")
}

// What the command gives when it refuses its input for these mistakes.
pub fn refusal(problems: [Text]) -> CommandResult {
  CommandResult { exit_code: 1, stderr: problems.map(problem => "onelist: {problem}\n").join("") }
}

pub const nobody_overtaken = "The old lists allow a common order, so nobody is overtaken."

pub fn drop_warning(origin: Str, member: Int, building: Str) -> Text {
  "{origin}: dropped a repeated row of member {member} for {building}"
}
