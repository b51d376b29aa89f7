// Plays the real main on a simulated machine, and looks at what it prints and the files it leaves.
import server/scenarios {
  CommandResult, HostProcess, becomes_true, main_host, read_file, run_command, start_command,
  write_file,
}
import ./helpers { Reply, whole_night }
import ./menu
import ./night { Night }
import ./reader { read_notice, rows_of }

// Typing answers. Commas separate the lines that are typed.

fn keystrokes(lines: Str) -> Text {
  if lines.is_empty() { "" } else { lines.replace(", ", "\n") + "\n" }
}

pub fn sit(options: Str, lines: Str = "") -> CommandResult {
  run_command(options, input: keystrokes(lines))
}

// Starts a sitting, and types its lines only once something else has happened.
pub fn sit_after(options: Str, lines: Str, meanwhile: fn(HostProcess)) -> CommandResult {
  waiting = start_command(options, has_piped_output: true)
  expect becomes_true(1s, () => waiting.stdout().contains("How does the aurora answer?"))
  meanwhile(waiting)
  waiting.type_text(keystrokes(lines))
  exit_code = waiting.wait_for_exit(1s) else panic("he's still waiting")
  CommandResult { exit_code, stdout: waiting.stdout(), stderr: waiting.stderr() }
}

// Generated sessions.

pub type Line = reply(Reply) | nonsense
pub type Session = List<Line> where it.size <= 10

pub table Ending | lines: List<Text> {
  end_of_input   | []
  quit           | ["quit", "1"]
  dawn           | ["1", "2", "3", "4", "1", "2", "3", "4"]
}

// Returns what to type for these lines and then this ending.
pub fn Ending.after(self, lines: [Text]) -> Text { (copy lines + @lines).join(", ") }

// Returns the words for each line of a session. It follows the case to know which excuse is the
// latest. A color is named even if it's showing, and then gets only a hint.
pub fn words_for(seed: Int, session: [Line]) -> List<Text> {
  var case = copy Night(seed).case, lines = List<Text>()
  for line in session {
    words: Text = match line {
      :reply(:named(color)) => color.name
      :reply(:chosen(excuse)) => "appeal {excuse.keyword}"
      :reply(:repeated) => case.excuses().last().map(latest => "1 {latest.keyword}") else "1"
      :reply(move) => "{move}"
      :nonsense => "what"
    }

    if not case.is_closed() and menu.interpret(case, words) is :answer(given) { case.answer(given) }
    lines.push(words)
  }

  lines
}

// Reading what he prints.

// Returns what was printed during play, and the case file that was printed after it.
pub fn tear(output: Str) -> (Text, Text) {
  (played, some(rest)) = output.cut_text("tear here") else panic("no case file was printed")
  (played, rest.cut_text("\n\n").1 else panic("the case file is empty"))
}

// Returns the case that's printed for these lines, with neither `--keep` nor `--cabinet`.
pub fn printed_case(seed: Int, lines: Str = "") -> Text {
  tear(sit("--seed {seed}", lines).stdout).1
}

// Returns the case that a sitting says it has filed.
pub fn filed_case(run: CommandResult) -> Text {
  expect run.exit_code == 0 and run.stderr == "" and not run.stdout.contains("=== Account")
  path = run.stdout.cut_text("The whole case is filed in ").1 else panic("he doesn't say where")
  read_file(path.cut_text(".\n").0) else panic("it isn't there")
}

// Returns the case that he printed because the cabinet had changed.
pub fn unfiled_case(run: CommandResult) -> Text {
  expect run.exit_code == 1 and run.stderr.contains("the cabinet has changed")
  expect not run.stdout.contains("The whole case is filed")
  tear(run.stdout).1
}

// Returns what was shown during play, less the questions and the hints that followed them.
pub fn without_prompts(played: Str) -> Text {
  played.split_text("\n\n")
    .filter(
      block => not ["How does the", "Press Enter", "- - -", "The whole case"].any(
        prompt => block.starts_with(prompt)
      )
    )
    .join("\n\n")
}

// Returns the verse of each part of a case that has this title, in lower case.
pub fn verse_under(kept: Str, title: Str) -> List<Text> {
  kept.cut_text("\n=== Evidence").0
    .split_text("\n=== ")[1..]
    .flat_map(notice => read_notice(notice).parts)
    .filter(part => part.title.starts_with(title))
    .map(part => part.paragraphs.flat_map(lines => lines).join(" ").lower_ascii())
}

pub fn evidence_in(kept: Str) -> List<Text> {
  back_page = kept.cut_text("=== Evidence").1 else panic("there's no back page")
  back_page.cut_text("\n\n").0.lines()[1..].map(line => "{line}")
}

// Returns the fines that the cabinet's next sitting lists for earlier nights.
pub fn next_arrears(folder: Str) -> List<Text> {
  rows = rows_of(filed_case(sit("--cabinet {folder}", "quit")))
  rows.filter(row => row.0.starts_with("Night")).map(row => copy row.1)
}

pub fn expect_refused(options: Str, exit_code: Int, reason: Str) {
  before = all_files()
  run = sit(options, whole_night)
  expect run.exit_code == exit_code and run.stdout == "" and run.stderr.contains(reason)
  expect all_files() == before
}

// Looking at the files, and changing them by hand.

pub fn all_files() -> Map<Text, List<u8>> { main_host().edit_disk(disk => copy disk.files) }

pub fn has_all_of(earlier: Map<Text, List<u8>>) -> Bool {
  now = all_files()
  earlier.all((name, contents) => now.get(name) == contents)
}

pub fn names_in(folder: Str) -> List<Text> {
  all_files().keys().filter_map(path => copy path.strip_prefix("{folder}/")).sorted()
}

pub fn remove_file(path: Str) {
  main_host().edit_disk(disk => { _ = disk.files.swap_remove(path) })
}

pub fn remove_sitting(path: Str) {
  for kind in ["record", "txt"] { remove_file("{path}.{kind}") }
}

pub fn move_folder(from: Str, to: Str) {
  for name in names_in(from) {
    write_file("{to}/{name}", read_file("{from}/{name}") else panic("it was listed"))
    remove_file("{from}/{name}")
  }

  main_host().edit_disk(disk => { _ = disk.folders.swap_remove(from) })
}
