// The example in README.md, which has to run as it's shown.
import server/scenarios { CommandResult }
import ./main { run }

const readme: [u8] = embed "../README.md"

// Returns the lines that are indented in the text between these two markers.
fn block_between(before: Str, after: Str) -> Text {
  text = readme.utf8_lossy()
  rest = text.cut_text(before).1 else panic("README.md doesn't say {before}")
  lines = rest.cut_text(after).0.lines().filter(line => line.is_empty() or line.starts_with("    "))
  "{lines.map(line => copy line.trim_prefix("    ")).join("\n").trim()}\n"
}

test "README.md's example prints what it shows" with scenarios {
  machine = block_between("## An example", "Build the program")
  options = block_between("Build the program", "It prints this.").cut_text("bells.reels").1
    else panic("the command doesn't name the example's file")

  expect run(machine, "m{options.trim_end()}")
    == CommandResult { stdout: block_between("It prints this.", "**The exact odds**") }
}
