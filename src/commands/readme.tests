// README.md's first show has to run as it's shown.
import server/scenarios { run_command, write_file }
import ../main { with_tool }

const readme: Str = embed "../../README.md"
const first_show: Str = embed "../../shows/first.show"

// Returns a block of code as Markdown has it, with a blank line on each side.
fn as_block(text: Str) -> Text {
  lines = text.lines().map(line => if line.is_empty() { "" } else { "    {line}" })
  "\n\n" + lines.join("\n") + "\n\n"
}

test "the README has the first show, and the cue sheet that it gives" with scenarios {
  expect readme.contains(as_block(first_show))
  with_tool(() => {
    write_file("first.show", first_show)
    planned = run_command("plan first.show")
    expect planned.exit_code == 0 and readme.contains(as_block(planned.stdout))
  })
}
