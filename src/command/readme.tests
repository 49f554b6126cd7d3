// The files and the commands that README.md shows.
import server/scenarios { run_command, write_file }
import ../main { rubric_file, with_tool }

const readme: [u8] = embed "../../README.md"
const month = embed "../../examples/month/"

// Returns the text as README.md has it in an indented block.
fn indented(text: Str) -> Text {
  text.lines().map(line => if line.is_empty() { "\n".text() } else { "    {line}\n" }).join("")
}

test "README.md shows all that its commands print" with scenarios {
  arguments = each(
    "examples/rubric.json examples/month/C-1.json",
    "--summary examples/rubric.json examples/month/C-1.json examples/month/C-2.json",
  )
  with_tool(() => {
    write_file("examples/rubric.json", rubric_file)
    for (name, contents) in month { write_file("examples/month/{name}", contents) }
    outcome = run_command(arguments)
    expect outcome.exit_code == 0
    expect readme.contains("\n\n{indented("$ tmp/main {arguments}\n{outcome.stdout}")}\n")
  })
}

test "README.md shows the call that it scores" {
  expect month.any(((name, contents)) => name == "C-1.json" and readme.contains(contents))
}
