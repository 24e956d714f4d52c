// The run that README.md begins with works as it's shown.
import server/scenarios { run_command, write_file }
import ../main { with_tool }

const readme: [u8] = embed "../../README.md"
const first_basket: [u8] = embed "../../examples/milk_and_bread.json"

// Markdown's block of code, with the blank lines around it.
fn as_code(text: Str) -> Text {
  lines = text.lines().map(line => if line.is_empty() { "" } else { "    {line}" })
  "\n\n{lines.join("\n")}\n\n"
}

test "README.md shows its first basket, the command and the whole output" with scenarios {
  with_tool(() => {
    path = "examples/milk_and_bread.json"
    write_file(path, first_basket)
    ran = run_command(path)
    expect ran.exit_code == 0 and ran.stderr == ""

    text = readme.utf8_lossy()
    expect text.contains(as_code(first_basket.utf8_lossy()))
    expect text.contains(as_code("stet build\ntmp/main {path}"))
    expect text.contains(as_code(ran.stdout))
  })
}
