// The examples in README.md.
import server/scenarios { run_command, write_file }
import ../main { sample, with_book }

const readme: Str = embed "../../README.md"
const sample_stock: [u8] = embed "../../examples/stock.json"

// Returns the text of each block of code that's marked with this language.
fn blocks(language: Str) -> List<Text> {
  readme.split_text("```").filter_map(part => "{try part.strip_prefix("{language}\n")}")
}

test "each command in README.md prints what's shown beneath it" with scenarios {
  with_book(() => {
    write_file("book.json", blocks("json")[0])
    write_file("examples/book.json", sample)
    write_file("examples/stock.json", sample_stock)
    transcript = blocks("console").join("")
    examples = transcript.split_text("$ tmp/main ").filter(example => not example.is_empty())
    expect examples.size == 4
    for example in examples {
      (command, some(shown)) = example.cut('\n') else panic("a command ends its line")
      result = run_command(command)
      expect result.stdout.trim_end() == shown.trim_end() and result.stderr == ""
    }
  })
}
