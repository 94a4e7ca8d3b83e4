// Lays out the lines and tables of a report, so that any name in them is safe to print.
import unicode
import ./names { printed }

// One line of a working.
pub data Line { label: Text, value: Text }

pub fn add_line(edit out: Text, line: Str) { out.add("{printed(line)}\n") }

// The cells needn't go through `printed`, since format_table replaces control characters itself.
pub fn add_table(edit out: Text, indent: Str, rows: [List<Text>], alignments: [unicode.Align]) {
  for row in unicode.format_table(rows, alignments).lines() { out.add("{indent}{row}\n") }
}

pub fn add_working(edit out: Text, indent: Str, lines: [Line]) {
  add_table(edit out, indent, lines.map(line => [line.label, line.value]), [:left, :right])
}
