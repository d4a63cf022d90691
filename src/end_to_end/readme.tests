// The examples in README.md.
import server/scenarios { run_command, write_file }
import ../main { with_tool }
import ./samples { table_features, table_listing }

const readme: Str = embed "../../README.md"
const bumper_listing: Str = embed "../../examples/bumper.txt"

// The commands that a section shows, without the program's name, and the output that it shows.
fn example_in(heading: Str) -> (List<Str>, List<Str>) {
  section = readme.cut_text("\n## {heading}\n").1 else panic("there's no such section")
  shown = section.cut_text("\n## ").0.split_text("```").last() else ""
  lines = shown.lines().filter_map(line => line.strip_prefix("    "))
  (
    lines.filter_map(line => line.strip_prefix("tmp/winnow ")),
    lines.filter(line => not line.starts_with("tmp/winnow ") and not line.starts_with("stet ")),
  )
}

fn with_examples(scene: fn()) {
  with_tool(() => {
    write_file("examples/bumper.txt", bumper_listing)
    write_file("examples/table.txt", table_listing)
    write_file("examples/spare.txt", table_features)
    write_file("tmp/small.img", "")
    scene()
  })
}

expect readme.contains("```\n{bumper_listing}```")

test "the README's first examples run, and print just what they show" with scenarios {
  (commands, output) = example_in(each("Stripping an image", "The other commands"))
  with_examples(() => {
    expect run_command(commands[0]).stdout.lines() == output
    for command in commands { expect run_command(command).exit_code == 0 }
  })
}

test "the README's examples of fitting run, and print what they show" with scenarios {
  (commands, output) = example_in(each("Fitting the controller", "Short names"))
  with_examples(() => {
    lines = run_command(commands[0]).stdout.lines().map(line => "{line}")
    expect output.size > 0 and output.all(line => line == "..." or lines.has(line))
  })
}
