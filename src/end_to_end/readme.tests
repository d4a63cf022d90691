// The examples in README.md.
import server/scenarios { run_command, write_file }
import ../main { with_tool }
import ./samples { table_features, table_listing }

const readme: Str = embed "../../README.md"

test "the README's examples of fitting run, and print what they show" with scenarios {
  section = try readme.cut_text(each("## Fitting the controller", "## Short names")).1
  shown = section.cut_text("\n## ").0.lines().filter_map(line => line.strip_prefix("    "))
  with_tool(() => {
    write_file("examples/table.txt", table_listing)
    write_file("examples/spare.txt", table_features)
    write_file("tmp/small.img", "")
    lines = run_command(shown[0].trim_prefix("tmp/winnow ")).stdout.lines().map(line => "{line}")
    expect shown.size > 1 and shown[1..].all(line => line == "..." or lines.has(line))
  })
}
