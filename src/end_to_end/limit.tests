// Rule 9, with no features to leave out: `--limit` is read, and kept to.
import server/scenarios { CommandResult, read_file_bytes, run_command, write_file }
import ../main { refused, with_sample }
import ./samples { earlier_image, example, table_report }

test "the stripped image may be as large as the limit" with scenarios {
  limit = each("247", "0248", "9223372036854775808", "9".repeat(40))
  with_sample(example, () => {
    expect run_command("strip table.txt -o small.img --dropped --limit {limit}")
      == CommandResult { stdout: table_report }
    expect run_command("why table.txt Device.off --limit {limit}")
      == run_command("why table.txt Device.off")
  })
}

test "an image over the limit is refused ahead of any trouble with the output" with scenarios {
  limit = each(0, 246)
  command = each(
    "why table.txt Device.off",
    "strip table.txt -o new",
    "strip table.txt -o old",
    "strip table.txt -o table.txt",
    "strip table.txt -o no/folder",
    "strip table.txt -o /dev/null",
  )
  with_sample(example, () => {
    write_file("old", earlier_image)
    expect run_command("{command} --limit {limit}")
      == refused(4, "table.txt strips to 247 bytes, and the limit is {limit}")
    expect read_file_bytes("old") == earlier_image and read_file_bytes("new") is none
  })
}

test "a limit is a whole number, 0 or more" with scenarios {
  limit =
    each("", "-1", "+300", "300.0", "3e2", "64K", "0x200", "65,536", "1_000", "9".repeat(40) + "x")
  command = each("strip table.txt -o out", "why table.txt Device.off")
  with_sample(example, () => {
    ended = run_command("{command} --limit={limit}")
    expect ended.exit_code == 2 and ended.stderr.contains("--limit has to be a whole number")
    expect ended.stdout == "" and read_file_bytes("out") is none
  })
}
