// What strip, why, pack and show do with a good image and no options for fitting.
import server/scenarios { CommandResult, read_file_bytes, run_command, start_command, write_file }
import ../main { Sample, refused, with_sample, with_tool }
import ./samples { example, table_report, whole_listing, windows }

test "strip says why each method stayed, and on request why the others went" with scenarios {
  with_sample(example, () => {
    expect run_command("strip table.txt -o small.img --dropped")
      == CommandResult { stdout: table_report }
    expect run_command("strip table.txt -o small.img").stdout.lines()
      == table_report.lines().filter(line => not line.starts_with("dropped"))
  })
}

test "a listing and its packed image strip to the same small image" with scenarios {
  with_sample(example, () => {
    expect run_command("strip table.txt -o first.img").exit_code == 0
    expect run_command("pack table.txt -o full.img").exit_code == 0
    expect run_command("strip full.img -o second.img").stdout.contains("@1 holds #reset")
    expect read_file_bytes("second.img") == read_file_bytes("first.img")

    shown = run_command("show second.img").stdout
    expect shown.contains("class Bumper < Device") and not shown.contains("Magnet")
    expect read_file_bytes("second.img")?.size == 247
  })
}

test "a small listing is stripped over an empty file, and packed over that" with scenarios {
  with_sample(Sample { listing: whole_listing }, () => {
    write_file("small.img", "")
    expect run_command("strip table.txt -o small.img") == CommandResult {
      stdout: """
        kept Bumper.hit (1 -> 0): the controller sends #hit, and the controller creates Bumper
        methods   2 -> 1
        classes   2 -> 2
        objects   0 -> 0
        messages  1 -> 1
        bytes     47 -> 43

        """,
    }

    expect run_command("pack table.txt -o small.img") == CommandResult {}
    expect run_command("show small.img").stdout == """
      messages hit

      controller
        creates Bumper
        sends hit

      class Device
        method hit
          code 01

      class Bumper < Device
        method hit
          code 0203

      end

      """
  })
}

test "why traces a method back to the controller" with scenarios {
  with_sample(example, () => {
    expect run_command("why table.txt Device.off").stdout == """
      Device.off is kept:
        the controller uses @table
        @table holds @left_bumper
        @table holds #reset
        @left_bumper is an instance of Bumper
        Bumper answers #reset with Bumper.reset
        Bumper.reset calls Device.reset
        Device.reset sends #off
        Bumper answers #off with Device.off

      """
    expect run_command("why table.txt Device.hit") == CommandResult {
      stdout: "Device.hit is dropped: it's overridden for every live receiver\n",
    }

    expect run_command("why table.txt Bumper.off")
      == refused(2, "table.txt has no method Bumper.off")
  })
}

test "why says that a method is overridden, in a listing from Windows" with scenarios {
  with_sample(windows, () => {
    expect run_command("why table.txt Device.hit") == CommandResult {
      stdout: "Device.hit is dropped: it's overridden for every live receiver\n",
    }
  })
}

test "what show prints packs to the same bytes" with scenarios {
  with_sample(example, () => {
    expect run_command("pack table.txt -o first.img") == CommandResult {}
    write_file("shown.txt", run_command("show first.img").stdout)
    expect run_command("pack shown.txt -o second.img") == CommandResult {}
    expect read_file_bytes("second.img") == read_file_bytes("first.img")
  })
}

test "end is still a good name" with scenarios {
  with_tool(() => {
    write_file(
      "ends.txt",
      "controller\r\n  uses end\r\n  sends end\r\nclass end\r\n  method end\r\n"
        + "object end end\r\n  end\r\n\r\n// saved on Friday",
    )
    expect run_command("show ends.txt").stdout == """
      messages end

      controller
        uses end
        sends end

      class end
        method end

      object end end

      end

      """
  })
}

test "a reader that goes away ends the tool with 141" with scenarios {
  with_sample(example, () => {
    process = start_command("show table.txt")
    process.close_output()
    expect process.wait_for_exit(1m) == 141
  })
}
