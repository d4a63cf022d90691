// Rules 3, 11 and 12: what `--short-names` changes, and what it leaves alone.
import random
import server/scenarios { CommandResult, read_file_bytes, run_command, write_file }
import ../image { MethodId }
import ../main { Sample, refused, with_sample, with_tool }
import ../packed
import ./generated { feature_line, plain_report, reworded, with_generated }
import ./samples { example, showy, windows }

const long_names = Sample {
  listing: """
    controller
      uses table
      sends tick
    class Device
      method switch_off
        code 01
    class Magnet < Device
      method grab_ball
        code 02
    class LightShow
      method play_show
        code 03 03 03 03
    class Table < Device
      method attract_mode
        creates LightShow
        sends play_show
        code 04 04
      method tick
        sends attract_mode
        code 05
      method ball_drained
        calls Device.switch_off
        code 06
    object table Table
      slots #ball_drained 3
      data 7469636b
    end

    """,
  features: "feature attract\n  stub Table.attract_mode 78\nend\n",
}

test "short names are saved, and the report keeps the long ones" with scenarios {
  with_sample(long_names, () => {
    expect run_command("strip table.txt -o small.img --short-names --dropped") == CommandResult {
      stdout: """
        kept Device.switch_off (0 -> 0): Table.ball_drained calls Device.switch_off
        dropped Magnet.grab_ball (1): no live code asks for #grab_ball, and no live object is of class Magnet or a subclass
        kept LightShow.play_show (2 -> 1): Table.attract_mode sends #play_show, and Table.attract_mode creates LightShow
        kept Table.attract_mode (3 -> 2): Table.tick sends #attract_mode, and @table is an instance of Table
        kept Table.tick (4 -> 3): the controller sends #tick, and @table is an instance of Table
        kept Table.ball_drained (5 -> 4): @table holds #ball_drained, and @table is an instance of Table
        methods   6 -> 5
        classes   4 -> 3
        objects   1 -> 1
        messages  6 -> 5
        bytes     158 -> 76

        """,
    }

    expect run_command("show small.img").stdout == """
      messages a
      messages b
      messages c
      messages d
      messages e

      controller
        uses 0
        sends d

      class A
        method a
          code 01

      class B
        method b
          code 03030303

      class C < A
        method c
          creates B
          sends b
          code 0404
        method d
          sends c
          code 05
        method e
          calls A.a
          code 06

      object 0 C
        slots #e 3
        data 7469636b

      end

      """
  })
}

test "after z come aa and ab, even for names that were shorter" with scenarios {
  switches = List.filled_by(26, index => "switch_{index + 1}").join(" ")
  short = "a b c d e f g h i j k l m n o p q r s t u v w x y z aa ab"
  with_tool(() => {
    write_file("many.txt", "controller\n  sends {switches} x a\nend\n")
    undefined =
      "{switches} x a".words().map(name => "undefined #{name}: the controller sends #{name}\n")
    expect run_command("strip many.txt -o many.img --short-names") == CommandResult {
      stdout: undefined.join("") + """
        methods   0 -> 0
        classes   0 -> 0
        objects   0 -> 0
        messages  28 -> 28
        bytes     309 -> 112

        """,
    }

    declared = short.words().map(name => "messages {name}\n").join("")
    sent = short.words().map(name => "  sends {name}\n").join("")
    expect run_command("show many.img").stdout == "{declared}\ncontroller\n{sent}\nend\n"
  })
}

test "a built name keeps its spelling, unless the method that builds it is a stub" with scenarios {
  with_sample(showy, () => {
    expect run_command("strip table.txt -o small.img --short-names").exit_code == 0
    expect run_command("show small.img").stdout
      .contains("    builds lamp_1\n    code 0606\n  method lamp_1\n")

    write_file(
      "lamps.txt",
      "controller\nsends lamp_1\ncalls T.light\nclass T\nmethod light\nbuilds lamp_1\nend",
    )
    write_file("no_lamps.txt", "feature lamps\nstub T.light 78\nend")
    expect run_command(
      "strip lamps.txt -o small.img --short-names --features no_lamps.txt --limit 28"
    ).stdout.contains("feature lamps: left out, 33 bytes with it")
    expect run_command("show small.img").stdout.starts_with("messages a\nmessages b\n")
  })
}

test "a built name that's short already is passed over, in files from Windows" with scenarios {
  with_sample(windows, () => {
    expect run_command("strip table.txt -o small.img --short-names --features spare.txt")
      == CommandResult {
        stdout: """
          kept Device.reset (0 -> 0): the controller sends #reset, and @bumper is an instance of Bumper, which inherits it
          kept Device.off (1 -> 1): Device.reset sends #off, and @bumper is an instance of Bumper, which inherits it
          kept Bumper.hit (3 -> 2): Table.tick sends #hit, and @bumper is an instance of Bumper
          kept Table.tick (4 -> 3): the controller sends #tick, and @table is an instance of Table
          kept Table.light (5 -> 4): Table.tick sends #light, and @table is an instance of Table
          kept Table.a (6 -> 5): Table.light may build #a, and @table is an instance of Table
          kept Table.lamp_1 (7 -> 6): Table.light may build #lamp_1, and @table is an instance of Table
          feature lamps: kept, 92 bytes without it
          methods   8 -> 7
          classes   3 -> 3
          objects   2 -> 2
          messages  7 -> 7
          bytes     145 -> 112

          """,
      }

    expect run_command("show small.img").stdout == """
      messages b
      messages c
      messages d
      messages e
      messages f
      messages a
      messages lamp_1

      controller
        uses 0
        sends e
        sends b

      class A
        method b
          sends c
          code 01
        method c
          code 02

      class B < A
        method d
          code 04

      class C
        method e
          sends d
          sends f
          code 05
        method f
          builds a
          builds lamp_1
          code 0606
        method a
          code 07
        method lamp_1
          code 08

      object 0 C
        slots @1 -9223372036854775808 9223372036854775807 nil

      object 1 B

      end

      """
  })
}

test "why goes by the long names, and by the size with short ones" with scenarios {
  with_sample(long_names, () => {
    expect run_command(
      "why table.txt LightShow.play_show --short-names --features spare.txt --limit 76"
    )
      == CommandResult {
        stdout: """
          LightShow.play_show is kept:
            the controller uses @table
            the controller sends #tick
            @table is an instance of Table
            Table answers #tick with Table.tick
            Table.tick sends #attract_mode
            Table answers #attract_mode with Table.attract_mode
            Table.attract_mode creates LightShow
            Table.attract_mode sends #play_show
            LightShow answers #play_show with LightShow.play_show

          """,
      }

    command = "why table.txt LightShow.play_show --features spare.txt"
    lost = CommandResult { stdout: "LightShow.play_show is lost: only left-out features need it\n" }
    expect run_command("{command} --short-names --limit 75") == lost
    expect run_command("{command} --limit 120") == lost
    expect run_command("why table.txt B.b --short-names")
      == refused(2, "table.txt has no method B.b")
  })
}

test "features are chosen and reported by the size with short names" with scenarios {
  with_sample(long_names, () => {
    expect run_command("strip table.txt -o small.img --short-names --features spare.txt --limit 75")
      == CommandResult {
        stdout: """
          kept Device.switch_off (0 -> 0): Table.ball_drained calls Device.switch_off
          lost LightShow.play_show (2): only left-out features need it
          stubbed Table.attract_mode (3 -> 1): Table.tick sends #attract_mode, and @table is an instance of Table
          kept Table.tick (4 -> 2): the controller sends #tick, and @table is an instance of Table
          kept Table.ball_drained (5 -> 3): @table holds #ball_drained, and @table is an instance of Table
          feature attract: left out, 76 bytes with it
          methods   6 -> 4
          classes   4 -> 2
          objects   1 -> 1
          messages  6 -> 4
          bytes     158 -> 60

          """,
      }

    expect run_command("strip table.txt -o small.img --short-names --features spare.txt --limit 59")
      == refused(4, "table.txt strips to 60 bytes with every feature left out, and the limit is 59")
    expect run_command("strip table.txt -o small.img --short-names --limit 75")
      == refused(4, "table.txt strips to 76 bytes, and the limit is 75")
    expect run_command("show small.img").stdout == """
      messages a
      messages b
      messages c
      messages d

      controller
        uses 0
        sends c

      class A
        method a
          code 01

      class B < A
        method b
          code 78
        method c
          sends b
          code 05
        method d
          calls A.a
          code 06

      object 0 B
        slots #d 3
        data 7469636b

      end

      """
  })
}

test "pack and show don't take --short-names" with scenarios {
  command = each("pack table.txt -o out", "show table.txt")
  with_sample(example, () => {
    ended = run_command("{command} --short-names")
    expect ended.exit_code == 2 and ended.stderr.contains("--short-names")
    expect ended.stdout == "" and read_file_bytes("out") is none
  })
}

// A report's lines about methods, without those about features and the totals.
fn method_lines(report: Str) -> List<Text> {
  report.lines().filter(line => line.contains("): ")).map(line => "{line}")
}

test "with the same features left out, short names change only names and sizes" with scenarios {
  with_generated(200, :short, (seed, expected) => {
    var rng = random.new(seed)
    limit = expected.saved(List.filled_by(expected.features.size, _ => rng.chance(0.7))).size
    options = "--short-names --features spare.txt --limit {limit}"
    ended = run_command("strip full.img -o out --dropped {options}")
    left_out = expected.choice(limit) else {
      size = expected.saved(expected.all_left_out()).size
      expect ended.exit_code == 4 and ended.stderr.contains("strips to {size} bytes")
      return
    }

    (source, saved) = (expected.source, expected.saved(left_out))
    expect read_file_bytes("out") == saved
    expect ended.stdout.ends_with("bytes     {packed.encode(source).size} -> {saved.size}\n")
    for index in 0..left_out.size {
      expect ended.stdout.contains("{feature_line(expected, left_out, index)}\n")
    }

    lines = reworded(plain_report(expected, left_out).lines(), expected, left_out)
    expect method_lines(ended.stdout) == lines

    // `why` gives each method the fate that the report does.
    for index, line in lines.first_items(5) {
      name = source.method_name(MethodId(index))
      expect run_command("why full.img {name} {options}").stdout
        .starts_with("{name} is {line.cut(' ').0}:")
    }
  })
}
