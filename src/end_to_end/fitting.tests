// Rules 9, 10 and 14: which features are left out to fit, and what `strip` and `why` say of them.
import random
import server/scenarios { CommandResult, read_file_bytes, run_command }
import ../main { Sample, refused, with_sample }
import ../model
import ../packed
import ./generated { feature_line, plain_report, reworded, with_generated }
import ./samples { example, showy, table_report, windows }

test "a features file with no features changes nothing" with scenarios {
  with_sample(Sample { ..example, features: "end" }, () => {
    expect run_command("strip table.txt -o small.img --dropped --features spare.txt --limit 247")
      == CommandResult { stdout: table_report }
  })
}

test "with no limit, the report says what each feature costs" with scenarios {
  with_sample(showy, () => {
    expect run_command("strip table.txt -o small.img --features spare.txt") == CommandResult {
      stdout: """
        kept Table.tick (1 -> 0): the controller sends #tick, and @table is an instance of Table
        kept Table.attract (2 -> 1): Table.tick sends #attract, and @table is an instance of Table
        kept Table.chime (3 -> 2): Table.tick sends #chime, and @table is an instance of Table
        kept Table.service (4 -> 3): Table.tick sends #service, and @table is an instance of Table
        kept Table.lamp_test (5 -> 4): Table.service calls Table.lamp_test
        kept Table.lamp_1 (6 -> 5): Table.lamp_test may build #lamp_1, and @table is an instance of Table
        kept Show.play (7 -> 6): Table.attract sends #play, and Table.attract creates Show
        feature attract: kept, 156 bytes without it
        feature chimes: kept, 175 bytes without it
        feature service: kept, 147 bytes without it
        feature lamps: kept, 163 bytes without it
        methods   8 -> 7
        classes   4 -> 4
        objects   2 -> 2
        messages  7 -> 7
        bytes     180 -> 176

        """,
    }
  })
}

test "a later feature goes back where an earlier one can't" with scenarios {
  with_sample(showy, () => {
    expect run_command("strip table.txt -o small.img --features spare.txt --limit 112 --dropped")
      == CommandResult {
        stdout: """
          dropped Device.chime (0): it's overridden for every live receiver
          kept Table.tick (1 -> 0): the controller sends #tick, and @table is an instance of Table
          stubbed Table.attract (2 -> 1): Table.tick sends #attract, and @table is an instance of Table
          stubbed Table.chime (3 -> 2): Table.tick sends #chime, and @table is an instance of Table
          kept Table.service (4 -> 3): Table.tick sends #service, and @table is an instance of Table
          kept Table.lamp_test (5 -> 4): Table.service calls Table.lamp_test
          kept Table.lamp_1 (6 -> 5): Table.lamp_test may build #lamp_1, and @table is an instance of Table
          lost Show.play (7): only left-out features need it
          feature attract: left out, 175 bytes with it
          feature chimes: left out, 156 bytes with it
          feature service: kept, 83 bytes without it
          feature lamps: kept, 99 bytes without it
          methods   8 -> 6
          classes   4 -> 2
          objects   2 -> 1
          messages  7 -> 6
          bytes     180 -> 112

          """,
      }
  })
}

const large_stub = Sample {
  listing: """
    controller
      creates Table
      sends attract chime service
    class Table
      method attract
        code 01 01 01 01 01
      method chime
        code 02
      method service
        code 03 03 03 03 03
    end

    """,
  features: """
    feature attract
      stub Table.attract 78
    feature chimes
      stub Table.chime 78 78 78 78 78
    feature service
      stub Table.service 78
    end

    """,
}

test "the room that a large stub gives up goes to the most wanted feature" with scenarios {
  with_sample(large_stub, () => {
    expect run_command("strip table.txt -o small.img --features spare.txt --limit 64")
      == CommandResult {
        stdout: """
          kept Table.attract (0 -> 0): the controller sends #attract, and the controller creates Table
          kept Table.chime (1 -> 1): the controller sends #chime, and the controller creates Table
          stubbed Table.service (2 -> 2): the controller sends #service, and the controller creates Table
          feature attract: kept, 60 bytes without it
          feature chimes: kept, 68 bytes without it
          feature service: left out, 68 bytes with it
          methods   3 -> 3
          classes   1 -> 1
          objects   0 -> 0
          messages  3 -> 3
          bytes     68 -> 64

          """,
      }
  })
}

test "either form of image is saved with its stubs, and nothing is saved if none fits"
    with scenarios {
  input = each("table.txt", "full.img")
  with_sample(showy, () => {
    expect run_command("pack table.txt -o full.img") == CommandResult {}
    expect run_command("strip {input} -o small.img --features spare.txt --limit 112").exit_code == 0
    expect run_command("strip {input} -o small.img --features spare.txt --limit 82")
      == refused(4, "{input} strips to 83 bytes with every feature left out, and the limit is 82")
    expect run_command("strip {input} -o small.img --limit 175")
      == refused(4, "{input} strips to 176 bytes, and the limit is 175")
    expect read_file_bytes("small.img")?.size == 112
    expect run_command("show small.img").stdout == """
      messages chime
      messages tick
      messages attract
      messages service
      messages lamp_test
      messages lamp_1

      controller
        uses 0
        sends tick

      class Device

      class Table < Device
        method tick
          sends attract
          sends chime
          sends service
          code 02
        method attract
          code 78
        method chime
          code 7a78
        method service
          calls Table.lamp_test
          code 0505
        method lamp_test
          builds lamp_1
          code 0606
        method lamp_1
          code 07

      object 0 Table

      end

      """
  })
}

test "why explains the image that strip would write" with scenarios {
  with_sample(showy, () => {
    command = "why table.txt --features spare.txt"
    expect run_command("{command} Table.chime --limit 112") == CommandResult {
      stdout: """
        Table.chime is stubbed:
          the controller uses @table
          the controller sends #tick
          @table is an instance of Table
          Table answers #tick with Table.tick
          Table.tick sends #chime
          Table answers #chime with Table.chime

        """,
    }

    expect run_command("{command} Show.play --limit 112").stdout
      == "Show.play is lost: only left-out features need it\n"
    expect run_command("{command} Table.lamp_test --limit 83").stdout
      == "Table.lamp_test is lost: only left-out features need it\n"
    expect run_command("{command} Device.chime --limit 112").stdout
      == "Device.chime is dropped: it's overridden for every live receiver\n"
    expect run_command("{command} Table.chime") == run_command("why table.txt Table.chime")
    expect run_command("{command} Table.chime --limit 82")
      == refused(4, "table.txt strips to 83 bytes with every feature left out, and the limit is 82")
    expect run_command("{command} Table.tilt --limit 82")
      == refused(2, "table.txt has no method Table.tilt")
  })
}

test "a method that only a stubbed one builds the name of is lost" with scenarios {
  with_sample(windows, () => {
    expect run_command("why table.txt Table.lamp_1 --features spare.txt --limit 140")
      == CommandResult { stdout: "Table.lamp_1 is lost: only left-out features need it\n" }
  })
}

test "a feature that only a left-out one reaches is lost" with scenarios {
  with_sample(showy, () => {
    expect run_command("strip table.txt -o small.img --features spare.txt --limit 146")
      == CommandResult {
        stdout: """
          kept Table.tick (1 -> 0): the controller sends #tick, and @table is an instance of Table
          kept Table.attract (2 -> 1): Table.tick sends #attract, and @table is an instance of Table
          stubbed Table.chime (3 -> 2): Table.tick sends #chime, and @table is an instance of Table
          stubbed Table.service (4 -> 3): Table.tick sends #service, and @table is an instance of Table
          lost Table.lamp_test (5): only left-out features need it
          lost Table.lamp_1 (6): only left-out features need it
          kept Show.play (7 -> 4): Table.attract sends #play, and Table.attract creates Show
          feature attract: kept, 83 bytes without it
          feature chimes: left out, 147 bytes with it
          feature service: left out, 175 bytes with it
          feature lamps: lost
          methods   8 -> 5
          classes   4 -> 4
          objects   2 -> 2
          messages  7 -> 5
          bytes     180 -> 146

          """,
      }
  })
}

test "a feature that's listed above the one that reaches it may be lost" with scenarios {
  features = "feature score\nstub Table.add_score: 78\nfeature bumpers\nstub Bumper.hit 78\nend"
  with_sample(Sample { ..example, features }, () => {
    report = run_command("strip table.txt -o small.img --features spare.txt --limit 243").stdout
    expect report.contains("\nlost Table.add_score: (16): ")
    expect report.contains("\nfeature score: lost\n")
  })
}

const score = Sample {
  listing: """
    controller
      creates Table Bumper
      sends hit
    class Bumper
      method hit
        sends add_score:
        code 01 01 01 01
    class Table
      method add_score:
        code 02 02 02 02 02 02
      method show_score
        code 03
      method service_menu
        code 04
    end

    """,
  features: """
    feature score
      stub Table.add_score: 78
      stub Table.show_score 78
    feature bumpers
      stub Bumper.hit 78
    feature service
      stub Table.service_menu 78
    end

    """,
}

test "a feature is lost if any of its methods is, and none of them stays" with scenarios {
  with_sample(score, () => {
    expect run_command("strip table.txt -o small.img --features spare.txt --limit 65")
      == CommandResult {
        stdout: """
          stubbed Bumper.hit (0 -> 0): the controller sends #hit, and the controller creates Bumper
          lost Table.add_score: (1): only left-out features need it
          feature score: lost
          feature bumpers: left out, 66 bytes with it
          feature service: unused
          methods   4 -> 1
          classes   2 -> 2
          objects   0 -> 0
          messages  4 -> 1
          bytes     98 -> 42

          """,
      }

    expect run_command("strip table.txt -o small.img --features spare.txt --limit 66")
      == CommandResult {
        stdout: """
          kept Bumper.hit (0 -> 0): the controller sends #hit, and the controller creates Bumper
          kept Table.add_score: (1 -> 1): Bumper.hit sends #add_score:, and the controller creates Table
          feature score: kept, 61 bytes without it
          feature bumpers: kept, 42 bytes without it
          feature service: unused
          methods   4 -> 2
          classes   2 -> 2
          objects   0 -> 0
          messages  4 -> 2
          bytes     98 -> 66

          """,
      }
  })
}

test "the image and the report are as if the model's choice had always been stubs" with scenarios {
  with_generated(200, :long, (seed, expected) => {
    var rng = random.new(seed)
    limit = rng.below(3)
      + expected.saved(List.filled_by(expected.features.size, _ => rng.chance(0.7))).size
    ended = run_command("strip full.img -o out --dropped --features spare.txt --limit {limit}")
    left_out = expected.choice(limit) else {
      expect ended.exit_code == 4 and ended.stdout == ""
      return
    }

    plain = plain_report(expected, left_out)
    expect read_file_bytes("out") == read_file_bytes("plain")

    saved_size = expected.saved(left_out).size
    expect saved_size <= limit
    for index, is_out in left_out {
      if is_out { expect expected.size_if_reversed(left_out, index) > limit }
    }

    (source, lines) = (expected.source, plain.lines())
    totals_start = source.methods.size + model.undefined_in(expected.stubbed(left_out)).size
    expect ended.stdout.lines().map(line => "{line}")
      == reworded(lines, expected, left_out)
        + lines[source.methods.size..totals_start].map(line => "{line}")
        + List.filled_by(left_out.size, index => feature_line(expected, left_out, index))
        + lines[totals_start..lines.size - 1].map(line => "{line}")
        + ["bytes     {packed.encode(source).size} -> {saved_size}"]
  })
}
