// Rule 13: the report names the live messages that no class defines.
import server/scenarios { CommandResult, run_command, write_file }
import ../image { Image, World }
import ../main { Sample, with_sample, with_tool }
import ../model
import ../printed
import ./generated { with_generated }
import ./samples { table_listing }

test "the report points to a mistyped message" with scenarios {
  (right, typo, line) = each(
    ("sends hit", "sends hti", "undefined #hti: Table.switch_closed: sends #hti"),
    ("builds lamp_1 lamp_2", "builds lamp_", "undefined #lamp_: Lamps.light: may build #lamp_"),
  )
  with_sample(Sample { listing: table_listing.replace(right, typo) }, () => {
    ended = run_command("strip table.txt -o small.img")
    expect ended.exit_code == 0 and ended.stdout.contains("\n{line}\nmethods   18 -> ")
  })
}

test "undefined messages come between the methods and the totals" with scenarios {
  with_tool(() => {
    write_file(
      "table.txt",
      """
        controller
          uses table
          sends switch_closed:
        class Bumper
          method hit
            code 01 01
        class Table
          method switch_closed:
            creates Bumper
            sends hti
            code 02
        object table Table
        end

        """,
    )
    expect run_command("strip table.txt -o small.img") == CommandResult {
      stdout: """
        kept Table.switch_closed: (1 -> 0): the controller sends #switch_closed:, and @table is an instance of Table
        undefined #hti: Table.switch_closed: sends #hti
        methods   2 -> 1
        classes   2 -> 2
        objects   1 -> 1
        messages  3 -> 2
        bytes     70 -> 61

        """,
    }
  })
}

const typos = Sample {
  listing: """
    messages dim
    controller
      uses table
      sends tick grab tilt
    class Magnet
      method grab
        sends pul
        code 01
    class Table
      method tick
        sends attract
        builds lamp_
        code 02
      method attract
        sends plya
        code 03 03 03 03
      method lamp_1
        code 04
    object table Table
      slots #dim
    end

    """,
  features: "feature attract\n  stub Table.attract 78\nend\n",
}

test "undefined messages keep their long names, and a dropped method defines one" with scenarios {
  with_sample(typos, () => {
    expect run_command("strip table.txt -o small.img --dropped --short-names --features spare.txt")
      == CommandResult {
        stdout: """
          dropped Magnet.grab (0): no live object is of class Magnet or a subclass
          kept Table.tick (1 -> 0): the controller sends #tick, and @table is an instance of Table
          kept Table.attract (2 -> 1): Table.tick sends #attract, and @table is an instance of Table
          dropped Table.lamp_1 (3): no live code asks for #lamp_1
          undefined #dim: @table holds #dim
          undefined #tilt: the controller sends #tilt
          undefined #lamp_: Table.tick may build #lamp_
          undefined #plya: Table.attract sends #plya
          feature attract: kept, 52 bytes without it
          methods   4 -> 2
          classes   2 -> 1
          objects   1 -> 1
          messages  9 -> 7
          bytes     111 -> 58

          """,
      }
  })
}

test "a message that only a stubbed method sent isn't undefined" with scenarios {
  with_sample(typos, () => {
    expect run_command("strip table.txt -o small.img --features spare.txt --limit 81")
      == CommandResult {
        stdout: """
          kept Table.tick (1 -> 0): the controller sends #tick, and @table is an instance of Table
          stubbed Table.attract (2 -> 1): Table.tick sends #attract, and @table is an instance of Table
          undefined #dim: @table holds #dim
          undefined #tilt: the controller sends #tilt
          undefined #lamp_: Table.tick may build #lamp_
          feature attract: left out, 82 bytes with it
          methods   4 -> 2
          classes   2 -> 1
          objects   1 -> 1
          messages  9 -> 6
          bytes     111 -> 73

          """,
      }
  })
}

test "a packed image has the same undefined messages" with scenarios {
  with_sample(typos, () => {
    expect run_command("pack table.txt -o all.img") == CommandResult {}
    expect run_command("strip all.img -o small.img") == CommandResult {
      stdout: """
        kept Table.tick (1 -> 0): the controller sends #tick, and @0 is an instance of Table
        kept Table.attract (2 -> 1): Table.tick sends #attract, and @0 is an instance of Table
        undefined #dim: @0 holds #dim
        undefined #tilt: the controller sends #tilt
        undefined #lamp_: Table.tick may build #lamp_
        undefined #plya: Table.attract sends #plya
        methods   4 -> 2
        classes   2 -> 1
        objects   1 -> 1
        messages  9 -> 7
        bytes     111 -> 82

        """,
    }
  })
}

// Adds a live class with an empty method for each of these messages, so that `why` explains them.
fn with_probe(source: Image, messages: [Text]) -> Text {
  methods = messages.map(name => "method {name}\n").join("")
  shown = printed.listing_of(World { image: source })
  "{shown.trim_suffix("end\n")}controller\ncreates Probe\nclass Probe\n{methods}end\n"
}

test "the undefined messages are the live ones that no class defines" with scenarios {
  var found = 0, hidden_by_stubs = 0
  with_generated(300, :long, (_, expected) => {
    limit = expected.saved(expected.all_left_out()).size
    left_out = expected.choice(limit) else panic("it fits with every feature left out")
    by_hand = expected.stubbed(left_out)
    undefined = model.undefined_in(by_hand)

    report = run_command("strip full.img -o out --features spare.txt --limit {limit}").stdout
    lines = report.lines().filter(line => line.starts_with("undefined"))
    expect lines.size == undefined.size

    write_file("probe.txt", with_probe(by_hand, undefined))
    for index, name in undefined {
      reason = lines[index].trim_prefix("undefined #{name}: ")
      expect reason != lines[index] and reason.ends_with(" #{name}")
      expect run_command("why probe.txt Probe.{name}").stdout.contains("\n  {reason}\n")
    }

    found += undefined.size
    hidden_by_stubs += model.undefined_in(expected.source).size - undefined.size
  })

  expect found > 100 and hidden_by_stubs > 10
}
