// These tests run the real main on a simulated machine.
import crc
import file_details
import io
import random
import server/scenarios {
  CommandResult, check_all_or_nothing, check_concurrent, main_host, read_file_bytes, run_command,
  start_command, write_file,
}
import sim
import system { FakeDisk, FakeEnv }
import tasks
import ./image { MethodId }
import ./model
import ./model_fit { ModelFit }
import ./printed

// Runs a scene on a machine that has the tool, and no files.
fn with_tool(scene: fn()) { scenarios.run(main, autostart: false, () => scene()) }

// A listing, and a features file for it.
data Sample { listing: Str, features: Str = "end" }

// Runs a scene with the sample in table.txt and spare.txt.
fn with_sample(sample: Sample, scene: fn()) {
  with_tool(() => {
    write_file("table.txt", sample.listing)
    write_file("spare.txt", sample.features)
    scene()
  })
}

const table_listing: Str = embed "../examples/table.txt"
const table_features: Str = embed "../examples/spare.txt"
const example = Sample { listing: table_listing, features: table_features }

fn refused(exit_code: Int, message: Str) -> CommandResult {
  CommandResult { exit_code, stderr: "winnow: {message}\n" }
}

const table_report: Str = embed "../examples/table.report.txt"

test "strip says why each method stayed, and on request why the others went" with scenarios {
  with_sample(example, () => {
    expect run_command("strip table.txt -o small.img --dropped")
      == CommandResult { stdout: table_report }
    expect run_command("strip table.txt -o small.img").stdout.lines()
      == table_report.lines().filter(line => not line.starts_with("dropped"))
  })
}

test "a listing and its packed image strip to the same small image" with scenarios {
  with_sample(example, () => {
    expect run_command("strip table.txt -o first.img").exit_code == 0
    expect run_command("pack table.txt -o full.img").exit_code == 0
    expect run_command("strip full.img -o second.img").stdout.contains("@1 holds #reset")
    expect read_file_bytes("second.img") == read_file_bytes("first.img")

    shown = run_command("show second.img").stdout
    expect shown.contains("class Bumper < Device") and not shown.contains("Magnet")
    expect read_file_bytes("second.img")?.size == 247
  })
}

test "the totals are those of the file that was read and the one that was saved" with scenarios {
  with_tool(
    () => for seed in 40..50 {
      source = model.random_image(seed)
      original = packed.encode(source)
      write_file("full.img", original)
      lines = run_command("strip full.img -o small.img").stdout.lines().map(line => "{line}")
      saved = read_file_bytes("small.img") else panic("nothing was saved")
      (small, live) = (packed.decode(saved), model.live_in(source))
      expect small.methods.size == live.methods.size and small.objects.size == live.objects.size
      expect lines[small.methods.size + model.undefined_in(source).size..] == [
        "methods   {source.methods.size} -> {small.methods.size}",
        "classes   {source.classes.size} -> {small.classes.size}",
        "objects   {source.objects.size} -> {small.objects.size}",
        "messages  {source.messages.size} -> {small.messages.size}",
        "bytes     {original.size} -> {saved.size}",
      ]
    }
  )
}

test "an image of several megabytes is saved byte for byte" with scenarios {
  command = each("pack", "strip")
  var rng = random.new(1), source = image.Image { roots: [:uses(image.ObjectId(0))] }
  source.classes.push(image.Class { name: "A", parent: none })
  source.objects.push(image.Object { class: image.ClassId(0) })
  source.slots.end_row()
  source.data.extend(rng.bytes(3_000_000))
  source.data.end_row()
  with_tool(() => {
    write_file("full.img", packed.encode(source))
    expect run_command("{command} full.img -o out").exit_code == 0
    expect read_file_bytes("out") == read_file_bytes("full.img")
  })
}

test "why traces a method back to the controller" with scenarios {
  with_sample(example, () => {
    expect run_command("why table.txt Device.off").stdout == """
      Device.off is kept:
        the controller uses @table
        @table holds @left_bumper
        @table holds #reset
        @left_bumper is an instance of Bumper
        Bumper answers #reset with Bumper.reset
        Bumper.reset calls Device.reset
        Device.reset sends #off
        Bumper answers #off with Device.off

      """
    expect run_command("why table.txt Device.hit") == CommandResult {
      stdout: "Device.hit is dropped: it's overridden for every live receiver\n",
    }

    expect run_command("why table.txt Bumper.off")
      == refused(2, "table.txt has no method Bumper.off")
  })
}

test "what show prints packs to the same bytes" with scenarios {
  with_sample(example, () => {
    expect run_command("pack table.txt -o first.img") == CommandResult {}
    write_file("shown.txt", run_command("show first.img").stdout)
    expect run_command("pack shown.txt -o second.img") == CommandResult {}
    expect read_file_bytes("second.img") == read_file_bytes("first.img")
  })
}

test "a bad image is refused, and nothing is written" with scenarios {
  with_tool(() => {
    write_file("bad.txt", "controller\n  creates Ghost\nend\n")
    expect run_command("pack bad.txt -o out")
      == refused(1, "bad.txt: line 2: there's no class Ghost")
    write_file("bad.img", [0x89, 'W', 'N', 'W', 1, 0, 0, 0, 0, 0])
    expect run_command("pack bad.img -o out")
      == refused(1, "bad.img: byte 6: the checksum is wrong, so the file is damaged or cut short")
    expect run_command("pack gone -o out") == refused(2, "gone: no such file or folder")
    expect read_file_bytes("out") is none
  })
}

// Without its last lines, Bumper would seem to inherit Device's `hit`.
const cut_listing = """
  controller
    creates Bumper
    sends hit
  class Device
    method hit
      code 01
  class Bumper < Device

  """

test "a listing that's cut short is refused by every command" with scenarios {
  command =
    each("strip cut.txt -o out", "pack cut.txt -o out", "show cut.txt", "why cut.txt Device.hit")
  with_tool(() => {
    write_file("cut.txt", cut_listing)
    expect run_command(command)
      == refused(1, "cut.txt: line 7: the listing has no 'end' line and may be cut short")
    expect read_file_bytes("out") is none
  })
}

const whole_listing = cut_listing + "  method hit\n    code 02 03\nend\n"

test "a small listing is stripped over an empty file, and packed over that" with scenarios {
  with_sample(Sample { listing: whole_listing }, () => {
    write_file("small.img", "")
    expect run_command("strip table.txt -o small.img") == CommandResult {
      stdout: """
        kept Bumper.hit (1 -> 0): the controller sends #hit, and the controller creates Bumper
        methods   2 -> 1
        classes   2 -> 2
        objects   0 -> 0
        messages  1 -> 1
        bytes     47 -> 43

        """,
    }

    expect run_command("pack table.txt -o small.img") == CommandResult {}
    expect run_command("show small.img").stdout == """
      messages hit

      controller
        creates Bumper
        sends hit

      class Device
        method hit
          code 01

      class Bumper < Device
        method hit
          code 0203

      end

      """
  })
}

test "a class after the end is refused with its line" with scenarios {
  with_tool(() => {
    write_file("more.txt", whole_listing + "// one more\nclass Magnet < Device\nend\n")
    expect run_command("show more.txt")
      == refused(1, "more.txt: line 12: only comments may follow the 'end' line")
  })
}

test "end is still a good name" with scenarios {
  with_tool(() => {
    write_file(
      "ends.txt",
      "controller\r\n  uses end\r\n  sends end\r\nclass end\r\n  method end\r\n"
        + "object end end\r\n  end\r\n\r\n// saved on Friday",
    )
    expect run_command("show ends.txt").stdout == """
      messages end

      controller
        uses end
        sends end

      class end
        method end

      object end end

      end

      """
  })
}

test "the original is never overwritten" with scenarios {
  command = each("pack", "strip")
  with_sample(example, () => {
    expect run_command("{command} table.txt -o ./table.txt")
      == refused(2, "./table.txt would overwrite the original")
    expect read_file_bytes("table.txt") == table_listing.bytes
  })
}

fn not_packed(out: Str) -> CommandResult {
  refused(2, "{out} isn't a packed image, so it won't be replaced")
}

fn piped(out: Str) -> CommandResult {
  refused(2, "the input came through a pipe, so the old output {out} has to be removed first")
}

test "a listing survives when the two names are swapped" with scenarios {
  command = each("pack", "strip")
  with_sample(example, () => {
    expect run_command("strip table.txt -o small.img").exit_code == 0
    expect run_command("{command} small.img -o table.txt") == not_packed("table.txt")
    expect read_file_bytes("table.txt") == table_listing.bytes
  })
}

const mark_bytes: List<u8> = [0x89, 'W', 'N', 'W']
const earlier_image: List<u8> = concat([mark_bytes, "an earlier image"])

// A simulated command can't open its standard input by name, so a device stands for the pipe.
table Source | path: Str {
  listing    | "table.txt"
  packed     | "full.img"
  stream     | "/dev/stream"
}

// The file that's already at the output's name begins with some of the mark, or with a listing.
type OldStart = mark(MarkSize) | listing
type MarkSize = Int where 0 <= it <= 4

test "-o replaces just an empty file, or a packed image that can't be the input" (
  start: OldStart,
  rest: List<u8>,
  source: Source,
  is_strip: Bool,
  is_linked: Bool,
) with scenarios {
  earlier = match start {
    :mark(size) => concat([mark_bytes[..size], rest])
    :listing => concat([table_listing, rest])
  }

  command = if is_strip { "strip" } else { "pack" }
  out = if is_linked { "link" } else { "old" }
  with_sample(example, () => {
    expect run_command("pack table.txt -o full.img") == CommandResult {}
    write_file("/dev/stream", table_listing)
    write_file("old", earlier)
    main_host().run_function(() => file_details.make_symlink("old", "link"))
    fresh = run_command("{command} {source.path} -o fresh")
    expect fresh.exit_code == 0

    names = main_host().run_function(() => io.list_names("."))
    ended = run_command("{command} {source.path} -o {out}")
    expect main_host().run_function(() => io.list_names(".")) == names
    if earlier.is_empty() or (source != :stream and earlier.starts_with(mark_bytes)) {
      expect ended == fresh and read_file_bytes("old") == read_file_bytes("fresh")
    } else {
      expect read_file_bytes("old") == earlier
      expect ended == if source == :stream { piped(out) } else { not_packed(out) }
    }
  })
}

test "an output that can't be read is only replaced if it's empty" with scenarios {
  with_sample(example, () => {
    write_file("full", earlier_image)
    write_file("empty", "")
    main_host().run_function(() => {
      file_details.chmod("full", 0o200)
      file_details.chmod("empty", 0o200)
    })

    expect run_command("pack table.txt -o full") == not_packed("full")
    expect read_file_bytes("full") == earlier_image
    expect run_command("pack table.txt -o empty") == CommandResult {}
  })
}

test "an output that can't be saved says so, whatever it holds" with scenarios {
  source = each("table.txt", "/dev/stream")
  with_sample(example, () => {
    write_file("/dev/stream", table_listing)
    write_file("locked.txt", table_listing)
    write_file("folder/notes.txt", "")
    main_host().run_function(() => file_details.chmod("locked.txt", 0o444))
    expect run_command("pack {source} -o locked.txt") == refused(3, "locked.txt: access is denied")
    expect run_command("pack {source} -o folder") == refused(3, "folder: it's a folder")
  })
}

test "the original is safe if it's moved to the output's name while it's stripped" with scenarios {
  with_sample(example, () => {
    // By its fourth file operation, the command has the original open.
    (ended, _) = sim.pause_at_file_operation(
      4,
      1m,
      () => run_command("strip table.txt -o out"),
      _ => main_host().run_function(() => io.rename("table.txt", "out")),
    )

    expect ended == refused(2, "out would overwrite the original")
    expect read_file_bytes("out") == table_listing.bytes
  })
}

// What another program may do to the original, and the output that the command was given.
table Meddling    | out: Str {
  moves           | "new"
  moves_over      | "old"
  links           | "new"
  moves_and_links | "new"
  saves_again     | "table.txt"
}

fn meddle(meddling: Meddling, original: [u8]) {
  match meddling {
    :moves => io.rename("table.txt", "new")
    :moves_over => io.rename("table.txt", "old")
    :links => file_details.make_symlink("table.txt", "new")
    :moves_and_links => {
      io.rename("table.txt", "aside")
      file_details.make_symlink("aside", "new")
    }
    :saves_again => io.save("table.txt", original)
  }
}

test "wherever the original goes before the new file is begun, it survives" with scenarios {
  (command, meddling, operation) = (each("pack", "strip"), each(Meddling.all), each(1..=40))

  // Only its identity tells a packed original from an old output.
  original = if each(false, true) {
    packed.encode(listing.read(table_listing).image)
  } else {
    copy table_listing.bytes
  }

  with_tool(() => {
    write_file("old", earlier_image)
    write_file("table.txt", original)
    names = main_host().run_function(() => io.list_names("."))
    (_, was_in_time) = sim.pause_at_file_operation(
      operation,
      1m,
      () => run_command("{command} table.txt -o {meddling.out}"),
      _ => main_host().run_function(() => {
        // Once there's another file, the next operation may be the rename, which nothing can stop.
        is_in_time = io.list_names(".") == names
        if is_in_time { meddle(meddling, original) }
        is_in_time
      }),
    )

    if operation == 1 { expect was_in_time == true }
    if operation == 40 { expect was_in_time is none }  // So no operation was left out.
    expect ["table.txt", "new", "old", "aside"].any(name => read_file_bytes(name) == original)
  })
}

test "whatever fails, the output is the old file or the new one" with scenarios {
  command = each("pack", "strip")
  with_sample(example, () => {
    write_file("out", earlier_image)
    check_all_or_nothing("{command} table.txt -o out")
  })
}

table Concurrent | arguments: Str {
  strip          | "strip table.txt -o out"
  pack           | "pack table.txt -o out"
  show           | "show out"
}

test "two commands at once act as if one ran after the other" (
  first: Concurrent,
  second: Concurrent,
) with scenarios {
  with_sample(example, () => check_concurrent(first.arguments, second.arguments))
}

test "a reader that goes away ends the tool with 141" with scenarios {
  with_sample(example, () => {
    process = start_command("show table.txt")
    process.close_output()
    expect process.wait_for_exit(1m) == 141
  })
}

// Standard output that only counts its bytes.
type Meter { size: Int = 0 }

Meter is Stdout {
  fn write(edit self, data: [u8]) { @size += data.size }
  fn flush(self) -> Stdout.flush { :done }
  fn write_unbuffered(edit self, data: [u8], _more_ms: Int) -> Stdout.write_unbuffered {
    @size += data.size
    :done
  }
}

// Runs a command on the file "in" with 8 MB of memory, and returns how many bytes it printed.
fn printed_in_8_mb(arguments: Str, file: [u8]) -> Int {
  tasks.isolated(limits: tasks.Limits { memory: 8 << 20 }, () => {
    var disk = FakeDisk.new(), meter = Meter {}
    disk.files["in"] = file
    env = FakeEnv { arguments: arguments.words().map(word => "{word}") }
    with Env = take env, Stdout = edit meter, Fs, Disk, FileInfo, FileControl = take disk {
      expect main() == 0
    }

    meter.size
  })
}

test "a small image with a long listing is shown in little memory" {
  source = image.Image {
    messages: ["m".repeat(10_000)],
    roots: List.filled(10_000, :sends(image.MessageId(0))),
  }

  expect printed_in_8_mb("show in", packed.encode(source)) > 100_000_000
}

// An image of under 200 KB, which uses a long name 4,000 times in each way that there is.
fn wordy_image() -> image.Image {
  var text = "messages long\nclass Long\nmethod long\n", rest = ""
  for i in 0..4000 {
    text.add("method m{i + 1}\ncalls Long.m{i}\nmethod dropped{i}\n")
    rest.add("controller\nsends long\nbuilds long\ncreates Long\ncalls Long.long\n")
    rest.add("class C{i} < Long\nobject {i} Long\n")
  }

  text.add("method m0\n{rest}slots{" #long".repeat(4000)}\ncontroller\ncalls Long.m4000\nend")
  var source = listing.read(text).image
  source.messages[0] = "m".repeat(5000)
  source.classes[0].name = "C".repeat(5000)
  source
}

test "no command's memory grows with how much it prints" {
  source = wordy_image()
  file = packed.encode(source)
  command = each("show in", "strip in -o out --dropped", "why in {source.classes[0].name}.m0")
  expect file.size < 200_000 and printed_in_8_mb(command, file) > 40_000_000
}

test "the stripped image may be as large as the limit" with scenarios {
  limit = each("247", "0248", "9223372036854775808", "9".repeat(40))
  with_sample(example, () => {
    expect run_command("strip table.txt -o small.img --dropped --limit {limit}")
      == CommandResult { stdout: table_report }
    expect run_command("why table.txt Device.off --limit {limit}")
      == run_command("why table.txt Device.off")
  })
}

test "an image over the limit is refused ahead of any trouble with the output" with scenarios {
  limit = each(0, 246)
  command = each(
    "why table.txt Device.off",
    "strip table.txt -o new",
    "strip table.txt -o old",
    "strip table.txt -o table.txt",
    "strip table.txt -o no/folder",
    "strip table.txt -o /dev/null",
  )
  with_sample(example, () => {
    write_file("old", earlier_image)
    expect run_command("{command} --limit {limit}")
      == refused(4, "table.txt strips to 247 bytes, and the limit is {limit}")
    expect read_file_bytes("old") == earlier_image and read_file_bytes("new") is none
  })
}

test "a limit is a whole number, 0 or more" with scenarios {
  limit =
    each("", "-1", "+300", "300.0", "3e2", "64K", "0x200", "65,536", "1_000", "9".repeat(40) + "x")
  command = each("strip table.txt -o out", "why table.txt Device.off")
  with_sample(example, () => {
    ended = run_command("{command} --limit={limit}")
    expect ended.exit_code == 2 and ended.stderr.contains("--limit has to be a whole number")
    expect ended.stdout == "" and read_file_bytes("out") is none
  })
}

const showy = Sample {
  listing: """
    controller
      uses table
      sends tick
    class Device
      method chime
        code 01
    class Table < Device
      method tick
        sends attract chime service
        code 02
      method attract
        creates Show
        sends play
        code 03 03
      method chime
        uses tune
        code 04 04
      method service
        calls Table.lamp_test
        code 05 05
      method lamp_test
        builds lamp_1
        code 06 06
      method lamp_1
        code 07
    class Show
      method play
        uses tune
        code 08
    class Sound
    object table Table
    object tune Sound
      data 00112233445566778899aabbccddeeff 00112233445566778899aabbccddeeff
    end

    """,
  features: """
    // Most wanted first.
    feature attract
      stub Table.attract 78
    feature chimes
      stub Table.chime 7a 78
    feature service
      stub Table.service 78
    feature lamps
      stub Table.lamp_test 78
    end

    """,
}

test "either form of image is saved with its stubs, and nothing is saved if none fits"
    with scenarios {
  input = each("table.txt", "full.img")
  with_sample(showy, () => {
    expect run_command("pack table.txt -o full.img") == CommandResult {}
    expect run_command("strip {input} -o small.img --features spare.txt --limit 112").exit_code == 0
    expect run_command("strip {input} -o small.img --features spare.txt --limit 82")
      == refused(4, "{input} strips to 83 bytes with every feature left out, and the limit is 82")
    expect run_command("strip {input} -o small.img --limit 175")
      == refused(4, "{input} strips to 176 bytes, and the limit is 175")
    expect read_file_bytes("small.img")?.size == 112
    expect run_command("show small.img").stdout == """
      messages chime
      messages tick
      messages attract
      messages service
      messages lamp_test
      messages lamp_1

      controller
        uses 0
        sends tick

      class Device

      class Table < Device
        method tick
          sends attract
          sends chime
          sends service
          code 02
        method attract
          code 78
        method chime
          code 7a78
        method service
          calls Table.lamp_test
          code 0505
        method lamp_test
          builds lamp_1
          code 0606
        method lamp_1
          code 07

      object 0 Table

      end

      """
  })
}

test "why explains the image that strip would write" with scenarios {
  with_sample(showy, () => {
    command = "why table.txt --features spare.txt"
    expect run_command("{command} Table.chime --limit 112") == CommandResult {
      stdout: """
        Table.chime is stubbed:
          the controller uses @table
          the controller sends #tick
          @table is an instance of Table
          Table answers #tick with Table.tick
          Table.tick sends #chime
          Table answers #chime with Table.chime

        """,
    }

    expect run_command("{command} Show.play --limit 112").stdout
      == "Show.play is lost: only left-out features need it\n"
    expect run_command("{command} Table.lamp_test --limit 83").stdout
      == "Table.lamp_test is lost: only left-out features need it\n"
    expect run_command("{command} Device.chime --limit 112").stdout
      == "Device.chime is dropped: it's overridden for every live receiver\n"
    expect run_command("{command} Table.chime") == run_command("why table.txt Table.chime")
    expect run_command("{command} Table.chime --limit 82")
      == refused(4, "table.txt strips to 83 bytes with every feature left out, and the limit is 82")
    expect run_command("{command} Table.tilt --limit 82")
      == refused(2, "table.txt has no method Table.tilt")
  })
}

test "trouble with the features comes after the image's, and ahead of the limit's" with scenarios {
  (command, rest) = each(("strip", "-o out --limit 0"), ("why", "Table.tick"))
  with_sample(showy, () => {
    write_file("bad.txt", "controller\n  creates Ghost\nend\n")
    write_file(
      "twice.txt",
      "feature attract\n  stub Table.attract 78\nfeature chimes\n  stub Table.chime 78\n"
        + "  stub Table.attract 78\nend\n",
    )
    expect run_command("{command} table.txt {rest} --features twice.txt")
      == refused(1, "twice.txt: line 5: method Table.attract has a stub already")
    expect run_command("{command} table.txt {rest} --features gone")
      == refused(2, "gone: no such file or folder")
    expect run_command("{command} bad.txt {rest} --features {each("twice.txt", "gone")}")
      == refused(1, "bad.txt: line 2: there's no class Ghost")
    expect read_file_bytes("out") is none
  })
}

test "-o replaces neither the features file nor the original" with scenarios {
  with_sample(showy, () => {
    command = "strip table.txt --features spare.txt --limit 112"
    expect run_command("{command} -o spare.txt") == not_packed("spare.txt")
    expect run_command("{command} -o table.txt")
      == refused(2, "table.txt would overwrite the original")
    expect read_file_bytes("spare.txt") == showy.features.bytes
    expect read_file_bytes("table.txt") == showy.listing.bytes
  })
}

test "with no limit, the report says what each feature costs" with scenarios {
  with_sample(showy, () => {
    expect run_command("strip table.txt -o small.img --features spare.txt") == CommandResult {
      stdout: """
        kept Table.tick (1 -> 0): the controller sends #tick, and @table is an instance of Table
        kept Table.attract (2 -> 1): Table.tick sends #attract, and @table is an instance of Table
        kept Table.chime (3 -> 2): Table.tick sends #chime, and @table is an instance of Table
        kept Table.service (4 -> 3): Table.tick sends #service, and @table is an instance of Table
        kept Table.lamp_test (5 -> 4): Table.service calls Table.lamp_test
        kept Table.lamp_1 (6 -> 5): Table.lamp_test may build #lamp_1, and @table is an instance of Table
        kept Show.play (7 -> 6): Table.attract sends #play, and Table.attract creates Show
        feature attract: kept, 156 bytes without it
        feature chimes: kept, 175 bytes without it
        feature service: kept, 147 bytes without it
        feature lamps: kept, 163 bytes without it
        methods   8 -> 7
        classes   4 -> 4
        objects   2 -> 2
        messages  7 -> 7
        bytes     180 -> 176

        """,
    }
  })
}

test "a feature that only a left-out one reaches is lost" with scenarios {
  with_sample(showy, () => {
    expect run_command("strip table.txt -o small.img --features spare.txt --limit 146")
      == CommandResult {
        stdout: """
          kept Table.tick (1 -> 0): the controller sends #tick, and @table is an instance of Table
          kept Table.attract (2 -> 1): Table.tick sends #attract, and @table is an instance of Table
          stubbed Table.chime (3 -> 2): Table.tick sends #chime, and @table is an instance of Table
          stubbed Table.service (4 -> 3): Table.tick sends #service, and @table is an instance of Table
          lost Table.lamp_test (5): only left-out features need it
          lost Table.lamp_1 (6): only left-out features need it
          kept Show.play (7 -> 4): Table.attract sends #play, and Table.attract creates Show
          feature attract: kept, 83 bytes without it
          feature chimes: left out, 147 bytes with it
          feature service: left out, 175 bytes with it
          feature lamps: lost
          methods   8 -> 5
          classes   4 -> 4
          objects   2 -> 2
          messages  7 -> 5
          bytes     180 -> 146

          """,
      }
  })
}

test "a later feature goes back where an earlier one can't" with scenarios {
  with_sample(showy, () => {
    expect run_command("strip table.txt -o small.img --features spare.txt --limit 112 --dropped")
      == CommandResult {
        stdout: """
          dropped Device.chime (0): it's overridden for every live receiver
          kept Table.tick (1 -> 0): the controller sends #tick, and @table is an instance of Table
          stubbed Table.attract (2 -> 1): Table.tick sends #attract, and @table is an instance of Table
          stubbed Table.chime (3 -> 2): Table.tick sends #chime, and @table is an instance of Table
          kept Table.service (4 -> 3): Table.tick sends #service, and @table is an instance of Table
          kept Table.lamp_test (5 -> 4): Table.service calls Table.lamp_test
          kept Table.lamp_1 (6 -> 5): Table.lamp_test may build #lamp_1, and @table is an instance of Table
          lost Show.play (7): only left-out features need it
          feature attract: left out, 175 bytes with it
          feature chimes: left out, 156 bytes with it
          feature service: kept, 83 bytes without it
          feature lamps: kept, 99 bytes without it
          methods   8 -> 6
          classes   4 -> 2
          objects   2 -> 1
          messages  7 -> 6
          bytes     180 -> 112

          """,
      }
  })
}

test "a features file with no features changes nothing" with scenarios {
  with_sample(Sample { ..example, features: "end" }, () => {
    expect run_command("strip table.txt -o small.img --dropped --features spare.txt --limit 247")
      == CommandResult { stdout: table_report }
  })
}

// Runs `scene` for each seed, with a generated world in full.img and its features in spare.txt.
// For short names, some of the world's names are short already.
fn with_generated(count: Int, naming: Naming, scene: fn(Int, ModelFit)) {
  with_tool(
    () => for seed in 0..count {
      var source = model.random_image(seed)
      if naming is :short { source = model.with_odd_names(seed, source) }
      expected = ModelFit.generated(seed, source, naming)
      write_file("full.img", packed.encode(source))
      write_file("spare.txt", expected.features_file())
      scene(seed, expected)
    }
  )
}

// Returns the report of a plain strip of the image that has these stubs written in, and saves the
// result as "plain".
fn plain_report(expected: ModelFit, left_out: [Bool]) -> Text {
  write_file("by_hand.img", packed.encode(expected.stubbed(left_out)))
  run_command("strip by_hand.img -o plain --dropped").stdout
}

// Turns the method lines of a plain `strip --dropped`, of an image that has the stubs written in,
// into those that leaving the features out should give.
fn reworded(lines: [Str], expected: ModelFit, left_out: [Bool]) -> List<Text> {
  source = expected.source
  (whole, stubbed) = (model.live_in(source), expected.stubbed_methods(left_out))
  var changed = List<Text>()
  for id: MethodId, _ in source.methods {
    line = lines[Int(id)]
    changed.push(
      if line.starts_with("dropped") and whole.methods.has(id) {
        "lost {source.method_name(id)} ({Int(id)}): only left-out features need it"
      } else if stubbed.has(id) and line.strip_prefix("kept") is some(rest) {
        "stubbed{rest}"
      } else {
        "{line}"
      }
    )
  }

  changed
}

fn feature_line(expected: ModelFit, left_out: [Bool], index: Int) -> Text {
  methods = Set.of(expected.features[index].keys())
  size = expected.size_if_reversed(left_out, index)
  if not model.live_in(expected.source).methods.has_any(methods) {
    "feature f{index}: unused"
  } else if left_out[index] {
    "feature f{index}: left out, {size} bytes with it"
  } else if model.live_in(expected.stubbed(left_out)).methods.has_any(methods) {
    "feature f{index}: kept, {size} bytes without it"
  } else {
    "feature f{index}: lost"
  }
}

test "the image and the report are as if the model's choice had always been stubs" with scenarios {
  with_generated(200, :long, (seed, expected) => {
    var rng = random.new(seed)
    limit = rng.below(3)
      + expected.saved(List.filled_by(expected.features.size, _ => rng.chance(0.7))).size
    ended = run_command("strip full.img -o out --dropped --features spare.txt --limit {limit}")
    left_out = expected.choice(limit) else {
      expect ended.exit_code == 4 and ended.stdout == ""
      return
    }

    plain = plain_report(expected, left_out)
    expect read_file_bytes("out") == read_file_bytes("plain")

    saved_size = expected.saved(left_out).size
    expect saved_size <= limit
    for index, is_out in left_out {
      if is_out { expect expected.size_if_reversed(left_out, index) > limit }
    }

    (source, lines) = (expected.source, plain.lines())
    totals_start = source.methods.size + model.undefined_in(expected.stubbed(left_out)).size
    expect ended.stdout.lines().map(line => "{line}")
      == reworded(lines, expected, left_out)
        + lines[source.methods.size..totals_start].map(line => "{line}")
        + List.filled_by(left_out.size, index => feature_line(expected, left_out, index))
        + lines[totals_start..lines.size - 1].map(line => "{line}")
        + ["bytes     {packed.encode(source).size} -> {saved_size}"]
  })
}

const readme: Str = embed "../README.md"

test "the README's examples of fitting run, and print what they show" with scenarios {
  section = try readme.cut_text(each("## Fitting the controller", "## Short names")).1
  shown = section.cut_text("\n## ").0.lines().filter_map(line => line.strip_prefix("    "))
  with_tool(() => {
    write_file("examples/table.txt", table_listing)
    write_file("examples/spare.txt", table_features)
    write_file("tmp/small.img", "")
    lines = run_command(shown[0].trim_prefix("tmp/winnow ")).stdout.lines().map(line => "{line}")
    expect shown.size > 1 and shown[1..].all(line => line == "..." or lines.has(line))
  })
}

const long_names = Sample {
  listing: """
    controller
      uses table
      sends tick
    class Device
      method switch_off
        code 01
    class Magnet < Device
      method grab_ball
        code 02
    class LightShow
      method play_show
        code 03 03 03 03
    class Table < Device
      method attract_mode
        creates LightShow
        sends play_show
        code 04 04
      method tick
        sends attract_mode
        code 05
      method ball_drained
        calls Device.switch_off
        code 06
    object table Table
      slots #ball_drained 3
      data 7469636b
    end

    """,
  features: "feature attract\n  stub Table.attract_mode 78\nend\n",
}

test "short names are saved, and the report keeps the long ones" with scenarios {
  with_sample(long_names, () => {
    expect run_command("strip table.txt -o small.img --short-names --dropped") == CommandResult {
      stdout: """
        kept Device.switch_off (0 -> 0): Table.ball_drained calls Device.switch_off
        dropped Magnet.grab_ball (1): no live code asks for #grab_ball, and no live object is of class Magnet or a subclass
        kept LightShow.play_show (2 -> 1): Table.attract_mode sends #play_show, and Table.attract_mode creates LightShow
        kept Table.attract_mode (3 -> 2): Table.tick sends #attract_mode, and @table is an instance of Table
        kept Table.tick (4 -> 3): the controller sends #tick, and @table is an instance of Table
        kept Table.ball_drained (5 -> 4): @table holds #ball_drained, and @table is an instance of Table
        methods   6 -> 5
        classes   4 -> 3
        objects   1 -> 1
        messages  6 -> 5
        bytes     158 -> 76

        """,
    }

    expect run_command("show small.img").stdout == """
      messages a
      messages b
      messages c
      messages d
      messages e

      controller
        uses 0
        sends d

      class A
        method a
          code 01

      class B
        method b
          code 03030303

      class C < A
        method c
          creates B
          sends b
          code 0404
        method d
          sends c
          code 05
        method e
          calls A.a
          code 06

      object 0 C
        slots #e 3
        data 7469636b

      end

      """
  })
}

test "why goes by the long names, and by the size with short ones" with scenarios {
  with_sample(long_names, () => {
    expect run_command(
      "why table.txt LightShow.play_show --short-names --features spare.txt --limit 76"
    )
      == CommandResult {
        stdout: """
          LightShow.play_show is kept:
            the controller uses @table
            the controller sends #tick
            @table is an instance of Table
            Table answers #tick with Table.tick
            Table.tick sends #attract_mode
            Table answers #attract_mode with Table.attract_mode
            Table.attract_mode creates LightShow
            Table.attract_mode sends #play_show
            LightShow answers #play_show with LightShow.play_show

          """,
      }

    command = "why table.txt LightShow.play_show --features spare.txt"
    lost = CommandResult { stdout: "LightShow.play_show is lost: only left-out features need it\n" }
    expect run_command("{command} --short-names --limit 75") == lost
    expect run_command("{command} --limit 120") == lost
    expect run_command("why table.txt B.b --short-names")
      == refused(2, "table.txt has no method B.b")
  })
}

test "features are chosen and reported by the size with short names" with scenarios {
  with_sample(long_names, () => {
    expect run_command("strip table.txt -o small.img --short-names --features spare.txt --limit 75")
      == CommandResult {
        stdout: """
          kept Device.switch_off (0 -> 0): Table.ball_drained calls Device.switch_off
          lost LightShow.play_show (2): only left-out features need it
          stubbed Table.attract_mode (3 -> 1): Table.tick sends #attract_mode, and @table is an instance of Table
          kept Table.tick (4 -> 2): the controller sends #tick, and @table is an instance of Table
          kept Table.ball_drained (5 -> 3): @table holds #ball_drained, and @table is an instance of Table
          feature attract: left out, 76 bytes with it
          methods   6 -> 4
          classes   4 -> 2
          objects   1 -> 1
          messages  6 -> 4
          bytes     158 -> 60

          """,
      }

    expect run_command("strip table.txt -o small.img --short-names --features spare.txt --limit 59")
      == refused(4, "table.txt strips to 60 bytes with every feature left out, and the limit is 59")
    expect run_command("strip table.txt -o small.img --short-names --limit 75")
      == refused(4, "table.txt strips to 76 bytes, and the limit is 75")
    expect run_command("show small.img").stdout == """
      messages a
      messages b
      messages c
      messages d

      controller
        uses 0
        sends c

      class A
        method a
          code 01

      class B < A
        method b
          code 78
        method c
          sends b
          code 05
        method d
          calls A.a
          code 06

      object 0 B
        slots #d 3
        data 7469636b

      end

      """
  })
}

test "after z come aa and ab, even for names that were shorter" with scenarios {
  switches = List.filled_by(26, index => "switch_{index + 1}").join(" ")
  short = "a b c d e f g h i j k l m n o p q r s t u v w x y z aa ab"
  with_tool(() => {
    write_file("many.txt", "controller\n  sends {switches} x a\nend\n")
    undefined =
      "{switches} x a".words().map(name => "undefined #{name}: the controller sends #{name}\n")
    expect run_command("strip many.txt -o many.img --short-names") == CommandResult {
      stdout: undefined.join("") + """
        methods   0 -> 0
        classes   0 -> 0
        objects   0 -> 0
        messages  28 -> 28
        bytes     309 -> 112

        """,
    }

    declared = short.words().map(name => "messages {name}\n").join("")
    sent = short.words().map(name => "  sends {name}\n").join("")
    expect run_command("show many.img").stdout == "{declared}\ncontroller\n{sent}\nend\n"
  })
}

test "a built name keeps its spelling, unless the method that builds it is a stub" with scenarios {
  with_sample(showy, () => {
    expect run_command("strip table.txt -o small.img --short-names").exit_code == 0
    expect run_command("show small.img").stdout
      .contains("    builds lamp_1\n    code 0606\n  method lamp_1\n")

    write_file(
      "lamps.txt",
      "controller\nsends lamp_1\ncalls T.light\nclass T\nmethod light\nbuilds lamp_1\nend",
    )
    write_file("no_lamps.txt", "feature lamps\nstub T.light 78\nend")
    expect run_command(
      "strip lamps.txt -o small.img --short-names --features no_lamps.txt --limit 28"
    ).stdout.contains("feature lamps: left out, 33 bytes with it")
    expect run_command("show small.img").stdout.starts_with("messages a\nmessages b\n")
  })
}

test "pack and show don't take --short-names" with scenarios {
  command = each("pack table.txt -o out", "show table.txt")
  with_sample(example, () => {
    ended = run_command("{command} --short-names")
    expect ended.exit_code == 2 and ended.stderr.contains("--short-names")
    expect ended.stdout == "" and read_file_bytes("out") is none
  })
}

// A report's lines about methods, without those about features and the totals.
fn method_lines(report: Str) -> List<Text> {
  report.lines().filter(line => line.contains("): ")).map(line => "{line}")
}

test "with the same features left out, short names change only names and sizes" with scenarios {
  with_generated(200, :short, (seed, expected) => {
    var rng = random.new(seed)
    limit = expected.saved(List.filled_by(expected.features.size, _ => rng.chance(0.7))).size
    options = "--short-names --features spare.txt --limit {limit}"
    ended = run_command("strip full.img -o out --dropped {options}")
    left_out = expected.choice(limit) else {
      size = expected.saved(expected.all_left_out()).size
      expect ended.exit_code == 4 and ended.stderr.contains("strips to {size} bytes")
      return
    }

    (source, saved) = (expected.source, expected.saved(left_out))
    expect read_file_bytes("out") == saved
    expect ended.stdout.ends_with("bytes     {packed.encode(source).size} -> {saved.size}\n")
    for index in 0..left_out.size {
      expect ended.stdout.contains("{feature_line(expected, left_out, index)}\n")
    }

    lines = reworded(plain_report(expected, left_out).lines(), expected, left_out)
    expect method_lines(ended.stdout) == lines

    // `why` gives each method the fate that the report does.
    for index, line in lines.first_items(5) {
      name = source.method_name(MethodId(index))
      expect run_command("why full.img {name} {options}").stdout
        .starts_with("{name} is {line.cut(' ').0}:")
    }
  })
}

test "the report points to a mistyped message" with scenarios {
  (right, typo, line) = each(
    ("sends hit", "sends hti", "undefined #hti: Table.switch_closed: sends #hti"),
    ("builds lamp_1 lamp_2", "builds lamp_", "undefined #lamp_: Lamps.light: may build #lamp_"),
  )
  with_sample(Sample { listing: table_listing.replace(right, typo) }, () => {
    ended = run_command("strip table.txt -o small.img")
    expect ended.exit_code == 0 and ended.stdout.contains("\n{line}\nmethods   18 -> ")
  })
}

// Adds a live class with an empty method for each of these messages, so that `why` explains them.
fn with_probe(source: Image, messages: [Text]) -> Text {
  methods = messages.map(name => "method {name}\n").join("")
  shown = printed.listing_of(World { image: source })
  "{shown.trim_suffix("end\n")}controller\ncreates Probe\nclass Probe\n{methods}end\n"
}

test "the undefined messages are the live ones that no class defines" with scenarios {
  var found = 0, hidden_by_stubs = 0
  with_generated(300, :long, (_, expected) => {
    limit = expected.saved(expected.all_left_out()).size
    left_out = expected.choice(limit) else panic("it fits with every feature left out")
    by_hand = expected.stubbed(left_out)
    undefined = model.undefined_in(by_hand)

    report = run_command("strip full.img -o out --features spare.txt --limit {limit}").stdout
    lines = report.lines().filter(line => line.starts_with("undefined"))
    expect lines.size == undefined.size

    write_file("probe.txt", with_probe(by_hand, undefined))
    for index, name in undefined {
      reason = lines[index].trim_prefix("undefined #{name}: ")
      expect reason != lines[index] and reason.ends_with(" #{name}")
      expect run_command("why probe.txt Probe.{name}").stdout.contains("\n  {reason}\n")
    }

    found += undefined.size
    hidden_by_stubs += model.undefined_in(expected.source).size - undefined.size
  })

  expect found > 100 and hidden_by_stubs > 10
}

test "undefined messages come between the methods and the totals" with scenarios {
  with_tool(() => {
    write_file(
      "table.txt",
      """
        controller
          uses table
          sends switch_closed:
        class Bumper
          method hit
            code 01 01
        class Table
          method switch_closed:
            creates Bumper
            sends hti
            code 02
        object table Table
        end

        """,
    )
    expect run_command("strip table.txt -o small.img") == CommandResult {
      stdout: """
        kept Table.switch_closed: (1 -> 0): the controller sends #switch_closed:, and @table is an instance of Table
        undefined #hti: Table.switch_closed: sends #hti
        methods   2 -> 1
        classes   2 -> 2
        objects   1 -> 1
        messages  3 -> 2
        bytes     70 -> 61

        """,
    }
  })
}

const typos = Sample {
  listing: """
    messages dim
    controller
      uses table
      sends tick grab tilt
    class Magnet
      method grab
        sends pul
        code 01
    class Table
      method tick
        sends attract
        builds lamp_
        code 02
      method attract
        sends plya
        code 03 03 03 03
      method lamp_1
        code 04
    object table Table
      slots #dim
    end

    """,
  features: "feature attract\n  stub Table.attract 78\nend\n",
}

test "undefined messages keep their long names, and a dropped method defines one" with scenarios {
  with_sample(typos, () => {
    expect run_command("strip table.txt -o small.img --dropped --short-names --features spare.txt")
      == CommandResult {
        stdout: """
          dropped Magnet.grab (0): no live object is of class Magnet or a subclass
          kept Table.tick (1 -> 0): the controller sends #tick, and @table is an instance of Table
          kept Table.attract (2 -> 1): Table.tick sends #attract, and @table is an instance of Table
          dropped Table.lamp_1 (3): no live code asks for #lamp_1
          undefined #dim: @table holds #dim
          undefined #tilt: the controller sends #tilt
          undefined #lamp_: Table.tick may build #lamp_
          undefined #plya: Table.attract sends #plya
          feature attract: kept, 52 bytes without it
          methods   4 -> 2
          classes   2 -> 1
          objects   1 -> 1
          messages  9 -> 7
          bytes     111 -> 58

          """,
      }
  })
}

test "a message that only a stubbed method sent isn't undefined" with scenarios {
  with_sample(typos, () => {
    expect run_command("strip table.txt -o small.img --features spare.txt --limit 81")
      == CommandResult {
        stdout: """
          kept Table.tick (1 -> 0): the controller sends #tick, and @table is an instance of Table
          stubbed Table.attract (2 -> 1): Table.tick sends #attract, and @table is an instance of Table
          undefined #dim: @table holds #dim
          undefined #tilt: the controller sends #tilt
          undefined #lamp_: Table.tick may build #lamp_
          feature attract: left out, 82 bytes with it
          methods   4 -> 2
          classes   2 -> 1
          objects   1 -> 1
          messages  9 -> 6
          bytes     111 -> 73

          """,
      }
  })
}

test "a packed image has the same undefined messages" with scenarios {
  with_sample(typos, () => {
    expect run_command("pack table.txt -o all.img") == CommandResult {}
    expect run_command("strip all.img -o small.img") == CommandResult {
      stdout: """
        kept Table.tick (1 -> 0): the controller sends #tick, and @0 is an instance of Table
        kept Table.attract (2 -> 1): Table.tick sends #attract, and @0 is an instance of Table
        undefined #dim: @0 holds #dim
        undefined #tilt: the controller sends #tilt
        undefined #lamp_: Table.tick may build #lamp_
        undefined #plya: Table.attract sends #plya
        methods   4 -> 2
        classes   2 -> 1
        objects   1 -> 1
        messages  9 -> 7
        bytes     111 -> 82

        """,
    }
  })
}

test "a feature that's listed above the one that reaches it may be lost" with scenarios {
  features = "feature score\nstub Table.add_score: 78\nfeature bumpers\nstub Bumper.hit 78\nend"
  with_sample(Sample { ..example, features }, () => {
    report = run_command("strip table.txt -o small.img --features spare.txt --limit 243").stdout
    expect report.contains("\nlost Table.add_score: (16): ")
    expect report.contains("\nfeature score: lost\n")
  })
}

const score = Sample {
  listing: """
    controller
      creates Table Bumper
      sends hit
    class Bumper
      method hit
        sends add_score:
        code 01 01 01 01
    class Table
      method add_score:
        code 02 02 02 02 02 02
      method show_score
        code 03
      method service_menu
        code 04
    end

    """,
  features: """
    feature score
      stub Table.add_score: 78
      stub Table.show_score 78
    feature bumpers
      stub Bumper.hit 78
    feature service
      stub Table.service_menu 78
    end

    """,
}

test "a feature is lost if any of its methods is, and none of them stays" with scenarios {
  with_sample(score, () => {
    expect run_command("strip table.txt -o small.img --features spare.txt --limit 65")
      == CommandResult {
        stdout: """
          stubbed Bumper.hit (0 -> 0): the controller sends #hit, and the controller creates Bumper
          lost Table.add_score: (1): only left-out features need it
          feature score: lost
          feature bumpers: left out, 66 bytes with it
          feature service: unused
          methods   4 -> 1
          classes   2 -> 2
          objects   0 -> 0
          messages  4 -> 1
          bytes     98 -> 42

          """,
      }

    expect run_command("strip table.txt -o small.img --features spare.txt --limit 66")
      == CommandResult {
        stdout: """
          kept Bumper.hit (0 -> 0): the controller sends #hit, and the controller creates Bumper
          kept Table.add_score: (1 -> 1): Bumper.hit sends #add_score:, and the controller creates Table
          feature score: kept, 61 bytes without it
          feature bumpers: kept, 42 bytes without it
          feature service: unused
          methods   4 -> 2
          classes   2 -> 2
          objects   0 -> 0
          messages  4 -> 2
          bytes     98 -> 66

          """,
      }
  })
}

// slow/too_large.sh has whole commands at these sizes.
test "an image has to be smaller than 4 GiB" {
  expect refuse_if_unreadable(4_294_967_295) succeeds
  expect refuse_if_unreadable(4_294_967_296) fails Failure {
    trouble: :too_large,
    message: "the image would have 4294967296 bytes, and has to be smaller than 4 GiB",
  }
}

test "the size before the arrow counts a packed input's padding" with scenarios {
  input = each("padded.img", "/dev/stream")
  var padded = concat([mark_bytes, [1]])
  for _ in 0..5 { padded.extend([0x80, 0x80, 0x80, 0]) }
  padded.put_le32(crc.crc32(0, padded))
  with_tool(() => {
    write_file(input, padded)
    expect run_command("strip {input} -o small.img").stdout.ends_with("\nbytes     29 -> 14\n")
  })
}
