// A command's memory doesn't grow with what it prints.
import system { FakeDisk, FakeEnv }
import tasks
import ../image
import ../listing
import ../main { run_main }
import ../packed

// Standard output that only counts its bytes.
type Meter { size: Int = 0 }

Meter is Stdout {
  fn write(edit self, data: [u8]) { @size += data.size }
  fn flush(self) -> Stdout.flush { :done }
  fn write_unbuffered(edit self, data: [u8], _more_ms: Int) -> Stdout.write_unbuffered {
    @size += data.size
    :done
  }
}

// Runs a command on the file "in" with 8 MB of memory, and returns how many bytes it printed.
fn printed_in_8_mb(arguments: Str, file: [u8]) -> Int {
  tasks.isolated(limits: tasks.Limits { memory: 8 << 20 }, () => {
    var disk = FakeDisk.new(), meter = Meter {}
    disk.files["in"] = file
    env = FakeEnv { arguments: arguments.words().map(word => "{word}") }
    with Env = take env, Stdout = edit meter, Fs, Disk, FileInfo, FileControl = take disk {
      expect run_main() == 0
    }

    meter.size
  })
}

test "a small image with a long listing is shown in little memory" {
  source = image.Image {
    messages: ["m".repeat(10_000)],
    roots: List.filled(10_000, :sends(image.MessageId(0))),
  }

  expect printed_in_8_mb("show in", packed.encode(source)) > 100_000_000
}

// An image of under 200 KB, which uses a long name 4,000 times in each way that there is.
fn wordy_image() -> image.Image {
  var text = "messages long\nclass Long\nmethod long\n", rest = ""
  for i in 0..4000 {
    text.add("method m{i + 1}\ncalls Long.m{i}\nmethod dropped{i}\n")
    rest.add("controller\nsends long\nbuilds long\ncreates Long\ncalls Long.long\n")
    rest.add("class C{i} < Long\nobject {i} Long\n")
  }

  text.add("method m0\n{rest}slots{" #long".repeat(4000)}\ncontroller\ncalls Long.m4000\nend")
  var source = listing.read(text).image
  source.messages[0] = "m".repeat(5000)
  source.classes[0].name = "C".repeat(5000)
  source
}

test "no command's memory grows with how much it prints" {
  source = wordy_image()
  file = packed.encode(source)
  command = each("show in", "strip in -o out --dropped", "why in {source.classes[0].name}.m0")
  expect file.size < 200_000 and printed_in_8_mb(command, file) > 40_000_000
}
