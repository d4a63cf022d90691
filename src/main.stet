// The command line, and all of the program's input and output.
import cli
import io
import system
import ./image { World }
import ./listing
import ./packed
import ./show

// Strips a saved object world down to what can run. An image may be a listing or a packed image.
type Command =
  | pack(image: cli.File, Pack)  // write a packed image, with nothing dropped
  | show(image: cli.File)        // print an image as a listing

data Pack {
  out: cli.File,  // where to write the packed image
}

Command is cli.Cli
Pack is cli.Cli { out as "-o --out FILE" }

table Trouble | exit_code: u8 {
  bad_image   | 1
  bad_request | 2
  lost_output | 3
}

type Failure { trouble: Trouble, message: Text }

fn load(file: cli.File) -> World {
  contents = io.read(file.path(), max_bytes: image.max_file_size) catch e {
    fail Failure { trouble: :bad_request, message: e.unquoted() }
  }

  if packed.is_packed(contents) {
    World { image: packed.decode(contents) } catch e { fail bad_image(file, "{e}") }
  } else {
    listing.read(contents) catch e { fail bad_image(file, "{e}") }
  }
}

fn bad_image(file: cli.File, reason: Str) -> Failure {
  Failure { trouble: :bad_image, message: "{file.text()}: {reason}" }
}

// Even packing loses labels and comments, so no command may replace the file that it read.
fn save(original: cli.File, out: cli.File, contents: [u8]) {
  {
    if io.is_same_file(original.path(), out.path()) {
      fail Failure { trouble: :bad_request, message: "{out.text()} would overwrite the original" }
    }

    io.save(out.path(), contents)
  } catch io.Error(e) {
    fail Failure { trouble: :lost_output, message: e.unquoted() }
  }
}

fn print(text: Str) {
  io.with_stdout(add => add(text)) catch e {
    fail Failure { trouble: :lost_output, message: "the output is incomplete: {e.text()}" }
  }
}

fn run(command: Command) {
  match command {
    :pack(file, options) => save(file, options.out, packed.encode(load(file).image))
    :show(file) => print(show.listing_of(load(file)))
  }
}

fn main() -> u8 {
  command = cli.read<Command>("winnow") catch e { return cli.report(e) }
  run(command) catch e {
    return io.report(e.trouble.exit_code, "winnow: {system.unquoted_line(e.message)}")
  }

  0
}
