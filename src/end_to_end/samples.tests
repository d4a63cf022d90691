// The files that several subjects' tests use.
import ../main { Sample }

pub const table_listing: Str = embed "../../examples/table.txt"
pub const table_features: Str = embed "../../examples/spare.txt"
pub const example = Sample { listing: table_listing, features: table_features }

pub const table_report: Str = embed "../../examples/table.report.txt"

// Without its last lines, Bumper would seem to inherit Device's `hit`.
pub const cut_listing = """
  controller
    creates Bumper
    sends hit
  class Device
    method hit
      code 01
  class Bumper < Device

  """

pub const whole_listing = cut_listing + "  method hit\n    code 02 03\nend\n"

pub const showy = Sample {
  listing: """
    controller
      uses table
      sends tick
    class Device
      method chime
        code 01
    class Table < Device
      method tick
        sends attract chime service
        code 02
      method attract
        creates Show
        sends play
        code 03 03
      method chime
        uses tune
        code 04 04
      method service
        calls Table.lamp_test
        code 05 05
      method lamp_test
        builds lamp_1
        code 06 06
      method lamp_1
        code 07
    class Show
      method play
        uses tune
        code 08
    class Sound
    object table Table
    object tune Sound
      data 00112233445566778899aabbccddeeff 00112233445566778899aabbccddeeff
    end

    """,
  features: """
    // Most wanted first.
    feature attract
      stub Table.attract 78
    feature chimes
      stub Table.chime 7a 78
    feature service
      stub Table.service 78
    feature lamps
      stub Table.lamp_test 78
    end

    """,
}

fn from_windows(text: Str) -> Text { "\u{feff}" + text.replace("\n", "\r\n") }

const windows_listing = from_windows("""
  controller
    uses table
    sends tick reset
  class Device
    method reset
      sends off
      code 01
    method off
      code 02
    method hit
      code 03
  class Bumper < Device
    method hit
      code 04
  class Table
    method tick
      sends hit light
      code 05
    method light
      builds a lamp_1
      code 06 06
    method a
      code 07
    method lamp_1
      code 08
  object table Table
    slots @bumper -9223372036854775808 9223372036854775807 nil
  object bumper Bumper
  end

  """)

const windows_features = from_windows("feature lamps\n  stub Table.light 78\nend\n")

// Both files have a byte order mark and CR LF. Bumper only inherits `off`, and `a` may be built.
pub const windows = Sample { listing: windows_listing, features: windows_features }

pub const magic_bytes: List<u8> = [0x89, 'W', 'N', 'W']
pub const earlier_image: List<u8> = concat([magic_bytes, "an earlier image"])
