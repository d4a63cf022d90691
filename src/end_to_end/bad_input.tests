// Rules 6 and 8: an input that's damaged or cut short is refused.
import server/scenarios { read_file_bytes, run_command, write_file }
import ../main { refused, with_sample, with_tool }
import ./samples { cut_listing, showy, whole_listing, windows }

test "a bad image is refused, and nothing is written" with scenarios {
  with_tool(() => {
    write_file("bad.txt", "controller\n  creates Ghost\nend\n")
    expect run_command("pack bad.txt -o out")
      == refused(1, "bad.txt: line 2: there's no class Ghost")
    write_file("bad.img", [0x89, 'W', 'N', 'W', 1, 0, 0, 0, 0, 0])
    expect run_command("pack bad.img -o out")
      == refused(1, "bad.img: byte 6: the checksum is wrong, so the file is damaged or cut short")
    expect run_command("pack gone -o out") == refused(2, "gone: no such file or folder")
    expect read_file_bytes("out") is none
  })
}

test "a listing that's cut short is refused by every command" with scenarios {
  command =
    each("strip cut.txt -o out", "pack cut.txt -o out", "show cut.txt", "why cut.txt Device.hit")
  with_tool(() => {
    write_file("cut.txt", cut_listing)
    expect run_command(command)
      == refused(1, "cut.txt: line 7: the listing has no 'end' line and may be cut short")
    expect read_file_bytes("out") is none
  })
}

test "a class after the end is refused with its line" with scenarios {
  with_tool(() => {
    write_file("more.txt", whole_listing + "// one more\nclass Magnet < Device\nend\n")
    expect run_command("show more.txt")
      == refused(1, "more.txt: line 12: only comments may follow the 'end' line")
  })
}

test "trouble with the features comes after the image's, and ahead of the limit's" with scenarios {
  (command, rest) = each(("strip", "-o out --limit 0"), ("why", "Table.tick"))
  with_sample(showy, () => {
    write_file("bad.txt", "controller\n  creates Ghost\nend\n")
    write_file(
      "twice.txt",
      "feature attract\n  stub Table.attract 78\nfeature chimes\n  stub Table.chime 78\n"
        + "  stub Table.attract 78\nend\n",
    )
    expect run_command("{command} table.txt {rest} --features twice.txt")
      == refused(1, "twice.txt: line 5: method Table.attract has a stub already")
    expect run_command("{command} table.txt {rest} --features gone")
      == refused(2, "gone: no such file or folder")
    expect run_command("{command} bad.txt {rest} --features {each("twice.txt", "gone")}")
      == refused(1, "bad.txt: line 2: there's no class Ghost")
    expect read_file_bytes("out") is none
  })
}

test "an inherited method can't be called, stubbed or asked about" with scenarios {
  with_sample(windows, () => {
    write_file(
      "calls.txt",
      """
        controller
          sends off
          calls Bumper.off
        class Device
          method off
        class Bumper < Device
        end

        """,
    )
    expect run_command("pack calls.txt -o all.img")
      == refused(1, "calls.txt: line 3: class Bumper has no method off of its own")

    // The method that `why` is given comes after the features, and ahead of the limit.
    write_file("wrong.txt", "feature quiet\n  stub Bumper.off 78\nend\n")
    expect run_command("why table.txt Bumper.off --features wrong.txt")
      == refused(1, "wrong.txt: line 2: class Bumper has no method off of its own")
    expect run_command("why table.txt Bumper.off --features spare.txt --limit 0")
      == refused(2, "table.txt has no method Bumper.off")
  })
}
