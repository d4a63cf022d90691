// The counts and sizes that end the report.
import crc
import server/scenarios { read_file_bytes, run_command, write_file }
import ../main { with_tool }
import ../model
import ../packed
import ./samples { magic_bytes }

test "the totals are those of the file that was read and the one that was saved" with scenarios {
  with_tool(
    () => for seed in 40..50 {
      source = model.random_image(seed)
      original = packed.encode(source)
      write_file("full.img", original)
      lines = run_command("strip full.img -o small.img").stdout.lines().map(line => "{line}")
      saved = read_file_bytes("small.img") else panic("nothing was saved")
      (small, live) = (packed.decode(saved), model.live_in(source))
      expect small.methods.size == live.methods.size and small.objects.size == live.objects.size
      expect lines[small.methods.size + model.undefined_in(source).size..] == [
        "methods   {source.methods.size} -> {small.methods.size}",
        "classes   {source.classes.size} -> {small.classes.size}",
        "objects   {source.objects.size} -> {small.objects.size}",
        "messages  {source.messages.size} -> {small.messages.size}",
        "bytes     {original.size} -> {saved.size}",
      ]
    }
  )
}

test "the size before the arrow counts a packed input's padding" with scenarios {
  input = each("padded.img", "/dev/stream")
  var padded = concat([magic_bytes, [1]])
  for _ in 0..5 { padded.extend([0x80, 0x80, 0x80, 0]) }
  padded.put_le32(crc.crc32(0, padded))
  with_tool(() => {
    write_file(input, padded)
    expect run_command("strip {input} -o small.img").stdout.ends_with("\nbytes     29 -> 14\n")
  })
}
