// Runs the command with --out, which saves all or nothing, and never replaces a season.
import server/scenarios {
  CommandResult, check_all_or_nothing, read_file, read_file_bytes, run_command, start_command,
  write_file,
}
import sim
import ../main { refusal, small, with_tool }
import ../model { League }

test "--out saves what would have been printed" with scenarios {
  with_tool(() => {
    expect run_command("in --out old") == CommandResult {}
    expect read_file("old") == run_command("in").stdout
  })
}

test "whatever fails, the saved file is the old one or the new one" with scenarios {
  with_tool(() => check_all_or_nothing("in --out old"))
}

test "a refusal names the file that --out would have overwritten" with scenarios {
  with_tool(() => {
    write_file("old.txt", small)
    expect run_command("in --out old.txt")
      == refusal("in: --out would overwrite a season file: old.txt", exit_code: 2)
    expect run_command("in --out latin") == refusal(
      "in: --out would overwrite a file that isn't plain UTF-8 text: latin",
      exit_code: 2,
    )
  })
}

test "a season that comes from standard input isn't overwritten by its poster" with scenarios {
  with_tool(() => {
    outcome = run_command("- --out in", input: small)
    expect read_file("in") == small
    expect outcome.exit_code == 2
  })
}

type Source = same_file | other_file | standard_input

// A file with a mistake counts too, since it may be piped through something that mends it.
test "a season file is never overwritten, wherever the season that's drawn came from" (
  league: League,
  source: Source,
  has_mistake: Bool,
  is_text: Bool,
) with scenarios {
  file = league.file()
  kept = if has_mistake { file.replace("rounds:", "ronds:") } else { file }
  operand = match source {
    :same_file => "./kept"
    :other_file => "in"
    :standard_input => "-"
  }

  with_tool(() => {
    write_file("kept", kept)
    outcome = run_command("{operand} --out kept{if is_text { " --text" } else { "" }}", input: file)
    expect read_file("kept") == kept
    expect outcome.exit_code == 2 and not outcome.stderr.is_empty()
  })
}

test "a season that's saved to --out while the program waits for its input isn't overwritten"
    with scenarios {
  with_tool(() => {
    program = start_command("- --out season.txt")
    expect program.wait_for_exit(1s) is none

    write_file("season.txt", small)
    program.type_text(small)
    program.close_input()
    expect program.wait_for_exit(1s) == 2
    expect read_file("season.txt") == small
  })
}

// No program can look at a file and replace it in one step. io.update takes its last look once the
// output is on the disk, and then takes four steps to rename it, after closing any old file.
test "a season that's saved to --out at any step of a run is kept, up to the last look"
    with scenarios {
  has_old_file = each(false, true)
  with_tool(() => {
    var exits = List<Int>(), lost_at = List<Int>()
    for step in 1..100 {
      name = "poster{step}"
      if has_old_file { write_file(name, "old\n") }
      (outcome, saved) = sim.pause_at_file_operation(
        step,
        1m,
        () => run_command("in --out {name}"),
        _ => write_file(name, small),
      )
      if saved is none { break }

      if read_file(name) != small { lost_at.push(step) }
      exits.push(outcome.exit_code)
    }

    // It's refused at every step before those, and after them the poster has been saved.
    expect lost_at.size == 4 + Int(has_old_file)
    expect exits.size < 99
    expect exits == List.filled_by(exits.size, at => if at + 1 < lost_at[0] { 2 } else { 0 })
  })
}

// The file is left as it was, and the message blames the option and names the file.
fn check_kept(contents: [u8]) {
  write_file("kept", contents)
  outcome = run_command("in --out kept")
  expect outcome.exit_code == 2 and outcome.stdout == "" and outcome.stderr.contains("--out")
  expect outcome.stderr.contains("kept")
  expect read_file_bytes("kept") == contents
}

test "a season that ends with a Ctrl-Z isn't overwritten" with scenarios {
  with_tool(() => check_kept("{small}\n\u{1a}"))
}

test "a season that was saved as UTF-16 isn't overwritten" with scenarios {
  var utf16: List<u8> = [0xff, 0xfe]
  for byte in small.bytes { utf16.put_le16(byte) }
  with_tool(() => check_kept(utf16))
}

type Encoding = utf8 | latin1 | utf16_le | utf16_be | utf32_le

fn encoded(text: Str, encoding: Encoding) -> List<u8> {
  var bytes = List<u8>()
  for c in text.chars {
    match encoding {
      :utf8 => bytes.extend("{c}")
      :latin1 => bytes.push(u8(Int(c)))
      :utf16_le => bytes.put_le16(u16(Int(c)))
      :utf16_be => bytes.put_be16(u16(Int(c)))
      :utf32_le => bytes.put_le32(u32(Int(c)))
    }
  }

  bytes
}

// Control characters and marks that change the direction of text, none of which an editor shows.
const strays: List<Text> = [
  "\u{0}",
  "\u{8}",
  "\u{1a}",
  "\u{1b}",
  "\u{1f}",
  "\u{7f}",
  "\u{80}",
  "\u{9f}",
  "\u{200e}",
  "\u{202e}",
  "\u{2066}",
]

test "a season file is never overwritten, however it was saved and whatever strayed into it" (
  league: League,
  encoding: Encoding,
  has_byte_order_mark: Bool,
  stray: u8,
  place: u16,
) with scenarios {
  file = league.file()
  start = if has_byte_order_mark and encoding is not :latin1 { "\u{feff}" } else { "" }
  possible = strays.filter(text => encoding is not :latin1 or text <= "\u{ff}")
  at = Int(place) % (file.size + 1)
  with_tool(() => {
    check_kept(encoded("{start}{file}# Café\n", encoding))
    check_kept(
      encoded("{start}{file[..at]}{possible[Int(stray) % possible.size]}{file[at..]}", encoding)
    )
  })
}

fn check_replaced(contents: [u8]) {
  write_file("replaced", contents)
  expect run_command("in --text --out replaced") == CommandResult {}
  expect read_file("replaced") == run_command("in --text").stdout
}

test "any other file is replaced just if it's UTF-8 with no controls but tabs and line breaks"
    with scenarios {
  start = each("", "# ")
  with_tool(() => {
    for byte in u8(0)..=255 {
      is_plain = byte is 9..=13 | 32..=126 | 0x85 | 160..=255
      text = "{start}a{Char(byte)}b"
      if is_plain { check_replaced(text) } else { check_kept(text) }
      if byte >= 128 { check_kept(encoded(text, :latin1)) }
    }

    for stray in strays { check_kept("{start}{stray}") }
    check_replaced("\u{feff}{start}∞\r\n\u{2028}\u{2029}")
    check_replaced("")
  })
}

test "what was saved last week can be replaced, even if its title looks like a setting"
    with scenarios {
  file = small.replace("Test League", each("Test League", "League: Division 2", "Club: Seniors"))
  (before, after) = (each("", " --text"), each("", " --text"))
  with_tool(() => {
    expect run_command("- --round 1 --out saved{before}", input: file) == CommandResult {}
    expect run_command("- --out saved{after}", input: file) == CommandResult {}
    expect read_file("saved") == run_command("-{after}", input: file).stdout
  })
}
