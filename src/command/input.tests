// Files, mistakes and the help. parse.tests has each line's own mistakes.
import server/scenarios { CommandResult }
import ../main { Options, examined, footstep, prints, saved }
import ../parse
import ../samples { file_of, stuck_tile }

const every_line = "pool p; clip a weight 2; clip b; clip c; clip d; alike c d; rule bag seam 1; "
  + "target 9.5% within 2 adding weight 1 in sets of 2; "

test "a file from a Windows editor is read, with its comments and `alike` lines" with scenarios {
  file = "\u{feff}# Wind chimes\r\npool chimes\r\n"
    + "\talike C#4 D4   # before its clips\r\n\talike D4 E4\r\n"
    + "\tclip C#4 weight 2\r\n\tclip G4 weight 3\r\n\tclip D4\r\n\tclip A4\r\n\tclip E4\r\n\r\n"
    + "\trule weighted ban 1\r\n\ttarget 37.5% within 2\r\n"
  run = footstep("--gaps 3 chimes.pools", files: [("chimes.pools", file)])
  expect prints(run, "C#4 = D4 = E4 2 2.38 no limit 74.29%")
  expect run == saved("chimes")
}

test "bad input is refused before anything is printed" with scenarios {
  expect footstep("", "{stuck_tile}; pool sand")
    == CommandResult { exit_code: 2, stderr: "footstep: line 7: pool sand has no clips\n" }
  expect footstep("x")
    == CommandResult { exit_code: 2, stderr: "footstep: \"x\": no such file or folder\n" }
  expect footstep("tile --gaps 0", files: [("tile", file_of(stuck_tile))]).exit_code == 2
}

test "a mistake is reported on its own line" with scenarios {
  (line, lines) = each(
    (4, "pool door; clip a; clip b; rule bag soft; "),
    (5, "pool p; clip a; clip b; rule bag; target 5% within 1 in sets of 1; "),
    (5, "pool p; clip a; clip b; rule bag; target 5% within 1 in sets of 2 adding weight 1; "),
    (5, "pool wood; clip a; rule bag; pool sand; alike a b; clip a; rule bag; "),
  )
  run = footstep("", lines)
  expect run.exit_code == 2 and run.stdout == "" and run.stderr.contains("line {line}")
}

// Changes one byte of a valid input, or cuts the input off there.
test "damaged input is refused or reported on, and never panics" (position: u16, new_byte: u8?) {
  var input = file_of(every_line).into_bytes()
  index = Int(position) % input.size
  if new_byte is some(byte) { input[index] = byte } else { input.truncate(index) }
  pools = parse.parse(input) catch _ { return }
  options = Options { file: none, exact: false, max_states: 1000, max_added: 3 }
  for listed in pools { expect not examined(listed, options).stdout.is_empty() }
}

test "the help explains `by clip`, `soft` and `in sets of`" with scenarios {
  help = footstep("--help").stdout
  expect help.contains("With `by clip`, a play bans") and help.contains("With `soft`, a ban")
  expect help.contains("With `in sets of K`, the number to add")
}
