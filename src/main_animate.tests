// The sheet and the picture that `animate` writes.
import server/scenarios { CommandResult, read_file, run_command }
import ./main { with_tool }

test "the sheet has a row for each face on each frame" with scenarios {
  with_tool(() => {
    expect run_command("animate talk --sheet out --fps 2") == CommandResult {}
    expect read_file("out") == """
      frame,seconds,face,mouth,eyes,brows,gaze,word
      0,0.000,Mia,closed,open,raised,right,me
      0,0.000,Ben,rest,open,level,left,
      1,0.500,Mia,rest,open,raised,right,
      1,0.500,Ben,round,open,raised,left,oh
      2,1.000,Mia,rest,open,level,right,
      2,1.000,Ben,rest,open,raised,left,
      3,1.500,Mia,rest,open,level,ahead,
      3,1.500,Ben,rest,open,level,ahead,

      """
  })
}

test "a listener turns to the face that cuts in, and then back" with scenarios {
  with_tool(() => {
    input = "cast Mia, Owl, Ben\n0.25 0.5 Ben: me!\n0 1 Mia: ah\n"
    made = run_command("animate - --sheet - --fps 4", input: input)
    expect made.exit_code == 0 and made.stdout == """
      frame,seconds,face,mouth,eyes,brows,gaze,word
      0,0.000,Mia,open,open,raised,right,ah
      0,0.000,Owl,rest,open,level,left,
      0,0.000,Ben,rest,open,level,left,
      1,0.250,Mia,open,open,raised,right,ah
      1,0.250,Owl,rest,open,level,right,
      1,0.250,Ben,closed,open,raised,left,me!
      2,0.500,Mia,open,open,raised,right,ah
      2,0.500,Owl,rest,open,level,left,
      2,0.500,Ben,rest,open,raised,left,
      3,0.750,Mia,open,open,raised,right,ah
      3,0.750,Owl,rest,open,level,left,
      3,0.750,Ben,rest,open,level,left,
      4,1.000,Mia,rest,open,raised,right,
      4,1.000,Owl,rest,open,level,left,
      4,1.000,Ben,rest,shut,level,left,
      5,1.250,Mia,rest,open,level,right,
      5,1.250,Owl,rest,open,level,left,
      5,1.250,Ben,rest,open,level,left,
      6,1.500,Mia,rest,open,level,ahead,
      6,1.500,Owl,rest,open,level,ahead,
      6,1.500,Ben,rest,open,level,ahead,
      7,1.750,Mia,rest,open,level,ahead,
      7,1.750,Owl,rest,open,level,ahead,
      7,1.750,Ben,rest,open,level,ahead,

      """
  })
}

test "a word with no frame of its own closes the lips on its neighbor's" with scenarios {
  with_tool(() => {
    input = "0 0.21 Zoë: ah,\n0.21 0.22 up\n0.22 0.5 = = IY\n"
    made = run_command("animate - --sheet - --fps 10", input: input)
    expect made.exit_code == 0 and made.stdout == """
      \u{feff}frame,seconds,face,mouth,eyes,brows,gaze,word
      0,0.000,Zoë,open,open,raised,ahead,"ah,"
      1,0.100,Zoë,open,open,raised,ahead,"ah,"
      "2","0.200","Zoë","closed","open","raised","ahead","'="
      "3","0.300","Zoë","wide","open","raised","ahead","'="
      "4","0.400","Zoë","wide","open","raised","ahead","'="
      5,0.500,Zoë,rest,open,level,ahead,
      6,0.600,Zoë,rest,open,level,ahead,
      7,0.700,Zoë,rest,open,level,ahead,
      8,0.800,Zoë,rest,open,level,ahead,
      9,0.900,Zoë,rest,open,level,ahead,

      """
  })
}

test "a name can't become a formula or garbled in a spreadsheet" with scenarios {
  with_tool(() => {
    expect run_command("animate - --sheet -", input: "0 1 @Mia: hi").stdout.contains("'@Mia")
    expect run_command("animate - --sheet -", input: "0 1 Zoë: hi").stdout.starts_with("\u{feff}")
  })
}

test "a word with an equals sign is whole in the balloon and the sheet" with scenarios {
  // The quotes and the ' keep a spreadsheet from running a formula.
  (word, cell) = each(("x=y", `"x=y"`), ("=", `"'="`))
  with_tool(() => {
    input = "0 1 Mia: {word} = IH Z"
    expect run_command("animate - --svg -", input: input).stdout.contains(">{word}</text>")
    expect run_command("animate - --sheet -", input: input).stdout.contains(cell)
  })
}

test "a name or a word can't add markup to the picture" with scenarios {
  with_tool(() => {
    svg = run_command(
      "animate - --svg -",
      input: each("0 1 <script>&: hi", "0 1 Mia: <script>& = M"),
    ).stdout
    expect svg.contains("&lt;script&gt;&amp;") and not svg.contains("<script")
  })
}

test "the spaces within a name are drawn as one" with scenarios {
  input = "0 1 Mr{each(" ", "\t", "\u{b}", "\u{c}").repeat(30)}Owl: hi"
  with_tool(() => {
    expect run_command("animate - --svg -", input: input).stdout.contains(`font-size="22">Mr Owl<`)
  })
}

test "the speech balloons can be left out" with scenarios {
  with_tool(() => {
    expect run_command("animate talk --svg -").stdout.contains(">oh</text>")
    expect not run_command("animate talk --svg - --no-captions").stdout.contains(">oh</text>")
  })
}
