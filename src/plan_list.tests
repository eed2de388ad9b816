// These tests check the list that a plan prints, by running the real main on a simulated machine.
import io
import server/scenarios { CommandResult, run_command }
import ./main { with_tool }
import ./reader

const two_easy = """
  01. Puzzle 4, 9 tanks, easy: answer H, lowest rim H, lowest pipe H
  02. Puzzle 5, 9 tanks, easy: answer B, lowest rim B, lowest pipe B

  """

pub const week = two_easy + """
  03. Puzzle 6, 9 tanks, medium: answer G, lowest rim G, lowest pipe B
  04. Puzzle 9, 9 tanks, medium: answer B, lowest rim H, lowest pipe A
  05. Puzzle 100, 9 tanks, hard: answer J, lowest rim D, lowest pipe G

  """

test "a plan lists a puzzle of each level that's asked for" with scenarios {
  with_tool(() => {
    expect run_command("--plan easy,easy,medium,medium,hard --number 1")
      == CommandResult { stdout: week }
    expect run_command("--plan hard,hard,easy --number 0 --tanks 6").stdout == """
      01. Puzzle 51, 6 tanks, hard: answer C, lowest rim F, lowest pipe A
      02. Puzzle 1026, 6 tanks, hard: answer B, lowest rim F, lowest pipe F
      03. Puzzle 1027, 6 tanks, easy: answer F, lowest rim F, lowest pipe F

      """

    expect run_command("--plan easy,medium,hard --number 0 --tanks 12") == CommandResult {
      stdout: """
        01. Puzzle 8, 12 tanks, easy: answer F, lowest rim F, lowest pipe F
        02. Puzzle 10, 12 tanks, medium: answer L, lowest rim G, lowest pipe F
        03. Puzzle 12, 12 tanks, hard: answer E, lowest rim L, lowest pipe D

        """,
    }
  })
}

test "a plan skips a puzzle that has the last lesson's answer" with scenarios {
  with_tool(() => {
    expect run_command("--plan any,any --number 14").stdout == """
      01. Puzzle 14, 9 tanks, medium: answer D, lowest rim D, lowest pipe A
      02. Puzzle 16, 9 tanks, easy: answer B, lowest rim B, lowest pipe B

      """
  })
}

test "a plan with no number starts from a random one under a million" with scenarios {
  with_tool(() => {
    lists = List.filled_by(5, _ => run_command("--plan any --tanks 6").stdout)
    expect Set.of(lists).size > 1
    for list in lists {
      expect reader.between(list, "Puzzle ", ",").to_int() is some(number)
        and number < 1_000_000
        and run_command("--plan any --tanks 6 --number {number}").stdout == list
    }
  })
}

test "a plan that was refused for two --plan options can be made with one" with scenarios {
  with_tool(() => {
    expect run_command("--plan easy,easy --plan hard --number 1 --folder week").exit_code == 2
    expect run_command("--plan easy,easy,hard --number 1 --folder week") == CommandResult {
      stdout: two_easy + "03. Puzzle 100, 9 tanks, hard: answer J, lowest rim D, lowest pipe G\n",
    }
  })
}

test "a plan fails if the numbers run out" with scenarios {
  folder = each("", " --folder week")
  with_tool(() => {
    expect run_command("--plan any,any --number 9223372036854775807{folder}") == CommandResult {
      exit_code: 1,
      stderr: "barrels: the puzzle numbers ran out before every lesson had one\n",
    }

    expect not io.exists("week")
  })
}

test "a plan may have nothing but favorites" with scenarios {
  with_tool(() => {
    expect run_command("--plan 100,9,4").stdout == """
      01. Puzzle 100, 9 tanks, hard: answer J, lowest rim D, lowest pipe G
      02. Puzzle 9, 9 tanks, medium: answer B, lowest rim H, lowest pipe A
      03. Puzzle 4, 9 tanks, easy: answer H, lowest rim H, lowest pipe H

      """
  })
}

test "a plan of only favorites still accepts --number" with scenarios {
  with_tool(() => {
    expect run_command("--plan 100,4 --number 7") == CommandResult {
      stdout: """
        01. Puzzle 100, 9 tanks, hard: answer J, lowest rim D, lowest pipe G
        02. Puzzle 4, 9 tanks, easy: answer H, lowest rim H, lowest pipe H

        """,
    }
  })
}

test "a favorite may stand anywhere, and be above or below the search" with scenarios {
  with_tool(() => {
    expect run_command("--plan any,3,any --number 20").stdout == """
      01. Puzzle 20, 9 tanks, medium: answer A, lowest rim A, lowest pipe E
      02. Puzzle 3, 9 tanks, medium: answer D, lowest rim D, lowest pipe A
      03. Puzzle 21, 9 tanks, medium: answer E, lowest rim E, lowest pipe C

      """

    expect run_command("--plan 1026,easy,51 --number 0 --tanks 6").stdout == """
      01. Puzzle 1026, 6 tanks, hard: answer B, lowest rim F, lowest pipe F
      02. Puzzle 0, 6 tanks, easy: answer E, lowest rim E, lowest pipe E
      03. Puzzle 51, 6 tanks, hard: answer C, lowest rim F, lowest pipe A

      """

    expect run_command("--plan 9223372036854775807,007,easy,0 --number 4").stdout == """
      01. Puzzle 9223372036854775807, 9 tanks, easy: answer G, lowest rim G, lowest pipe G
      02. Puzzle 7, 9 tanks, easy: answer F, lowest rim F, lowest pipe F
      03. Puzzle 4, 9 tanks, easy: answer H, lowest rim H, lowest pipe H
      04. Puzzle 0, 9 tanks, medium: answer A, lowest rim A, lowest pipe F

      """
  })
}

test "the search skips a puzzle that has the next favorite's answer" with scenarios {
  with_tool(() => {
    expect run_command("--plan any,4,any --number 1") == CommandResult {
      stdout: """
        01. Puzzle 2, 9 tanks, medium: answer B, lowest rim B, lowest pipe D
        02. Puzzle 4, 9 tanks, easy: answer H, lowest rim H, lowest pipe H
        03. Puzzle 3, 9 tanks, medium: answer D, lowest rim D, lowest pipe A

        """,
    }
  })
}

test "a plan whose favorites clash says why, and saves nothing" with scenarios {
  (words, why): (Text, Text) = each(
    ("7,easy,007", "lessons 01 and 03 are both puzzle 7, but a plan never repeats a puzzle"),
    ("5,9", "lessons 01 and 02 both have answer B, which can't come twice running"),
    ("easy,5,9", "lessons 02 and 03 both have answer B, which can't come twice running"),
  )

  with_tool(() => {
    expect run_command("--plan {words} --folder week")
      == CommandResult { exit_code: 1, stderr: "barrels: {why}\n" }
    expect not io.exists("week")
  })
}
