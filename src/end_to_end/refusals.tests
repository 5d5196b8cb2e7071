// Files, options and locks that the command refuses.
import server/scenarios { run_command }
import ../main { five_bodies, refusal, with_tool }

test "bodies that can't be read are refused" with scenarios {
  with_tool(() => {
    expect run_command("-", input: "bust,hip")
      == refusal(1, "-: the first line has no column named waist")
    expect run_command("-", input: "bust,waist,back\n900,700,400\n")
      == refusal(1, "-: the first line has no column named hip")
    expect run_command("-", input: "bust;waist;hip;back;Hip")
      == refusal(1, "-: the first line has more than one column named hip")
    expect run_command("-", input: "bust,waist,hip,back" + each("", "\n"))
      == refusal(1, "-: there are no bodies in it")
    expect run_command("-", input: "bust,waist,hip,back\n\"9")
      == refusal(1, "-: line 2: a quote isn't closed")
    expect run_command("x") == refusal(2, "\"x\": no such file or folder")
    expect run_command("-", input: "{five_bodies}\n90.5,70,100,40")
      == refusal(1, "-: line 7: bust must be whole millimeters, from 1 to 65535")
  })
}

test "a wrong option is refused" with scenarios {
  (arguments, message) = each(
    ("-n 1 --lock 1,1,1,1 --lock 2,2,2,2", "more locked sizes than --sizes allows"),
    ("-n 0", "must be at least 1"),
    ("--lock 900,700,1000", "must be BUST,WAIST,HIP,BACK"),
    ("--hip 20", "must be TIGHT,LOOSE"),
    ("--hip 2.5,5", "must be TIGHT,LOOSE"),
    ("--hip 0,65536", "must be TIGHT,LOOSE"),
    ("--grade 0,0,0,0", "must be any, or four steps"),
    ("--grade -1,40,40,5", "must be any, or four steps"),
  )

  with_tool(() => {
    result = run_command("bodies.csv {arguments}")
    expect result.exit_code == 2 and result.stdout == ""
    expect result.stderr.contains(message)
  })
}

test "locks that can't be kept are refused" with scenarios {
  with_tool(() => {
    expect run_command("bodies.csv --lock 1,2,3,4 --lock 1,2,3,4")
      == refusal(2, "the size 1,2,3,4 is locked twice")
    expect run_command("bodies.csv --lock 2,1,3,4 --lock 1,2,3,4") == refusal(
      2,
      "the locked sizes 1,2,3,4 and 2,1,3,4 can't be put in order without a girth shrinking",
    )
    expect run_command("bodies.csv --lock 900,760,1000,400 --lock 960,700,1060,400") == refusal(
      2,
      "the locked sizes 900,760,1000,400 and 960,700,1060,400 can't be put in order without a "
        + "girth shrinking",
    )
  })
}

test "locks that no graded chart can hold are refused before the file is read" with scenarios {
  (small, large) = ("--lock 920,740,1000,410", "--lock 1040,890,1120,416")
  (options, reason) = each(
    ("40,40,40,any --sizes 8 {small} {large}", "steps of 40,40,40,any don't lead through them all"),
    (
      "any --sizes 3 {small} --lock 960,790,1040,412 {large}",
      "that takes 4 sizes, and --sizes allows 3",
    ),
    ("any --sizes 1 {small} {large}", "that takes 2 sizes, and --sizes allows 1"),
    (
      "any {small} --lock 961,790,1040,412 {large}",
      "no equal steps of whole millimeters lead through them all",
    ),
    ("any {small} {small}", "the size 920,740,1000,410 is locked twice"),
    (
      "any --lock 2,1,3,4 --lock 1,2,3,4",
      "the locked sizes 1,2,3,4 and 2,1,3,4 can't be put in order without a girth shrinking",
    ),
  )

  with_tool(() => {
    expect run_command("{each("bodies.csv", "missing.csv")} --grade {options}")
      == refusal(2, "--grade can't keep the locked sizes: {reason}")
  })
}
