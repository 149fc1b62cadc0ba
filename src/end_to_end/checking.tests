// What `check` finds, and which expectation `set` says that it breaks.
import server/scenarios { run_command, write_file }
import ../main { with_files }
import ../model_expectations { judge_all }
import ./expecting { printed, stale, stopped, unmet }
import ./random_files { with_random_models }
import ./samples { with_stale_crc }

test "check lists the unmet expectations at or below a path" with scenarios {
  description = """
    first: u8 expect rows[1].b
    rows: Row(7)[2]
    absent: u8 if 0 expect 1
    record Row(p) \{ a: u8 expect b + $here, name: cstring, b: u8 expect p }
    """

  with_files(description, [1, 8, 0, 7, 0, 'x', 0, 5], () => {
    in_row = "rows[1].a = 0, expected 9\nrows[1].b = 5, expected 7"
    expect run_command("check d f") == unmet("first = 1, expected 5\n{in_row}\n5 checked, 3 unmet")
    expect run_command("check d f rows") == unmet("{in_row}\n4 checked, 2 unmet")
    expect run_command("check d f rows.0") == printed("2 checked, 0 unmet")
    expect run_command("check d f rows.1.a")
      == unmet("rows[1].a = 0, expected 9\n1 checked, 1 unmet")
    expect run_command("check d f rows.1.name") == printed("0 checked, 0 unmet")
    expect run_command("check d f absent") == stopped(1, "absent: there's no field named absent")
  })
}

test "check compares as == does, and shows values as labels do" with scenarios {
  description = """
    a: text(3) at 0 expect "AB\\0\\0"
    b: text(3) at 0 expect "A\\n\\0"
    c: bytes(3) at 0 expect "AB"
    d: u8 at 0 expect "A"
    e: text at 0 expect c
    f: bytes at 0 expect "{"x".repeat(33)}"
    """

  with_files(description, "AB\0", () => {
    expect run_command("check d f") == unmet("""
      b = "AB", expected "A\\x0a"
      c = 414200, expected 4142
      d = 65, expected "A"
      e = "AB", expected "AB\\x00"
      f = 414200, expected {"78".repeat(32)}...
      6 checked, 5 unmet
      """)
  })
}

test "check reports damage and what can't be worked out, and goes on" with scenarios {
  description = "a: u8 expect 1 / b b: u8 expect far far: u8 at 9 c: u8 expect 3 d: u16[2]"
  with_files(description, [1, 0, 3, 0, 0, 0], () => {
    result = run_command("check d f")
    expect result.exit_code == 1 and result.stdout == "1 checked, 0 unmet\n"
    expect result.stderr.lines() == [
      "binfield: a: its expectation can't be worked out: a / has no answer",
      "binfield: b: its expectation can't be worked out because of far: offset 9 is outside the file",
      "binfield: far: offset 9 is outside the file",
      "binfield: d[1]: it needs 2 bytes at 0x5, but the room ends at 0x6",
    ]
  })
}

test "check finds a stale checksum" with scenarios {
  with_stale_crc(() => {
    expect run_command("check d f") == unmet("crc = 5, expected 3421780262\n2 checked, 1 unmet")
  })
}

test "edges include a within, and a checksum leaves out its own value" with scenarios {
  (expression, verdict) = each(
    ("end(x)", "2"),
    ("start(rows[1])", "6"),
    ("end(rows[0].name)", "6"),
    ("end(rows)", "10"),
    ("10 * start(far) + end(far)", "14"),
    ("sum(0, $end)", "15"),
    ("adler32($end, $end)", "1"),
    ("rows[sum(0, 2)].id", "3"),
    ("start(gone)", " because of gone: there's no field named gone"),
    ("sum(2, 1)", ": the range from 2 to 1 runs backwards"),
    ("crc32(0, 11)", ": the range from 0 to 11 leaves the file"),
    ("sum(-1, 0)", ": the range from -1 to 0 leaves the file"),
  )

  description = """
    x: u8 within 2 expect {expression}
    rows: Row[2] gone: u8 if 0 far: cstring at 1
    record Row \{ id: u8, name: cstring within 3 }
    """

  with_files(description, [99, 1, 2, 0, 0, 0, 3, 4, 0, 5], () => {
    result = run_command("check d f x")
    said = (result.stderr + result.stdout).lines()[0]
      .trim_prefix("x = 99, expected ")
      .trim_prefix("binfield: x: its expectation can't be worked out")
    expect said == verdict
  })
}

test "check judges each expectation as the model does" (seed: u64) with scenarios {
  with_random_models(
    seed,
    drawn => judge_all(drawn).size > 1,
    (edit _rng, drawn) => {
      judged = judge_all(drawn)
      checked = judged.filter(one => one.expected is not none)
      failed = checked.filter(one => not one.is_met)
      result = run_command("check d f")
      lines = result.stdout.lines()
      expect lines.size == failed.size + 1
      expect lines.last() == "{checked.size} checked, {failed.size} unmet"
      for index, one in failed {
        expect lines[index].starts_with("{one.value.path} = ")
        if one.expected is some(:number(number)) {
          expect lines[index].ends_with("expected {number}")
        }
      }

      expect result.stderr.count("can't be worked out") == judged.size - checked.size
      expect result.exit_code == Int(drawn.is_damaged or judged.any(one => not one.is_met))
    },
  )
}

test "expectations change no other command's answer" (seed: u64) with scenarios {
  with_random_models(
    seed,
    drawn => judge_all(drawn).size > 1,
    (edit rng, drawn) => {
      command = ["get", "show", "dump", "gaps", "map"][rng.below(5)] + " d f"
      expecting = run_command(command)
      var plain = copy drawn.format
      for edit members in plain.records {
        for edit member in members { member.expected = none }
      }

      write_file("d", plain.written())
      expect run_command(command) == expecting
    },
  )
}

test "set warns of the first expectation that it breaks, unless it's forced" with scenarios {
  (arguments, expected) = each(
    ("x 2", stale("x = 3 -> 2", "first")),
    ("x 2 --force", printed("x = 3 -> 2")),
    ("x 3", printed("x = 3 -> 3")),
    ("second 1", stale("second = 2 -> 1", "second")),
    ("was_unmet 1", printed("was_unmet = 0 -> 1")),
  )

  description = "was_unmet: u8 expect x first: u8 expect sum(3, 4) second: u8 expect 6 / x x: u8"
  with_files(description, [0, 3, 2, 3], () => {
    expect run_command("set d f {arguments}") == expected
  })
}

test "set notices each way of breaking an expectation" with scenarios {
  records = "record R(p) \{ y: u8 expect p } record S \{ y: u8 expect sum(0, 1) }"
  for (fields, path) in [
    ("y: u8 expect 1 / x", "y"),
    ("y: u8 at 0 expect 1", "y"),
    ("r: R(x)[2]", "r[0].y"),
    ("r: S[2]", "r[0].y"),
    ("r: choice x \{ 1 => R(1), else => S }", "r.y"),
    ("a: R(1) at 1 b: R(x) at 1", "b.y"),
  ] {
    with_files("x: u8 {fields} {records}", [1, 1, 1], () => {
      expect run_command("set d f x 0") == stale("x = 1 -> 0", path)
    })
  }

  for expected in ["$end", "end(x)", "sum(0, 3) - 94"] {
    with_files("size: u8 expect {expected} x: cstring", [3, 'a', 0], () => {
      expect run_command("set d f x ''") == stale(`x = "a" -> ""`, "size")
    })
  }
}
