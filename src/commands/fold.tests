// How --fold prints calls that repeat.
import server/scenarios { CommandResult, write_file }
import /src/main { Sketch, run_on, with_dumps }

// Returns a thread's statements, in which app makes these calls, outermost first, and then stops in
// `emit`.
fn calling(offsets: [Int]) -> Text {
  offsets.map(offset => "call app+{offset};").join("") + "stop app+0x910;"
}

fn overflowing(offsets: [Int]) -> Text { calling(offsets) + "fault stack overflow;" }

fn other_thread(id: Int, offsets: [Int]) -> Text {
  top = 0xa000 - id * 0x1000
  "thread {id} stack {top - 0x1000}..{top};" + calling(offsets)
}

fn times(count: Size, offsets: [Int]) -> List<Int> {
  var all = List<Int>()
  for _ in 0..count { all.extend(offsets) }
  all
}

const recursive_dumps: List<Sketch> = [
  Sketch(
    "one",
    [:app],
    overflowing([0x10] + times(5, [0x710]))
      + other_thread(2, [0x10, 0x710, 0x710])
      + other_thread(3, times(3, [0x810]))
      + other_thread(4, [0x10, 0x710, 0x720, 0x710]),
  ),
  Sketch("two", [:app], overflowing([0x10] + times(4, [0x710, 0x810]) + [0x710])),
  Sketch(
    "most",
    [:app],
    overflowing([0x10] + times(6, [0x720]) + times(3, [0x810, 0x710, 0x710, 0x710])),
  ),
  Sketch(
    "long",
    [:app],
    overflowing([0x10] + times(3, List.filled_by(8, i => 0x72c - 4 * i)))
      + other_thread(2, [0x10] + times(3, List.filled_by(9, i => 0x730 - 4 * i))),
  ),
  Sketch(
    "warned",
    [:app, :lib],
    "call app+0x10; call lib+0x40 frame 8 linked; call lib+0x10 frame 0;"
      + "call lib+0x20 frame 8 linked; call lib+0x10 frame 0;".repeat(3)
      + "stop lib+0x30 frame 8 linked; fault stack overflow",
  ),
]

test "show folds a frame that comes three times or more, in every thread" with scenarios {
  stdout = """
    o/one.dump: stack overflow, in thread 1

    Modules
      0x00020000  app, build a1: symbols match

    Thread 1 (failed)
      pc=0x00020910 sp=0x00008fac fp=0x00008fb0 r0=0x00000000 r1=0x00000000 r2=0x00000000 r3=0x00000000
      #0   0x00020910  registers           emit at emit.c:40 in app
      #1   0x00020710  frame size          value at value.c:20 in app
      ... #2 to #5 repeat #1 (5 rounds in all)
      #6   0x00020010  frame size          main at main.c:10 in app
      end of the stack

    Thread 2
      pc=0x00020910 sp=0x00007fd0 fp=0x00007fd4 r0=0x00000000 r1=0x00000000 r2=0x00000000 r3=0x00000000
      #0   0x00020910  registers           emit at emit.c:40 in app
      #1   0x00020710  frame size          value at value.c:20 in app
      #2   0x00020710  frame size          value at value.c:20 in app
      #3   0x00020010  frame size          main at main.c:10 in app
      end of the stack

    Thread 3
      pc=0x00020910 sp=0x00006fd0 fp=0x00006fd4 r0=0x00000000 r1=0x00000000 r2=0x00000000 r3=0x00000000
      #0   0x00020910  registers           emit at emit.c:40 in app
      #1   0x00020810  frame size          list at list.c:30 in app
      ... #2 to #3 repeat #1 (3 rounds in all)
      end of the stack

    Thread 4
      pc=0x00020910 sp=0x00005fc4 fp=0x00005fc8 r0=0x00000000 r1=0x00000000 r2=0x00000000 r3=0x00000000
      #0   0x00020910  registers           emit at emit.c:40 in app
      #1   0x00020710  frame size          value at value.c:20 in app
      #2   0x00020720  frame size          value at value.c:20 in app
      #3   0x00020710  frame size          value at value.c:20 in app
      #4   0x00020010  frame size          main at main.c:10 in app
      end of the stack

    """

  with_dumps(recursive_dumps, () => {
    expect run_on("show", ["one"], "--fold") == CommandResult { stdout }
  })
}

test "show folds whole rounds of two frames, and prints the blamed one" with scenarios {
  stdout = """
    o/two.dump: stack overflow, in thread 1

    Modules
      0x00020000  app, build a1: symbols match

    Thread 1 (failed)
      pc=0x00020910 sp=0x00008f7c fp=0x00008f80 r0=0x00000000 r1=0x00000000 r2=0x00000000 r3=0x00000000
      #0   0x00020910  registers           emit at emit.c:40 in app
      #1   0x00020710  frame size          value at value.c:20 in app
      #2   0x00020810  frame size          list at list.c:30 in app
      ... #3 to #8 repeat #1 to #2 (4 rounds in all)
      #9   0x00020710  frame size          value at value.c:20 in app
      #10  0x00020010  frame size          main at main.c:10 in app
      end of the stack
      blamed: #2

    """

  with_dumps(recursive_dumps, () => {
    write_file("shared.txt", "function emit\nfunction value\n")
    expect run_on("show", ["two"], "--shared shared.txt --fold") == CommandResult { stdout }
  })
}

test "show folds the round that covers the most frames" with scenarios {
  stdout = """
    o/most.dump: stack overflow, in thread 1

    Modules
      0x00020000  app, build a1: symbols match

    Thread 1 (failed)
      pc=0x00020910 sp=0x00008f10 fp=0x00008f14 r0=0x00000000 r1=0x00000000 r2=0x00000000 r3=0x00000000
      #0   0x00020910  registers           emit at emit.c:40 in app
      #1   0x00020710  frame size          value at value.c:20 in app
      #2   0x00020710  frame size          value at value.c:20 in app
      #3   0x00020710  frame size          value at value.c:20 in app
      #4   0x00020810  frame size          list at list.c:30 in app
      ... #5 to #12 repeat #1 to #4 (3 rounds in all)
      #13  0x00020720  frame size          value at value.c:20 in app
      ... #14 to #18 repeat #13 (6 rounds in all)
      #19  0x00020010  frame size          main at main.c:10 in app
      end of the stack

    """

  with_dumps(recursive_dumps, () => {
    expect run_on("show", ["most"], "--fold") == CommandResult { stdout }
  })
}

test "show folds a round of eight frames, but not of nine" with scenarios {
  stdout = """
    o/long.dump: stack overflow, in thread 1

    Modules
      0x00020000  app, build a1: symbols match

    Thread 1 (failed)
      pc=0x00020910 sp=0x00008ec8 fp=0x00008ecc r0=0x00000000 r1=0x00000000 r2=0x00000000 r3=0x00000000
      #0   0x00020910  registers           emit at emit.c:40 in app
      #1   0x00020710  frame size          value at value.c:20 in app
      #2   0x00020714  frame size          value at value.c:20 in app
      #3   0x00020718  frame size          value at value.c:20 in app
      #4   0x0002071c  frame size          value at value.c:20 in app
      #5   0x00020720  frame size          value at value.c:20 in app
      #6   0x00020724  frame size          value at value.c:20 in app
      #7   0x00020728  frame size          value at value.c:20 in app
      #8   0x0002072c  frame size          value at value.c:20 in app
      ... #9 to #24 repeat #1 to #8 (3 rounds in all)
      #25  0x00020010  frame size          main at main.c:10 in app
      end of the stack

    Thread 2
      pc=0x00020910 sp=0x00007ea4 fp=0x00007ea8 r0=0x00000000 r1=0x00000000 r2=0x00000000 r3=0x00000000
      #0   0x00020910  registers           emit at emit.c:40 in app
      #1   0x00020710  frame size          value at value.c:20 in app
      #2   0x00020714  frame size          value at value.c:20 in app
      #3   0x00020718  frame size          value at value.c:20 in app
      #4   0x0002071c  frame size          value at value.c:20 in app
      #5   0x00020720  frame size          value at value.c:20 in app
      #6   0x00020724  frame size          value at value.c:20 in app
      #7   0x00020728  frame size          value at value.c:20 in app
      #8   0x0002072c  frame size          value at value.c:20 in app
      #9   0x00020730  frame size          value at value.c:20 in app
      #10  0x00020710  frame size          value at value.c:20 in app
      #11  0x00020714  frame size          value at value.c:20 in app
      #12  0x00020718  frame size          value at value.c:20 in app
      #13  0x0002071c  frame size          value at value.c:20 in app
      #14  0x00020720  frame size          value at value.c:20 in app
      #15  0x00020724  frame size          value at value.c:20 in app
      #16  0x00020728  frame size          value at value.c:20 in app
      #17  0x0002072c  frame size          value at value.c:20 in app
      #18  0x00020730  frame size          value at value.c:20 in app
      #19  0x00020710  frame size          value at value.c:20 in app
      #20  0x00020714  frame size          value at value.c:20 in app
      #21  0x00020718  frame size          value at value.c:20 in app
      #22  0x0002071c  frame size          value at value.c:20 in app
      #23  0x00020720  frame size          value at value.c:20 in app
      #24  0x00020724  frame size          value at value.c:20 in app
      #25  0x00020728  frame size          value at value.c:20 in app
      #26  0x0002072c  frame size          value at value.c:20 in app
      #27  0x00020730  frame size          value at value.c:20 in app
      #28  0x00020010  frame size          main at main.c:10 in app
      end of the stack

    """

  with_dumps(recursive_dumps, () => {
    expect run_on("show", ["long"], "--fold") == CommandResult { stdout }
  })
}

test "a frame with another warning isn't a repeat" with scenarios {
  stdout = """
    o/warned.dump: stack overflow, in thread 1

    Modules
      0x00020000  app, build a1: symbols match
      0x00030000  lib, build b1: no symbols

    Thread 1 (failed)
      pc=0x00030030 sp=0x00008fa8 fp=0x00008fac r0=0x00000000 r1=0x00000000 r2=0x00000000 r3=0x00000000
      #0   0x00030030  registers           lib+0x30
      #1   0x00030010  frame link          lib+0x10
           calls may be missing: the link passes what may be lib+0x20 (guess)
      ... #2 to #3 repeat #1 (3 rounds in all)
      #4   0x00030010  frame link          lib+0x10
           calls may be missing: the link passes what may be lib+0x40 (guess)
      #5   0x00020010  frame link          main at main.c:10 in app
      end of the stack

    """

  with_dumps(recursive_dumps, () => {
    expect run_on("show", ["warned"], "--fold") == CommandResult { stdout }
  })
}

test "without --fold, every frame is printed" with scenarios {
  stdout = """
    o/two.dump: stack overflow, in thread 1

    Modules
      0x00020000  app, build a1: symbols match

    Thread 1 (failed)
      pc=0x00020910 sp=0x00008f7c fp=0x00008f80 r0=0x00000000 r1=0x00000000 r2=0x00000000 r3=0x00000000
      #0   0x00020910  registers           emit at emit.c:40 in app
      #1   0x00020710  frame size          value at value.c:20 in app
      #2   0x00020810  frame size          list at list.c:30 in app
      #3   0x00020710  frame size          value at value.c:20 in app
      #4   0x00020810  frame size          list at list.c:30 in app
      #5   0x00020710  frame size          value at value.c:20 in app
      #6   0x00020810  frame size          list at list.c:30 in app
      #7   0x00020710  frame size          value at value.c:20 in app
      #8   0x00020810  frame size          list at list.c:30 in app
      #9   0x00020710  frame size          value at value.c:20 in app
      #10  0x00020010  frame size          main at main.c:10 in app
      end of the stack

    """

  with_dumps(recursive_dumps, () => { expect run_on("show", ["two"]) == CommandResult { stdout } })
}

test "group doesn't take --fold" with scenarios {
  with_dumps(recursive_dumps, () => {
    ran = run_on("group", ["two"], "--fold")
    expect ran.exit_code == 2 and ran.stdout == "" and ran.stderr.contains("--fold")
  })
}
