import ./samples

// The shared routines are `copy`, at app+0x510, and all of codec.
fn blamed(thread: Str) -> Blame {
  made = samples.sample(thread)
  trace = unwind.walk(made.dump, made.dump.failed_thread(), made.library)
  of(made.dump, made.library, samples.listed("function copy\nmodule codec"), trace.calls)
}

test "the first frame past the shared routines is blamed, even if another of them called it" {
  expect blamed("call app+0x110; stop app+0x510") == :caller(1)
  expect blamed("call app+0x110; call codec+0x10 frame 4 linked; stop app+0x510") == :caller(2)
  expect blamed("call app+0x110; call app+0x510; call app+0x210; stop app+0x510") == :caller(1)
  expect blamed("call app+0x110; call app+0x510; stop app+0x210") == :not_shared
}

test "outside every module, the guessed caller has to be shared" {
  expect blamed("call app+0x110; call app+0x510; stop 0 frame 0") == :caller(2)
  expect blamed("call app+0x110; call app+0x510; call app+0x210; stop 0 frame 0") == :not_shared
  expect blamed("stop 0 frame 0") == :not_shared
}

test "a walk may have no frame to blame" {
  expect blamed("stop app+0x510") == :no_caller
  expect blamed("call app+0x510; stop 0 frame 0") == :no_caller
  expect blamed("call app+0x110; stop app+0x510; omit $sp+0..0x9000") == :no_caller
}
