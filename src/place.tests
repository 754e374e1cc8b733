import ./samples

test "a place says as much as the symbols know" {
  made = samples.from_scenario("""
    module app a1 size 0x100
      function 0..0x20 main
      line 0x10..0x30 main.c:7
    dump d
      load app a1 at 0x1000
      thread 1 stack 0..4
        stop 0 frame 0
        fault bad jump
    """)

  (address, text) = each(
    (0x1010, "main at main.c:7 in app"),
    (0x1020, "main.c:7 in app"),
    (0x100c, "main in app+0xc"),
    (0x1030, "app+0x30"),
    (0x1100, "0x00001100, outside every module"),
  )

  expect "{of(made.dump, made.library, address)}" == text
}
