// crashdump: reads crash dumps and symbol files, and rebuilds each thread's call stack.

fn main() {}
