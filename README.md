# crashdump

Reads an invented machine's crash dumps and symbol files, and rebuilds each thread's call stack.
