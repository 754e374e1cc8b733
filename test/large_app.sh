# Prints parts of a scenario about a module with 200,000 functions. Function fN is at app+16N, and on
# line N + 1 of a.c.

function_count=200000
dump_opening='load app 01 at 0
thread 1 stack 0x10000000..0x100000000'

large_app() {
  awk -v count=$function_count 'BEGIN {
    print "module app 01 size " count * 16
    for (i = 0; i < count; i++) {
      range = i * 16 ".." (i + 1) * 16
      print "function " range " f" i "\nline " range " a.c:" i + 1 "\nframe " range " 8"
    }
  }'
}

# This takes a dump's name, and its thread's statements.
one_dump() {
  name=$1
  shift
  printf '%s\n' "dump $name" "$dump_opening" "$@"
}

# In deep.dump, each function has called the next.
deep_dump() {
  one_dump deep
  awk -v count=$function_count 'BEGIN {
    for (i = 0; i < count - 1; i++) print "call app+" i * 16
    print "stop app+" i * 16 "\nfault overflow"
  }'
}

# Ten of these 500 dumps stop in each of the first 50 functions.
many_dumps() {
  number=0
  while [ $number -lt 500 ]; do
    one_dump many$number "stop app+$((number % 50 * 16))" 'fault bad read'
    number=$((number + 1))
  done
}
