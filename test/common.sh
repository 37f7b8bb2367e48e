# What the scripts in test/ and slow/ share. Each starts in the package's folder, and reads this
# file first. It has no #! line, so `stet test` doesn't run it.

package=$PWD
mkdir -p tmp

# Ends the script as skipped, unless this machine has each of: linux, x86_64, avx2 and cc.
needs() {
  for need in "$@"; do
    case $need in
      linux) [ "$(uname -s)" = Linux ] && continue ;;
      x86_64) [ "$(uname -m)" = x86_64 ] && continue ;;
      avx2) grep -qsw avx2 /proc/cpuinfo && continue ;;
      cc) command -v cc > /dev/null && continue ;;
      *) echo "there's no way to check for $need"; exit 1 ;;
    esac

    echo "it needs $need" > "${SKIP_FILE:-/dev/stderr}"
    exit 0
  done
}

# Moves to an empty project outside the package, which is removed when the script ends.
enter_scratch_project() {
  project=$(mktemp -d)
  trap 'rm -rf "$project"' EXIT
  cd "$project"
  mkdir src
  cp "$package/package.stet" .
}

# Takes a language and a number, and prints that one of README.md's blocks in the language.
readme_block() {
  awk -v fence="\`\`\`$1" -v number="$2" '
    on && /^```/ { exit }
    on
    $0 == fence && ++seen == number { on = 1 }
  ' "$package/README.md"
}

# Takes the name of a library that's built in out/, and then a C file and any options. Prints the
# command that links them as ./host, since `stet build --profile` has to be given it as text.
link_command() {
  library=$1
  shift
  echo "cc -O2 -iquote out $* out/${library}_rt.c out/lib$library.a -pthread -o host"
}

# Takes a program and how many handlers it has, and fails if their machine code could use AVX.
find_avx() {
  objdump -d --no-show-raw-insn "$1" > "$1.txt"
  stet run "$package/test/interrupt/find_avx.stet" -- "$2" < "$1.txt"
}

# Takes a copy of test/interrupt/timer.stet, and one or both of `build` and `release`. It profiles
# the handler, and checks that each of those then leaves the interrupted task's register whole.
check_timer_register() {
  source=$1
  shift
  cp "$package/test/interrupt/timer_host.c" .
  run="$(link_command timer timer_host.c -w -mgeneral-regs-only) && ./host"
  stet build "$source" --lib c -o out --profile -- sh -c "$run"
  for command in "$@"; do
    rm -r out
    stet "$command" "$source" --lib c -o out
    sh -c "$run" > register.txt
    echo '1 2 3 4' | diff - register.txt
  done
}
