# Where the tests are
The package's README.md says what's proved and what's tested. This page says where each test goes.

There's both a test/ and a tests/ because Stet looks for two kinds of test in two places.

| Place | What's there | What runs it |
|-|-|-|
| A .tests file beside a module | Stet tests that see that module's private names | `stet test` |
| tests/ | Stet tests that use the package as a caller does, with their helpers and plain models | `stet test` |
| test/ | Shell scripts, for what only a built program shows. Their programs are in its folders. | `stet test --scripts` |
| slow/ | Shell scripts that take too long for every change | You, from the package's folder |

The Stet tests share tests/helpers.tests for kernels and messages, and tests/draws.tests for random
shares and actions. The scripts share test/common.sh.

## Scripts for interrupt handlers
A handler's call mustn't use AVX, and the compiler has several ways to bring it in. Each script
looks at one of them. Their programs are in test/interrupt/.

| Script | What it builds | What it looks at |
|-|-|-|
| test/no_avx_in_calls.sh | Every call, with four sizes of payload | Each path through the machine code, and the source for `simd` |
| slow/no_avx_for_any_payload.sh | The same, with every size and other shapes, and with `--min` too | Each path through the machine code |
| test/no_avx_with_profiles.sh | The calls that edit a kernel, with six drawn profiles | Each path through the machine code |
| test/no_avx_in_loops.sh | Each call in a loop, as a program of its own | Which functions have a copy for AVX |
| slow/no_avx_when_inlined.sh | The calls that edit a kernel, with everything inlined | Which functions have a copy for AVX |
| test/timer_register.sh | A timer handler, with a profile | An AVX register, as the handler runs |
| slow/timer_register_in_release.sh | The same, as an importer's build and release | An AVX register, as the handler runs |

## Other scripts
| Script | What it does |
|-|-|
| test/page_faults.sh | Uses all the storage of kernels of several sizes, and counts page faults. |
| test/console.sh | Runs bench/console.stet, and compares its answers with console.expected. |
| test/readme.sh | Runs each example in README.md, and compares what it prints. |
| test/importer.sh | Releases README.md's first example as a project of its own. |
| slow/importer.sh | Releases a program that has its own payload, closure, shares and script. |
