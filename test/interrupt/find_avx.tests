// Puts the lines in a function that a handler calls, from address 20 on.
fn faults_in(lines: [Str], function: Str = "helper") -> List<Text> {
  var listing = "10 <handlers.send>:\n  10:\tcall   20 <{function}>\n  11:\tret\n20 <{function}>:\n"
  for at, line in lines { listing.add("  2{at}:\t{line}\n") }
  listing.add("30 <runtime.panic>:\n  30:\tvzeroupper\n  31:\tret\n")
  find_faults(listing, handler_count: 1)
}

test "general and SSE registers are safe, and no others are" {
  expect faults_in(["mov    %rsi,%rax", "movups (%rax),%xmm0", "ret"]) == []
  line = each("vzeroupper", "vmovups (%rax),%xmm0", "kmovd  %k1,%eax", "fld1", "movq   %rax,%mm0")
  expect faults_in([line, "ret"]) == ["helper runs `{line}`"]
}

test "a bit scan or a shift by a variable is a fault, and a rotation or a fixed shift isn't" {
  expect faults_in(["rol    %cl,%eax", "shr    $0x3b,%rax", "shr    %rax", "ret"]) == []
  line = each("bsf    %ecx,%edi", "shl    %cl,%rax", "bts    %ecx,%eax", "mul    %rdx")
  expect faults_in([line, "ret"]) == ["helper runs `{line}`, so a profile may give it AVX"]
}

test "both sides of a branch are followed, but not a panic or the data after a function" {
  expect faults_in(["jb     22 <helper+0x2>", "ret", "vzeroupper", "ret"]).size == 1
  expect faults_in(["jb     22 <helper+0x2>", "vzeroupper", "ret"]).size == 1
  expect faults_in(["jb     20 <helper>", "call   30 <runtime.panic>", "vzeroupper"]) == []
  expect faults_in(["ret", "vzeroupper"]) == []
}

test "a jump by a table may lead to any of its function's code" {
  jump: List<Str> = ["lea    1(%rip),%r11 # 27 <helper+0x7>", "nop", "nop", "jmp    *%r10"]
  expect faults_in(jump + ["ret", "ret", "nop", "vzeroupper"]) == []
  expect faults_in(jump + ["ret", "vzeroupper", "ret", "nop"]) == ["helper runs `vzeroupper`"]
}

test "what can't be checked is a fault" {
  line = each("call   *%rax", "notrack jmp *%rax", "jmp    99 <elsewhere>")
  expect faults_in([line, "ret"]) == ["helper runs `{line}`, which can't be followed"]
  expect find_faults("10 <handlers.send>:\n  10:\tnop\n", 1) == ["the listing is cut short"]
  expect find_faults("", 1) == ["the listing has only 0 handlers"]
}
