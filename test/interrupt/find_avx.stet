// Reads a program's listing from `objdump -d`, follows every path from a handler that doesn't
// panic, and prints what an interrupt handler can't safely run, or couldn't with some profile.

import io

type Instruction { function: Text, address: Int, text: Text }

// A function starts with a line such as `00001f00 <name>:`, and an instruction is `1f00:\tret`.
fn parse(listing: Str) -> List<Instruction> {
  var code = List<Instruction>(), function = ""
  for line in listing.lines() {
    if line.strip_suffix(">:") is some(heading) and heading.cut('<').1 is some(name) {
      function = name
    } else if line.cut_text(":\t") is (address, some(text)) {
      code.push(Instruction { function, address: hex(address) else continue, text })
    }
  }

  code
}

fn hex(digits: Str) -> Int? { digits.trim().parse_digits(16) }

fn Instruction.mnemonic(self) -> Str { @text.cut(' ').0 }
fn Instruction.operands(self) -> Str { (@text.cut(' ').1 else "").trim() }

// A handler saves the general and SSE registers. That leaves out AVX (v…), its masks (k…), the x87
// (f…) and MMX.
fn Instruction.is_safe(self) -> Bool {
  not ["v", "k", "f"].any(start => @text.starts_with(start))
    and not ["%ymm", "%zmm", "%mm"].any(register => @text.contains(register))
}

// The compiler builds a loop that has one of these for AVX, unless the loop makes a call, and a
// profile can take any call away. A shift by a variable may have become a test of one bit.
fn Instruction.invites_avx(self) -> Bool {
  match @mnemonic() {
    "bsf" | "bsr" | "tzcnt" | "lzcnt" | "mul" => true
    "shl" | "shr" | "sar" | "bt" | "btc" | "btr" | "bts" =>
      @operands().starts_with("%") and @operands().contains(",")
    else => false
  }
}

fn Instruction.ends_path(self) -> Bool { ["jmp", "ret", "ud2", "int3"].has(@mnemonic()) }

// With a prefix, as in `notrack jmp *%rax`, the mnemonic doesn't come first.
fn Instruction.is_branch(self) -> Bool {
  @mnemonic().starts_with("j") or @mnemonic() == "call" or @text.contains(" *")
}

// Returns the positions that a branch may go to, or none if the listing doesn't show them.
fn destinations(code: [Instruction], position_of: Map<Int, Int>, at: Int) -> List<Int>? {
  branch = code[at]
  if hex(branch.operands().cut(' ').0) is some(address) { return [try position_of.get(address)] }

  // A `match` loads its table's address, as in `lea 9(%rip),%r11 # 1f40 <name+0x40>`, and jumps
  // three instructions later. The table follows the function's code, and may lead to any of it.
  load = try code.get(at - 3)
  if branch.mnemonic() != "jmp" or load.mnemonic() != "lea" { return none }
  table_address = try hex((try load.text.cut('#').1).cut('<').0)
  table_at = try position_of.get(table_address)
  if code[table_at].function != branch.function { return none }
  first = try code.find_where(each => each.function == branch.function)
  last = try code[..table_at].find_last_where(each => each.ends_path())  // Padding comes after it.
  List.filled_by(try Size.of(last + 1 - first), offset => first + offset)
}

// The handlers are the functions of handlers.stet, and a library's exports that are named for one.
fn is_handler(function: Str) -> Bool {
  function.starts_with("handlers.") or function.contains("_stet_x_Desk_on_")
}

// Returns a line for each function that's at fault, with the first fault that was found in it.
fn find_faults(listing: Str, handler_count: Int) -> List<Text> {
  code = parse(listing)
  var position_of = Map<Int, Int>(), pending = List<Int>()
  for at, each in code {
    position_of[each.address] = at
    is_entry = at == 0 or code[at - 1].function != each.function
    if is_entry and is_handler(each.function) { pending.push(at) }
  }

  // One that was inlined would go unread.
  if pending.size < handler_count { return ["the listing has only {pending.size} handlers"] }

  var seen = Set<Int>(), faults = Map<Text, Text>()
  while pending.pop() is some(at) {
    each = code.get(at) else return ["the listing is cut short"]
    if seen.has(at) or each.text.ends_with("<runtime.panic>") { continue }
    seen.add(at)
    if not each.is_safe() {
      _ = faults.get_or_insert(each.function, "runs `{each.text}`")
    } else if each.invites_avx() {
      _ = faults.get_or_insert(each.function, "runs `{each.text}`, so a profile may give it AVX")
    }

    if each.is_branch() {
      if destinations(code, position_of, at) is some(found) {
        pending.extend(found)
      } else {
        _ = faults.get_or_insert(each.function, "runs `{each.text}`, which can't be followed")
      }
    }

    if not each.ends_path() { pending.push(at + 1) }
  }

  faults.map((function, fault) => "{function} {fault}")
}

fn main() -> u8 {
  handler_count = Env.args().first()?.to_int() else panic("say how many handlers to expect")
  faults = find_faults(io.read_stdin().utf8_lossy(), handler_count)
  for fault in faults { Console.print(fault) }

  if faults.is_empty() { 0 } else { 1 }
}
