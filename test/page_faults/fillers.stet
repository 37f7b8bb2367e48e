// Prints how many page faults it takes to write over lists whose fillers std may leave untouched.

import /core/storage { touched_list }
import ./count { faults_during }

type Event = idle | frame([u8; 9000])

fn faults_to_overwrite<Item: Plain>(take list: List<Item>, value: Item) -> Int {
  faults_during(() => {
    for edit item in list { item = value }
  })
}

fn faults_with(size: Size) -> Int {
  faults_to_overwrite(touched_list(1000 * size, 0), 1)
    + faults_to_overwrite(touched_list(size, [u8(0); 9000]), [255; 9000])
    + faults_to_overwrite(touched_list(size, Event.idle), :frame([255; 9000]))
}

fn main() {
  _ = faults_with(1)  // Small lists go first, to bring in the code and the stack.
  Console.print("{faults_with(1000)}")
}
