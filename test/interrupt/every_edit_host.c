// Gives the handlers in handlers.h some work that's drawn from a seed. Each seed leaves out some
// bits of their numbers, so that its profile finds other paths to be hot and cold.

#include "every_edit.h"
#include <stdlib.h>

#define HANDLER(name) if (random() % 4 > 0) \
  every_edit_Desk_##name(&desk, (every_edit_U32Slice){numbers, 16});

int main(int count, char **args) {
  static every_edit_Desk desk;
  every_edit_Desk_new(&desk);
  srandom(atoi(args[count - 1]));
  long bits = random() | random() | 0x3c00;  // Any task may wait.
  for (int round = 0; round < 20000; round++) {
    uint32_t numbers[16];
    for (int at = 0; at < 16; at++) numbers[at] = random() & bits;
#include "handlers.h"
  }
}
