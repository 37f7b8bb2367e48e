// Gives desk.stet's handlers some work that's drawn from a seed. Each seed leaves out some handlers
// and some bits of their numbers, so that its profile finds other paths to be hot and cold.

#include "desk.h"
#include <stdlib.h>

#define DRAW(handler) if (chosen & 1) handler(&desk, (desk_U32Slice){numbers, 16}); chosen >>= 1

int main(int count, char **args) {
  static desk_Desk desk;
  desk_Desk_new(&desk);
  srandom(atoi(args[count - 1]));
  long handlers = random() | random(), bits = random() | random();
  for (int round = 0; round < 20000; round++) {
    uint32_t numbers[16];
    for (int at = 0; at < 16; at++) numbers[at] = random() & bits;
    long chosen = handlers & random();
    DRAW(desk_Desk_on_send);
    DRAW(desk_Desk_on_send_reporting);
    DRAW(desk_Desk_on_receive);
    DRAW(desk_Desk_on_set_share);
    DRAW(desk_Desk_on_advance_to);
    DRAW(desk_Desk_on_next_deadline);
    DRAW(desk_Desk_on_cancel);
    DRAW(desk_Desk_on_next_woken);
  }
}
