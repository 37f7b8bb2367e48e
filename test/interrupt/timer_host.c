// Stands in for a task that's using ymm9, and a handler that restores just xmm9.

#include "timer.h"
#include <stdio.h>

int main(void) {
  static timer_Desk desk;
  long in[4] = {1, 2, 3, 4}, out[4];
  timer_Desk_new(&desk);
  for (int round = 0; round < 100000; round++) {
    for (int task = 0; task < 9; task++) timer_Desk_sleep(&desk, task);
    asm volatile("vmovdqu %0, %%ymm9" :: "m"(in) : "memory");
    timer_Desk_on_timer(&desk);
    asm volatile("movups %1, %%xmm9; vmovdqu %%ymm9, %0" : "=m"(out) : "m"(in) : "memory");
  }
  printf("%ld %ld %ld %ld\n", out[0], out[1], out[2], out[3]);
}
