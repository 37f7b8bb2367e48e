// Runs a command without huge pages. Linux otherwise merges a program's pages when it chooses, and a
// call that's using one just then takes a fault. A huge page would also hide a part that's untouched.

#include <sys/prctl.h>
#include <unistd.h>

int main(int count, char **args) {
  if (count > 1 && prctl(PR_SET_THP_DISABLE, 1, 0, 0, 0) == 0) execv(args[1], args + 1);
  return 1;
}
