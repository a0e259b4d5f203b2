// The checkout, with a power cut. Each save has two steps, just before it takes effect and just
// after. The program ends with status 3 at the step that $CUT_AT numbers, counting from 1.
#include <stdio.h>
#include <stdlib.h>
#include <unistd.h>

static void step(void) {
  static int steps;
  if (++steps == atoi(getenv("CUT_AT"))) _exit(3);
}

static int rename_or_cut(const char *from, const char *to) {
  step();
  int result = rename(from, to);
  step();
  return result;
}

#define rename rename_or_cut
#include "checkout.c"
