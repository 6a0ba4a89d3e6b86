#include "lib/rides_rt.c"
#include "lib/rides_try.c"
