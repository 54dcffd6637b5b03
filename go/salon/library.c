#include "lib/salon_rt.c"
#include "lib/salon_try.c"
