/* PUMPFLOW: finds where the pumps' curve meets the resistance of their pipes.
 *
 * Flows are in m3/h and heads are in meters. It keeps no state between calls.
 */
#ifndef PUMPFLOW_H
#define PUMPFLOW_H

#include <stddef.h>

enum pf_arrangement { PF_SINGLE, PF_PARALLEL, PF_SERIES };
enum pf_fluid { PF_WATER, PF_GLYCOL };

/* Each exception is one bit, so that a set of them fits in an unsigned. */
enum pf_exception {
  PF_DEAD_HEAD = 1 << 0,
  PF_SMALL_PUMP = 1 << 1,
  PF_LAST_STEP = 1 << 2,
  PF_CHECK_VALVE = 1 << 3,
  PF_FLAT_CURVE = 1 << 4,
  PF_TWIN_PUMPS = 1 << 5,
  PF_END_OF_CURVE = 1 << 6,
  PF_OLD_PIPE = 1 << 7,
  PF_COLD_GLYCOL = 1 << 8,
  PF_MILL_LANE = 1 << 9,
  PF_HOT_WATER = 1 << 10,
  PF_KX200 = 1 << 11
};

struct pf_point {
  double flow, head;
};

/* A curve has two points or more. It starts at zero flow, and its head never rises. */
struct pf_pump {
  const char *model;
  const struct pf_point *curve;
  size_t points;
};

/* The pipes need lift + loss * (flow / at_flow)^2 of head. There's at least one pump. */
struct pf_job {
  enum pf_arrangement arrangement;
  const struct pf_pump *pumps;
  size_t pump_count;
  double lift, loss, at_flow;
  int pipe_age_years;
  const char *site;
  enum pf_fluid fluid;
  double celsius;
};

struct pf_result {
  int solved; /* 0 if it ran out of steps or found no finite flow, and then flow means nothing. */
  double flow;
  unsigned fired; /* The exceptions that were applied. */
};

struct pf_result pf_solve(const struct pf_job *job, unsigned switched_off);

#endif
