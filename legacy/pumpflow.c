/* The solver walks along the curves in fixed steps, and answers with the first step that's past
 * the crossing. Beyond either end of a pump's curve, it carries on in a straight line.
 *
 * Each exception is a call of fires(), under a note with the year in which it was added.
 */
#include "pumpflow.h"

#include <math.h>
#include <string.h>

#define FLOW_STEP 5.0
#define HEAD_STEP 0.1
#define MAX_STEPS 100000

/* The working values for one job. */
struct calc {
  const struct pf_job *job;
  unsigned switched_off;
  size_t pump_count; /* How many of the job's pumps step_flow adds up. */
  double lift, friction;
  double flow_step, head_step;
  struct pf_result result;
};

/* Says whether to apply an exception, and records it if so. */
static int fires(struct calc *c, enum pf_exception exception, int condition) {
  if (!condition || (c->switched_off & exception)) return 0;
  c->result.fired |= exception;
  return 1;
}

static void answer(struct calc *c, double flow) {
  c->result.solved = isfinite(flow);
  c->result.flow = flow;
}

static double shutoff_head(const struct pf_pump *pump) { return pump->curve[0].head; }

/* The head that the pumps make together when nothing flows. */
static double top_head(const struct pf_job *job) {
  double top = 0;
  for (size_t i = 0; i < job->pump_count; i++) {
    double head = shutoff_head(&job->pumps[i]);
    if (job->arrangement == PF_SERIES) top += head;
    else if (head > top) top = head;
  }
  return top;
}

static double end_flow(const struct pf_pump *pump) { return pump->curve[pump->points - 1].flow; }

/* The most flow that the datasheets cover. */
static double capacity(const struct pf_job *job) {
  double most = end_flow(&job->pumps[0]);
  for (size_t i = 1; i < job->pump_count; i++) {
    double flow = end_flow(&job->pumps[i]);
    if (job->arrangement == PF_PARALLEL) most += flow;
    else if (flow < most) most = flow;
  }
  return most;
}

static int any_pump(const struct pf_job *job, int (*test)(const struct pf_pump *)) {
  for (size_t i = 0; i < job->pump_count; i++)
    if (test(&job->pumps[i])) return 1;
  return 0;
}

static int is_small(const struct pf_pump *pump) { return end_flow(pump) < 50; }

static int is_kx200(const struct pf_pump *pump) { return strcmp(pump->model, "KX-200") == 0; }

static int starts_flat(const struct pf_pump *pump) {
  return (shutoff_head(pump) - pump->curve[1].head) * 200 < pump->curve[1].flow;
}

static int are_twins(const struct pf_job *job) {
  const struct pf_pump *first = &job->pumps[0];
  for (size_t i = 1; i < job->pump_count; i++) {
    const struct pf_pump *other = &job->pumps[i];
    if (other->points != first->points) return 0;
    for (size_t p = 0; p < first->points; p++) {
      struct pf_point a = first->curve[p], b = other->curve[p];
      if (a.flow != b.flow || a.head != b.head) return 0;
    }
  }
  return job->pump_count > 1;
}

static double head_at(const struct pf_pump *pump, double flow) {
  size_t i = 1;
  while (i < pump->points - 1 && pump->curve[i].flow < flow) i++;
  struct pf_point a = pump->curve[i - 1], b = pump->curve[i];
  return a.head + (b.head - a.head) * (flow - a.flow) / (b.flow - a.flow);
}

/* Past a level end of the curve, this is infinite. */
static double flow_at(const struct pf_pump *pump, double head) {
  size_t i = 1;
  while (i < pump->points - 1 && pump->curve[i].head >= head) i++;
  struct pf_point a = pump->curve[i - 1], b = pump->curve[i];
  if (head == b.head) return b.flow;
  return a.flow + (b.flow - a.flow) * (a.head - head) / (a.head - b.head);
}

static double pipe_head(const struct calc *c, double flow) {
  return c->lift + c->friction * flow * fabs(flow);
}

/* How much more head the pumps make, one after another, than the pipes need. */
static double spare_head(const struct calc *c, double flow) {
  double head = 0;
  for (size_t i = 0; i < c->pump_count; i++) head += head_at(&c->job->pumps[i], flow);
  return head - pipe_head(c, flow);
}

/* Single and series pumps share a flow, so step that up from zero. */
static void step_flow(struct calc *c) {
  /* 1998. Dosing pumps all came out at 5. */
  if (fires(c, PF_SMALL_PUMP, any_pump(c->job, is_small))) c->flow_step = 0.1;

  for (long step = 1; step <= MAX_STEPS; step++) {
    double flow = step * c->flow_step, spare = spare_head(c, flow);
    if (spare > 0) continue;

    /* 2001. Client noticed every answer ends in 0 or 5. */
    if (fires(c, PF_LAST_STEP, step < 50)) {
      double spare_before = spare_head(c, flow - c->flow_step);
      flow -= c->flow_step * spare / (spare - spare_before);
    }
    answer(c, flow);
    return;
  }
}

/* Parallel pumps share a head, so step that down from the top. */
static void step_head(struct calc *c) {
  /* 2009. Jumps about with the big mixed-flow sets. */
  if (fires(c, PF_FLAT_CURVE, any_pump(c->job, starts_flat))) c->head_step = 0.005;

  double top = top_head(c->job);
  for (long step = 1; step <= MAX_STEPS; step++) {
    double head = top - step * c->head_step, flow = 0;

    /* A valve that has opened by the last step makes no difference to the answer. */
    c->result.fired &= ~(unsigned)PF_CHECK_VALVE;
    for (size_t i = 0; i < c->job->pump_count; i++) {
      const struct pf_pump *pump = &c->job->pumps[i];

      /* 1999. Standby pump was sucking water back out of the main. */
      if (fires(c, PF_CHECK_VALVE, head > shutoff_head(pump))) continue;
      flow += flow_at(pump, head);
    }

    if (pipe_head(c, flow) >= head) {
      answer(c, flow);
      return;
    }
  }
}

static void adjust_pipes(struct calc *c) {
  const struct pf_job *job = c->job;

  /* 2006. See blue notebook. */
  if (fires(c, PF_OLD_PIPE, job->pipe_age_years > 25))
    c->friction *= 1 + 0.015 * (job->pipe_age_years - 25);

  /* 2011. Ice rink. */
  if (fires(c, PF_COLD_GLYCOL, job->fluid == PF_GLYCOL && job->celsius < 5)) c->friction *= 1.35;

  /* 2014. Leave this in. */
  if (fires(c, PF_MILL_LANE, strcmp(job->site, "Mill Lane") == 0)) c->lift += 1.8;
}

static void find_crossing(struct calc *c) {
  const struct pf_job *job = c->job;

  /* 1997. Gave a flow when the pump could not even reach the tank. */
  if (fires(c, PF_DEAD_HEAD, c->lift >= top_head(job))) {
    answer(c, 0);
    return;
  }

  /* 2004. Quicker, and agrees with the slide rule. */
  if (fires(c, PF_TWIN_PUMPS, job->arrangement == PF_PARALLEL && are_twins(job))) {
    double count = job->pump_count;
    c->pump_count = 1;
    c->friction *= count * count;
    step_flow(c);
    c->result.flow *= count;
    return;
  }

  if (job->arrangement == PF_PARALLEL) step_head(c);
  else step_flow(c);
}

static void adjust_flow(struct calc *c) {
  const struct pf_job *job = c->job;
  double *flow = &c->result.flow;

  /* 2003. Do not believe it. */
  if (fires(c, PF_END_OF_CURVE, *flow > capacity(job))) *flow = capacity(job);

  /* 2019. After the business at the laundry. */
  if (fires(c, PF_HOT_WATER, job->fluid == PF_WATER && job->celsius >= 80)) *flow *= 0.92;

  /* 2026. Whatever the catalog says. */
  if (fires(c, PF_KX200, *flow > 120 && any_pump(job, is_kx200))) *flow = 120;
}

struct pf_result pf_solve(const struct pf_job *job, unsigned switched_off) {
  struct calc c = {
    .job = job,
    .switched_off = switched_off,
    .pump_count = job->pump_count,
    .lift = job->lift,
    .friction = job->loss / (job->at_flow * job->at_flow),
    .flow_step = FLOW_STEP,
    .head_step = HEAD_STEP,
  };

  adjust_pipes(&c);
  find_crossing(&c);
  if (c.result.solved) adjust_flow(&c);
  return c.result;
}
