/* The solver walks along the curves in fixed steps, and answers with the first step that's past
 * the crossing. Beyond either end of a pump's curve, it carries on in a straight line.
 */
#include "pumpflow.h"

#include <math.h>

#define FLOW_STEP 5.0
#define HEAD_STEP 0.1
#define MAX_STEPS 100000

/* The working values for one job. */
struct calc {
  const struct pf_job *job;
  double lift, friction;
  double flow_step, head_step;
  struct pf_result result;
};

static void answer(struct calc *c, double flow) {
  c->result.solved = isfinite(flow);
  c->result.flow = flow;
}

static double shutoff_head(const struct pf_pump *pump) { return pump->curve[0].head; }

/* The head that the pumps make together when nothing flows. */
static double top_head(const struct pf_job *job) {
  double top = 0;
  for (size_t i = 0; i < job->pump_count; i++) {
    double head = shutoff_head(&job->pumps[i]);
    if (job->arrangement == PF_SERIES) top += head;
    else if (head > top) top = head;
  }
  return top;
}

static double head_at(const struct pf_pump *pump, double flow) {
  size_t i = 1;
  while (i < pump->points - 1 && pump->curve[i].flow < flow) i++;
  struct pf_point a = pump->curve[i - 1], b = pump->curve[i];
  return a.head + (b.head - a.head) * (flow - a.flow) / (b.flow - a.flow);
}

/* Past a level end of the curve, this is infinite. */
static double flow_at(const struct pf_pump *pump, double head) {
  size_t i = 1;
  while (i < pump->points - 1 && pump->curve[i].head >= head) i++;
  struct pf_point a = pump->curve[i - 1], b = pump->curve[i];
  if (head == b.head) return b.flow;
  return a.flow + (b.flow - a.flow) * (a.head - head) / (a.head - b.head);
}

static double pipe_head(const struct calc *c, double flow) {
  return c->lift + c->friction * flow * fabs(flow);
}

/* How much more head the pumps make, one after another, than the pipes need. */
static double spare_head(const struct calc *c, double flow) {
  double head = 0;
  for (size_t i = 0; i < c->job->pump_count; i++) head += head_at(&c->job->pumps[i], flow);
  return head - pipe_head(c, flow);
}

/* Single and series pumps share a flow, so step that up from zero. */
static void step_flow(struct calc *c) {
  for (long step = 1; step <= MAX_STEPS; step++) {
    double flow = step * c->flow_step;
    if (spare_head(c, flow) <= 0) {
      answer(c, flow);
      return;
    }
  }
}

/* Parallel pumps share a head, so step that down from the top. */
static void step_head(struct calc *c) {
  double top = top_head(c->job);
  for (long step = 1; step <= MAX_STEPS; step++) {
    double head = top - step * c->head_step, flow = 0;
    for (size_t i = 0; i < c->job->pump_count; i++) flow += flow_at(&c->job->pumps[i], head);
    if (pipe_head(c, flow) >= head) {
      answer(c, flow);
      return;
    }
  }
}

struct pf_result pf_solve(const struct pf_job *job) {
  struct calc c = {
    .job = job,
    .lift = job->lift,
    .friction = job->loss / (job->at_flow * job->at_flow),
    .flow_step = FLOW_STEP,
    .head_step = HEAD_STEP,
  };

  if (job->arrangement == PF_PARALLEL) step_head(&c);
  else step_flow(&c);
  return c.result;
}
