// Answers the port in old_routine.stet, by handing the job to legacy/pumpflow.c.
// files: legacy
// cc: -Ilegacy -ffp-contract=off legacy/pumpflow.c -lm
#include <math.h>
#include <stdlib.h>
#include "pumpflow.h"
#include "stet.h"

// A Decimal crosses as a count of its last place. These follow the types in jobs.stet.
#define FLOW_UNITS 1e3
#define HEAD_UNITS 1e6
#define CELSIUS_UNITS 1e1

static const enum pf_exception exception_bits[] = {
  [Exception_dead_head] = PF_DEAD_HEAD,
  [Exception_small_pump] = PF_SMALL_PUMP,
  [Exception_last_step] = PF_LAST_STEP,
  [Exception_check_valve] = PF_CHECK_VALVE,
  [Exception_flat_curve] = PF_FLAT_CURVE,
  [Exception_twin_pumps] = PF_TWIN_PUMPS,
  [Exception_end_of_curve] = PF_END_OF_CURVE,
  [Exception_old_pipe] = PF_OLD_PIPE,
  [Exception_cold_glycol] = PF_COLD_GLYCOL,
  [Exception_mill_lane] = PF_MILL_LANE,
  [Exception_hot_water] = PF_HOT_WATER,
  [Exception_kx200] = PF_KX200,
};

static enum pf_arrangement convert_arrangement(Arrangement arrangement) {
  switch (arrangement) {
    case Arrangement_single: return PF_SINGLE;
    case Arrangement_parallel: return PF_PARALLEL;
    case Arrangement_series: return PF_SERIES;
  }
  abort();
}

static enum pf_fluid convert_fluid(Fluid fluid) {
  switch (fluid) {
    case Fluid_water: return PF_WATER;
    case Fluid_glycol: return PF_GLYCOL;
  }
  abort();
}

// A Name has no zero byte inside, so a model or a site can be used as a C string.
static struct pf_pump convert_pump(Pump pump) {
  struct pf_point *curve = stet_allocate(pump.curve.size * sizeof *curve);
  for (size_t i = 0; i < pump.curve.size; i++) {
    Point point = pump.curve.data[i];
    curve[i] = (struct pf_point){point.flow.units / FLOW_UNITS, point.head.units / HEAD_UNITS};
  }
  return (struct pf_pump){.model = pump.model.data, .curve = curve, .points = pump.curve.size};
}

static struct pf_job convert_job(Job job) {
  struct pf_pump *pumps = stet_allocate(job.pumps.size * sizeof *pumps);
  for (size_t i = 0; i < job.pumps.size; i++) pumps[i] = convert_pump(job.pumps.data[i]);
  return (struct pf_job){
    .arrangement = convert_arrangement(job.arrangement),
    .pumps = pumps,
    .pump_count = job.pumps.size,
    .lift = job.pipes.lift.units / HEAD_UNITS,
    .loss = job.pipes.loss.units / HEAD_UNITS,
    .at_flow = job.pipes.at_flow.units / FLOW_UNITS,
    .pipe_age_years = job.pipes.age_years,
    .site = job.site.data,
    .fluid = convert_fluid(job.fluid),
    .celsius = job.celsius.units / CELSIUS_UNITS,
  };
}

// A line that's carried far past the end of a curve can give a flow that no Decimal holds.
static CubicMetersPerHourOrNone convert_flow(struct pf_result result) {
  double units = result.flow * FLOW_UNITS;
  if (!result.solved || fabs(units) >= 0x1p63) return (CubicMetersPerHourOrNone){.is_some = false};
  return (CubicMetersPerHourOrNone){.is_some = true, .value = {llround(units)}};
}

static Run old_routine_run(Job job, ExceptionList switched_off) {
  unsigned off_bits = 0;
  for (size_t i = 0; i < switched_off.size; i++) off_bits |= exception_bits[switched_off.data[i]];

  struct pf_job converted = convert_job(job);
  struct pf_result result = pf_solve(&converted, off_bits);

  Run run = {.flow = convert_flow(result)};
  for (size_t i = 0; i < sizeof exception_bits / sizeof *exception_bits; i++) {
    if (result.fired & exception_bits[i]) stet_push(&run.fired, (Exception)i);
  }
  return run;
}
