// What the engineer has said about his exceptions, and which jobs each entry is about.
import json { Json }
import ./exceptions { Exception }
import ./jobs { Celsius, Flow, Fluid, Job, Lift, Name, Percent, Years }

pub type Increase = Percent where 0 <= it <= 1000
pub type Cut = Percent where 0 <= it <= 100

pub type Reason = Name where not it.is_empty(), "can't be empty"

// A condition that's left out holds for every job.
pub data Conditions {
  site: Name? = none,
  fluid: Fluid? = none,
  model: Name? = none,
  older_than: Years? = none,
  celsius_below: Celsius? = none,
  celsius_from: Celsius? = none,
}

pub data Explanation {
  exception: Exception,
  why: Reason,
  when: Conditions = Conditions {},
  add_lift: Lift? = none,
  add_loss: Increase? = none,
  add_loss_per_year: Increase? = none,
  cut_flow: Cut? = none,
  max_flow: Flow? = none,
}
  where one_if(add_lift)
        + one_if(add_loss)
        + one_if(add_loss_per_year)
        + one_if(cut_flow)
        + one_if(max_flow)
      <= 1, "can't have more than one correction",
    add_loss_per_year is none or when.older_than is not none, "add_loss_per_year needs older_than"

fn one_if<T>(given: T?) -> Int {
  if given is none { 0 } else { 1 }
}

// A null or an unknown field is refused, since a condition that was dropped would correct more jobs
// than he meant.
pub Conditions is Json { null_is_none = false }
pub Explanation is Json { null_is_none = false }

pub fn parse(source: [u8]) -> List<Explanation> { json.decode_strict<List<Explanation>>(source) }

// It's false for an entry that only records a reason.
pub fn Explanation.has_correction(self) -> Bool {
  // The claims about corrections call this too, so they wouldn't notice a slip here.
  claim result == (self != Explanation { exception: @exception, why: @why, when: @when })

  @add_lift is not none
    or @add_loss is not none
    or @add_loss_per_year is not none
    or @cut_flow is not none
    or @max_flow is not none
}

pub spec fn holds(when: Conditions, job: Job) -> Bool {
  (if when.site is some(site) { job.site == site })
    and (if when.fluid is some(fluid) { job.fluid == fluid })
    and (if when.model is some(model) {
      any pump in job.pumps { pump.model == model }
    })
    and (if when.older_than is some(years) { job.pipes.age_years > years })
    and (if when.celsius_below is some(limit) { job.celsius < limit })
    and (if when.celsius_from is some(limit) { job.celsius >= limit })
}

pub fn Conditions.hold_for(self, job: Job) -> Bool {
  claim result == holds(self, job)

  if @site is some(site) and job.site != site { return false }
  if @fluid is some(fluid) and job.fluid != fluid { return false }
  if @older_than is some(years) and job.pipes.age_years <= years { return false }
  if @celsius_below is some(limit) and job.celsius >= limit { return false }
  if @celsius_from is some(limit) and job.celsius < limit { return false }

  model = @model else return true
  job.pumps.any(pump => pump.model == model)
}
