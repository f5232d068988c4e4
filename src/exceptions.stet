// The exceptions that the engineer added to his routine by hand. The code for each is in
// legacy/pumpflow.c, and the summaries here say what that code does.
import json { Json }

pub table Exception | summary: Str {
  dead_head         | "Answers zero if the lift is at least the pumps' head at zero flow."
  small_pump        | "Steps by 0.1 m3/h instead of 5 if a pump's curve ends below 50 m3/h."
  last_step         | "Interpolates within the last step of flow if it took fewer than 50 steps."
  check_valve       | "Stops a parallel pump from running backward when the others overpower it."
  flat_curve        | "Steps by 5 mm of head instead of 100 if a parallel pump's curve starts flat."
  twin_pumps        | "Solves identical parallel pumps as one pump, and multiplies its flow."
  end_of_curve      | "Holds the flow at the end of the pumps' curves if the crossing is beyond it."
  old_pipe          | "Adds 1.5% to the friction for each year that the pipes are older than 25."
  cold_glycol       | "Adds 35% to the friction for glycol below 5 C."
  mill_lane         | "Adds 1.8 m to the lift at the site named Mill Lane."
  hot_water         | "Takes 8% off the flow for water at 80 C or more."
  kx200             | "Holds the flow at 120 m3/h if any pump's model is KX-200."
}

pub Exception is Json { casing = :kebab }

// The name as it's written on the command line, such as dead-head.
pub fn Exception.label(self) -> Text { @name.replace("_", "-") }

// "The five" are the exceptions for which the new solver has nothing of its own.
pub spec fn is_one_of_five(exception: Exception) -> Bool {
  exception is :old_pipe | :cold_glycol | :mill_lane | :hot_water | :kx200
}

pub fn Exception.is_one_of_five(self) -> Bool {
  claim result == is_one_of_five(self)

  self is :old_pipe | :cold_glycol | :mill_lane | :hot_water | :kx200
}
