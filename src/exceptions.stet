// The exceptions that the engineer added to his routine by hand. The code for each is in
// legacy/pumpflow.c, and the summaries here say what that code does.

pub table Exception | summary: Str {
  dead_head         | "Answers zero if the lift is at least the pumps' head at zero flow."
  small_pump        | "Steps by 0.1 m3/h instead of 5 if a pump's curve ends below 50 m3/h."
  last_step         | "Interpolates within the last step of flow if it took fewer than 50 steps."
  check_valve       | "Stops a parallel pump from running backward when the others overpower it."
  flat_curve        | "Steps by 5 mm of head instead of 100 if a parallel pump's curve starts flat."
  twin_pumps        | "Solves identical parallel pumps as one pump, and multiplies its flow."
  end_of_curve      | "Holds the flow at the end of the pumps' curves if the crossing is beyond it."
}
