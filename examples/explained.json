[
  {
    "exception": "old-pipe",
    "why": "Cast iron furs up.",
    "when": {"older_than": 25},
    "add_loss_per_year": 1.5
  },
  {
    "exception": "mill-lane",
    "why": "The survey put the tank 1.8 m too low.",
    "when": {"site": "Mill Lane"},
    "add_lift": 1.8
  },
  {
    "exception": "hot-water",
    "why": "The pumps cavitate.",
    "when": {"fluid": "water", "celsius_from": 80},
    "cut_flow": 8
  },
  {
    "exception": "end-of-curve",
    "why": "Nobody has measured a pump past the end of its datasheet."
  }
]
