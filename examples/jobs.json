[
  {
    "name": "Town main",
    "site": "Waterworks",
    "pumps": [
      {"model": "RS-400", "curve": [{"flow": 0, "head": 48}, {"flow": 200, "head": 45}, {"flow": 400, "head": 38}, {"flow": 600, "head": 24}]}
    ],
    "pipes": {"lift": 18, "loss": 16, "at_flow": 400},
    "saved_flow": 430
  },
  {
    "name": "Hilltop tank",
    "pumps": [
      {"model": "RS-150", "curve": [{"flow": 0, "head": 32}, {"flow": 100, "head": 29}, {"flow": 200, "head": 22}, {"flow": 260, "head": 15}]}
    ],
    "pipes": {"lift": 34, "loss": 6, "at_flow": 150}
  },
  {
    "name": "Chlorine dosing",
    "site": "Waterworks",
    "pumps": [
      {"model": "D-8", "curve": [{"flow": 0, "head": 25}, {"flow": 10, "head": 22}, {"flow": 20, "head": 12}]}
    ],
    "pipes": {"lift": 12, "loss": 6, "at_flow": 12}
  },
  {
    "name": "School boiler feed",
    "pumps": [
      {"model": "RS-150", "curve": [{"flow": 0, "head": 32}, {"flow": 100, "head": 29}, {"flow": 200, "head": 22}, {"flow": 260, "head": 15}]}
    ],
    "pipes": {"lift": 14, "loss": 9, "at_flow": 140}
  },
  {
    "name": "Reservoir duty and standby",
    "site": "Waterworks",
    "arrangement": "parallel",
    "pumps": [
      {"model": "RS-400", "curve": [{"flow": 0, "head": 48}, {"flow": 200, "head": 45}, {"flow": 400, "head": 38}, {"flow": 600, "head": 24}]},
      {"model": "RS-60", "curve": [{"flow": 0, "head": 22}, {"flow": 40, "head": 20}, {"flow": 80, "head": 14}, {"flow": 110, "head": 6}]}
    ],
    "pipes": {"lift": 26, "loss": 9, "at_flow": 400},
    "saved_flow": 427
  },
  {
    "name": "Dock drainage",
    "site": "Canal Basin",
    "arrangement": "parallel",
    "pumps": [
      {"model": "MF-900", "curve": [{"flow": 0, "head": 12}, {"flow": 600, "head": 11.2}, {"flow": 1200, "head": 7}]},
      {"model": "MF-700", "curve": [{"flow": 0, "head": 11.8}, {"flow": 500, "head": 11}, {"flow": 900, "head": 7.5}]}
    ],
    "pipes": {"lift": 9.5, "loss": 1.5, "at_flow": 700}
  },
  {
    "name": "Cooling loop pair",
    "arrangement": "parallel",
    "pumps": [
      {"model": "RS-400", "curve": [{"flow": 0, "head": 48}, {"flow": 200, "head": 45}, {"flow": 400, "head": 38}, {"flow": 600, "head": 24}]},
      {"model": "RS-400", "curve": [{"flow": 0, "head": 48}, {"flow": 200, "head": 45}, {"flow": 400, "head": 38}, {"flow": 600, "head": 24}]}
    ],
    "pipes": {"lift": 20, "loss": 17, "at_flow": 800}
  },
  {
    "name": "Quarry booster",
    "arrangement": "series",
    "pumps": [
      {"model": "RS-400", "curve": [{"flow": 0, "head": 48}, {"flow": 200, "head": 45}, {"flow": 400, "head": 38}, {"flow": 600, "head": 24}]},
      {"model": "RS-400", "curve": [{"flow": 0, "head": 48}, {"flow": 200, "head": 45}, {"flow": 400, "head": 38}, {"flow": 600, "head": 24}]}
    ],
    "pipes": {"lift": 55, "loss": 20, "at_flow": 400}
  },
  {
    "name": "Flood bypass",
    "pumps": [
      {"model": "RS-400", "curve": [{"flow": 0, "head": 48}, {"flow": 200, "head": 45}, {"flow": 400, "head": 38}, {"flow": 600, "head": 24}]}
    ],
    "pipes": {"lift": 4, "loss": 6, "at_flow": 500}
  },
  {
    "name": "Laundry return",
    "site": "Old Town",
    "celsius": 88,
    "pumps": [
      {"model": "RS-400", "curve": [{"flow": 0, "head": 48}, {"flow": 200, "head": 45}, {"flow": 400, "head": 38}, {"flow": 600, "head": 24}]}
    ],
    "pipes": {"lift": 15, "loss": 20, "at_flow": 400}
  },
  {
    "name": "Dye works rinse",
    "site": "Old Town",
    "celsius": 82,
    "pumps": [
      {"model": "RS-150", "curve": [{"flow": 0, "head": 32}, {"flow": 100, "head": 29}, {"flow": 200, "head": 22}, {"flow": 260, "head": 15}]}
    ],
    "pipes": {"lift": 12, "loss": 10, "at_flow": 150}
  },
  {
    "name": "Canal Street",
    "site": "Canal Basin",
    "pumps": [
      {"model": "RS-400", "curve": [{"flow": 0, "head": 48}, {"flow": 200, "head": 45}, {"flow": 400, "head": 38}, {"flow": 600, "head": 24}]}
    ],
    "pipes": {"lift": 20, "loss": 15, "at_flow": 400, "age_years": 27}
  },
  {
    "name": "Victorian main",
    "site": "Old Town",
    "pumps": [
      {"model": "RS-400", "curve": [{"flow": 0, "head": 48}, {"flow": 200, "head": 45}, {"flow": 400, "head": 38}, {"flow": 600, "head": 24}]}
    ],
    "pipes": {"lift": 16, "loss": 22, "at_flow": 400, "age_years": 70}
  },
  {
    "name": "Mill Lane lift",
    "site": "Mill Lane",
    "pumps": [
      {"model": "RS-400", "curve": [{"flow": 0, "head": 48}, {"flow": 200, "head": 45}, {"flow": 400, "head": 38}, {"flow": 600, "head": 24}]}
    ],
    "pipes": {"lift": 38, "loss": 4, "at_flow": 300}
  },
  {
    "name": "Farm irrigation",
    "arrangement": "series",
    "pumps": [
      {"model": "RS-400", "curve": [{"flow": 0, "head": 48}, {"flow": 200, "head": 45}, {"flow": 400, "head": 38}, {"flow": 600, "head": 24}]},
      {"model": "RS-150", "curve": [{"flow": 0, "head": 32}, {"flow": 100, "head": 29}, {"flow": 200, "head": 22}, {"flow": 260, "head": 15}]}
    ],
    "pipes": {"lift": 40, "loss": 14, "at_flow": 200}
  }
]
