{
  "air": [
    {"hour":  3, "celsius": 26,   "humidity_percent": 90},
    {"hour":  6, "celsius": 25.5, "humidity_percent": 92},
    {"hour":  8, "celsius": 27,   "humidity_percent": 86},
    {"hour": 10, "celsius": 29.5, "humidity_percent": 74},
    {"hour": 12, "celsius": 31.5, "humidity_percent": 65},
    {"hour": 14, "celsius": 32.5, "humidity_percent": 61},
    {"hour": 16, "celsius": 32,   "humidity_percent": 64},
    {"hour": 18, "celsius": 30,   "humidity_percent": 72},
    {"hour": 20, "celsius": 28,   "humidity_percent": 82},
    {"hour": 23, "celsius": 27,   "humidity_percent": 87}
  ],
  "shelves": [
    {
      "name": "Rail", "room": 2,
      "light":  [0,   0,   200, 700, 1600, 2000, 1500, 400, 0,   0],
      "breeze": [0.5, 0.4, 0.6, 1.0, 1.3,  1.5,  1.4,  1.0, 0.7, 0.6]
    },
    {
      "name": "Middle", "room": 3,
      "light":  [0,   0,   100, 300, 600,  1000, 1100, 300, 0,   0],
      "breeze": [0.3, 0.2, 0.3, 0.5, 0.6,  0.7,  0.7,  0.5, 0.4, 0.3]
    },
    {
      "name": "Wall", "room": 2,
      "light":  [0,   0,   50,  130, 220,  320,  380,  150, 0,   0],
      "breeze": [0.1, 0.1, 0.1, 0.2, 0.2,  0.3,  0.3,  0.2, 0.1, 0.1]
    }
  ],
  "cloths": [
    {"name": "30% white", "shade_percent": 30},
    {"name": "50% green", "shade_percent": 50},
    {"name": "70% black", "shade_percent": 70, "breeze_cut_percent": 45}
  ],
  "plants": [
    {"name": "Vanda Miss Joaquim", "pathway": "cam", "limit_celsius": 43, "leaf_width_cm": 0.6, "leaf_area_cm2": 350, "capacity": 45},
    {"name": "Dendrobium Sonia",   "pathway": "cam", "limit_celsius": 40, "leaf_width_cm": 4,   "leaf_area_cm2": 500, "capacity": 30},
    {"name": "Cattleya",           "pathway": "cam", "limit_celsius": 38, "leaf_width_cm": 6,   "leaf_area_cm2": 450, "capacity": 22},
    {"name": "Spathoglottis",      "pathway": "c3",  "limit_celsius": 39, "leaf_width_cm": 6,   "leaf_area_cm2": 900, "capacity": 35},
    {"name": "Golden Shower",      "pathway": "c3",  "limit_celsius": 37, "leaf_width_cm": 3,   "leaf_area_cm2": 400, "capacity": 22},
    {"name": "Phalaenopsis",       "pathway": "cam", "limit_celsius": 35, "leaf_width_cm": 8,   "leaf_area_cm2": 400, "capacity": 14},
    {"name": "Jewel orchid",       "pathway": "c3",  "limit_celsius": 34, "leaf_width_cm": 3.5, "leaf_area_cm2": 150, "capacity": 10, "absorptance": 0.7},
    {"name": "Masdevallia",        "pathway": "c3",  "limit_celsius": 28, "leaf_width_cm": 2,   "leaf_area_cm2": 120, "capacity": 12, "enzyme_peak_celsius": 24}
  ],
  "days": [
    {"name": "Monsoon", "days_per_year": 90, "warmer_by_celsius": -3, "light_percent": 40},
    {
      "name": "June sun", "days_per_year": 60,
      "shelves": [{"name": "Middle", "light": [0, 0, 300, 900, 1100, 700, 400, 100, 0, 0]}]
    },
    {"name": "Heatwave", "days_per_year": 5, "warmer_by_celsius": 1, "breeze_percent": 70, "cloth": "70% black"}
  ]
}
