{
  "truck": {"length_cm": 200, "width_cm": 160, "height_cm": 170, "max_load_kg": 600},
  "stops": ["Ames", "Boone"],
  "items": [
    {"name": "washer", "stop": "Boone", "length_cm": 60, "width_cm": 60, "height_cm": 85,
     "weight_kg": 70, "max_pressure_kg_m2": 300},
    {"name": "book carton", "stop": "Boone", "count": 3, "length_cm": 45, "width_cm": 35,
     "height_cm": 35, "weight_kg": 18, "max_pressure_kg_m2": 250},
    {"name": "sofa", "stop": "Ames", "length_cm": 165, "width_cm": 90, "height_cm": 80,
     "weight_kg": 45, "max_pressure_kg_m2": 60, "orientations": ["upright", "on_end"]},
    {"name": "glassware", "stop": "Ames", "length_cm": 50, "width_cm": 40, "height_cm": 30,
     "weight_kg": 6.5, "max_pressure_kg_m2": 0},
    {"name": "wardrobe", "stop": "Ames", "length_cm": 100, "width_cm": 60, "height_cm": 195,
     "weight_kg": 60, "max_pressure_kg_m2": 100}
  ]
}
