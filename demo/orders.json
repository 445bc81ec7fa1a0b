{
  "orders": [
    {"id": "A", "width_mm": 600, "height_mm": 900, "glass": ["4 clear", "4 low-e"]},
    {"id": "B", "width_mm": 1200, "height_mm": 1400, "glass": ["6 low-e", "4 clear", "6 low-e"]},
    {"id": "C", "width_mm": 450, "height_mm": 450, "glass": ["4 frosted", "4 low-e"]},
    {"id": "D", "width_mm": 900, "height_mm": 2100, "glass": ["6 clear", "6 clear", "6 low-e"]}
  ]
}
