{
  "title": "Harbour Pullover",
  "sizes": ["S", "M", "L"],
  "gauge": {"stitches": 20, "rows": 28},
  "pieces": [
    {"name": "body", "instructions": [
      {"do": "cast_on", "id": "body-start", "text": "Make a front and a back.", "stitches": [90, 98, 106]},
      {"do": "work", "id": "hem", "text": "K2, *p2, k2* to end.", "rows": [14, 14, 14],
       "across": {"multiple": [4, 4, 4], "plus": [2, 2, 2]}},
      {"do": "work", "id": "side", "rows": [84, 84, 90]},
      {"do": "work", "id": "armhole", "rows": [42, 49, 56]},
      {"do": "bind_off", "id": "shoulders"}
    ]},
    {"name": "sleeve", "instructions": [
      {"do": "cast_on", "id": "sleeve-start", "stitches": [40, 44, 48]},
      {"do": "work", "id": "cuff", "rows": [14, 14, 14],
       "across": {"multiple": [4, 4, 4], "plus": [0, 0, 0]}},
      {"do": "repeat", "id": "taper", "until": [60, 70, 80], "group": [
        {"id": "widen", "text": "Make one at each end.", "rows": [1, 1, 1], "increase": [2, 2, 2]},
        {"id": "even", "rows": [9, 7, 5]}
      ]},
      {"do": "bind_off", "id": "sleeve-top"}
    ]}
  ],
  "seams": [
    {"id": "set-in", "text": "Sew each sleeve to the front and back armholes.",
     "edge": ["sleeve-top"], "to": ["armhole", "armhole"]}
  ]
}
