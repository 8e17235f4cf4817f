{"centers": [
  {"id": "elm", "name": "Elm Street", "location": {"latitude": 44.99, "longitude": -93.27},
   "leeway": {"early_weeks": 4, "late_weeks": 4}, "closed": ["2027-05-31"],
   "rooms": [
    {"id": "babies", "ages": {"from_months": 3, "under_months": 18}, "capacity": 4, "children_per_adult": 3,
     "staffing": [{"from": "2027-01-01", "adults": [1, 1, 1, 1, 1]}]},
    {"id": "toddlers", "ages": {"from_months": 18, "under_months": 36}, "capacity": 4, "children_per_adult": 5,
     "staffing": [{"from": "2027-01-01", "adults": [1, 1, 1, 1, 1]}]},
    {"id": "preschool", "ages": {"from_months": 36, "under_months": 60}, "capacity": 8, "children_per_adult": 10,
     "staffing": [{"from": "2027-01-01", "adults": [1, 1, 1, 1, 1]}]}]},
  {"id": "oak", "name": "Oak Park", "location": {"latitude": 44.95, "longitude": -93.24},
   "leeway": {"early_weeks": 2, "late_weeks": 0},
   "rooms": [
    {"id": "little", "ages": {"from_months": 3, "under_months": 24}, "capacity": 6, "children_per_adult": 3,
     "staffing": [{"from": "2027-01-01", "adults": [1, 1, 1, 1, 1]}, {"from": "2027-09-01", "adults": [2, 2, 2, 2, 2]}]},
    {"id": "big", "ages": {"from_months": 24, "under_months": 60}, "capacity": 8, "children_per_adult": 8,
     "staffing": [{"from": "2027-01-01", "adults": [1, 1, 1, 1, 1]}]}]}
]}
