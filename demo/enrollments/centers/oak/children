{"children": [
  {"id": "c7", "born": "2026-06-02", "bookings": [
    {"center": "elm", "room": "babies", "days": ["tue", "thu"], "first_day": "2026-12-01"},
    {"center": "oak", "days": ["tue", "thu", "fri"], "first_day": "2027-04-06", "transfer_from": "elm"}]},
  {"id": "c8", "born": "2026-04-11", "bookings": [
    {"center": "oak", "room": "little", "days": ["mon", "tue", "wed", "thu", "fri"], "first_day": "2026-10-05"}]},
  {"id": "c9", "born": "2027-02-01", "bookings": [
    {"center": "oak", "days": ["mon", "wed", "fri"], "first_day": "2027-06-07"}]}
]}
