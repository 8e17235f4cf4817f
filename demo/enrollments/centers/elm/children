{"children": [
  {"id": "c1", "born": "2025-11-10", "bookings": [
    {"center": "elm", "room": "babies", "days": ["mon", "tue", "wed"], "first_day": "2026-09-01"}]},
  {"id": "c2", "born": "2026-08-20", "bookings": [
    {"center": "elm", "room": "babies", "days": ["mon", "tue", "wed", "thu", "fri"], "first_day": "2027-01-04"}]},
  {"id": "c3", "born": "2025-05-03", "bookings": [
    {"center": "elm", "room": "toddlers", "days": ["mon", "tue", "wed", "thu", "fri"], "first_day": "2026-01-05"}]},
  {"id": "c4", "born": "2025-02-14", "bookings": [
    {"center": "elm", "room": "toddlers", "days": ["mon", "wed", "thu"], "first_day": "2025-09-01"}]},
  {"id": "c5", "born": "2024-12-01", "bookings": [
    {"center": "elm", "room": "toddlers", "days": ["mon", "tue"], "first_day": "2025-09-01"}]},
  {"id": "c6", "born": "2023-06-18", "bookings": [
    {"center": "elm", "room": "preschool", "days": ["mon", "tue", "wed", "thu", "fri"], "first_day": "2024-01-08", "last_day": "2028-08-25"}]},
  {"id": "c7", "born": "2026-06-02", "bookings": [
    {"center": "elm", "room": "babies", "days": ["tue", "thu"], "first_day": "2026-12-01"},
    {"center": "oak", "days": ["tue", "thu", "fri"], "first_day": "2027-04-06", "transfer_from": "elm"}]}
]}
