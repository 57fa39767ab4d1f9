date,length
2026-12-10,50
2027-01-10,54.5
2027-03-10,61
2027-06-10,67
2027-09-10,71.5
2027-12-10,75.5
2028-02-29,78
