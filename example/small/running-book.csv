date,recipe,batches
2026-08-14,Watermelon,3
2027-01-03,Pistachio,1
2027-01-04,White base,2
2027-01-04,Pistachio,2
2027-01-11,Pistachio,4
