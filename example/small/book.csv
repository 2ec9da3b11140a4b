date,recipe,batches
2027-01-04,White base,2
2027-01-04,Pistachio,2
