date,recipe,batches
2027-01-04,Sugar syrup,2
2027-01-04,White base,1
2027-01-04,Pistachio,2
2027-01-04,Chocolate,1
2027-01-05,Hazelnut,1
2027-01-05,Lemon,2
2027-01-05,Ricotta,1
2027-01-06,Sugar syrup,1
2027-01-06,White base,2
2027-01-06,Pistachio,1
2027-01-06,Almond,1.5
2027-01-07,Hazelnut,1
2027-01-07,Chocolate,2
