date,item,amount,reason
2027-01-04,Pistachio paste,100,cannoli
2027-01-05,White base,6 kg,sour
2027-01-06,Pistachio paste,50 g,tasting
