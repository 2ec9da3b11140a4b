item,opening,delivered,closing
White base,6 kg,,14.4 kg
Sugar syrup,1.5 kg,,3.25 kg
Milk,12 kg,48 kg,19.7 kg
Cream,4 kg,6 kg,2.78 kg
Sugar,25 kg,,15.68 kg
Dextrose,5 kg,,3.2 kg
Milk powder,4000,,1835
Carob flour,900,,618
Pistachio paste,3500,,985
Hazelnut paste,2000,,1548
Almond paste,2500,,1595
Cocoa,3000,,1905
Ricotta,0,2 kg,500
Lemon juice,1 kg,3 kg,1.39 kg
