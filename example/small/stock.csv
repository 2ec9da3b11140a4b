item,opening,delivered,closing
White base,0,,4400
Milk,12 kg,8 kg,4 kg
Sugar,7 kg,,3 kg
Pistachio paste,3500,,2350
