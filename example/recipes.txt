# What goes into one batch. Water isn't counted, so it's left out, and the yields allow for it.

syrup Sugar syrup yields 5.8 kg
  3 kg Sugar
  600 g Dextrose

base White base yields 19.4 kg
  13.4 kg Milk
  2.4 kg Cream
  3.4 kg Sugar syrup
  720 g Milk powder
  80 g Carob flour

flavor Pistachio
  4500 g White base
  500 g Pistachio paste

flavor Hazelnut
  4550 g White base
  450 g Hazelnut paste

flavor Almond
  4400 g White base
  600 g Almond paste

flavor Chocolate
  4300 g White base
  350 g Cocoa
  350 g Sugar syrup

flavor Ricotta
  3200 g White base
  1500 g Ricotta
  300 g Sugar

flavor Lemon
  2200 g Sugar syrup
  1300 g Lemon juice
  20 g Carob flour
