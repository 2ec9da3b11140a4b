base White base yields 9.7 kg
  8 kg Milk
  2 kg Sugar
flavor Pistachio
  4500 g White base
  500 g Pistachio paste
