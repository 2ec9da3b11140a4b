Base (grams)  Opening  Delivered    Made   Drawn  Closing
White base      6,000          0  53,700  45,300   14,400  3 batches in the book
Sugar syrup     1,500          0  16,611  14,861    3,250  3 batches in the book

Ingredient (grams)  Counted  Recorded     Gap
Milk                 40,300    37,092  +3,208  short
Cream                 7,220     6,643    +577  short
Sugar                 9,320     8,892    +428  short
Dextrose              1,800     1,718     +82  short
Milk powder           2,165     1,993    +172  short
Carob flour             282       261     +21  short
Pistachio paste       2,515     1,500  +1,015  short
Hazelnut paste          452       900    -448  over
Almond paste            905       900      +5
Cocoa                 1,095     1,050     +45  short
Ricotta               1,500     1,500       0
Lemon juice           2,610     2,600     +10

Best explanation
A. 1 batch of Pistachio written down as Hazelnut (see 2027-01-05, 2027-01-07)
B. 1 batch of Pistachio made but not written down
Ingredient (grams)  Recorded     A       B  Remainder  Counted
Milk                  37,092   -35  +3,108       +135   40,300
Cream                  6,643    -6    +557        +26    7,220
Sugar                  8,892    -5    +408        +25    9,320
Dextrose               1,718    -1     +82         +1    1,800
Milk powder            1,993    -2    +167         +7    2,165
Carob flour              261     0     +19         +2      282
Pistachio paste        1,500  +500    +500        +15    2,515
Hazelnut paste           900  -450       0         +2      452
Cocoa                  1,050     0       0        +45    1,095  short
Still unexplained: Cocoa 45 g short.

Explanation 2
A. 1 batch of Hazelnut made with Pistachio paste in place of Hazelnut paste (see 2027-01-05, 2027-01-07)
B. 1 batch of Pistachio made but not written down
Ingredient (grams)  Recorded     A       B  Remainder  Counted
Milk                  37,092     0  +3,108       +100   40,300
Cream                  6,643     0    +557        +20    7,220
Sugar                  8,892     0    +408        +20    9,320
Dextrose               1,718     0     +82          0    1,800
Milk powder            1,993     0    +167         +5    2,165
Carob flour              261     0     +19         +2      282
Pistachio paste        1,500  +450    +500        +65    2,515  short
Hazelnut paste           900  -450       0         +2      452
Cocoa                  1,050     0       0        +45    1,095  short
Still unexplained: Pistachio paste 65 g short, Cocoa 45 g short.

Explanation 3
A. 1 batch of Pistachio written down as Hazelnut (see 2027-01-05, 2027-01-07)
B. 0.24 batches of White base (4,656 g) gone, but not into any written flavor
Ingredient (grams)  Recorded     A       B  Remainder  Counted
Milk                  37,092   -35  +3,216        +27   40,300
Cream                  6,643    -6    +576         +7    7,220
Sugar                  8,892    -5    +422        +11    9,320
Dextrose               1,718    -1     +84         -1    1,800
Milk powder            1,993    -2    +173         +1    2,165
Carob flour              261     0     +19         +2      282
Pistachio paste        1,500  +500       0       +515    2,515  short
Hazelnut paste           900  -450       0         +2      452
Cocoa                  1,050     0       0        +45    1,095  short
Still unexplained: Pistachio paste 515 g short, Cocoa 45 g short.
