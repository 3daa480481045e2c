PARTIAL PLAN: 6 pieces loaded, 1 NOT LOADED.
The load weighs 175.5 kg of the 600 kg allowed, and fills 31% of the space.

NOT LOADED
Pieces  Item      Stop  Reason
1 of 1  wardrobe  Ames  it only fits the truck in an orientation that isn't allowed

LOADING ORDER
Cab, Left and Floor are the cm from the cab wall, the left wall (facing the cab) and the floor.
Size is in cm as placed: along the truck x across it x high.
#  Item         Stop   Cab  Left  Floor  Size           Way up   Rests on
1  washer       Boone    0     0      0  60 x 60 x 85   upright  floor
2  book carton  Boone    0    60      0  35 x 45 x 35   upright  floor
3  book carton  Boone    0   105      0  35 x 45 x 35   upright  floor
4  book carton  Boone    0    60     35  35 x 45 x 35   upright  #2
5  glassware    Ames     0     0     85  40 x 50 x 30   upright  #1
6  sofa         Ames    35    60      0  80 x 90 x 165  on end   floor

UNLOADING ORDER
1. Ames: #6 down to #5
2. Boone: #4 down to #1

PARTIAL PLAN: 6 pieces loaded, 1 NOT LOADED.
