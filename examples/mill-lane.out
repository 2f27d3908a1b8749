== Mill Lane: 0 m to 29 m (29 m usable) ==

Cars on open curb  Chance
                3   4.85%  ##
                4  64.19%  ##########################
                5  30.96%  ############

On average           Cars  Occupied  Wasted  Bays for van (20%)
open curb            4.26   23.55 m  5.45 m
1 x 7 m + 4 x 5.5 m  5.00   26.87 m  2.13 m  1 of 5
5 x 5.5 m            5.00   26.62 m  2.38 m  0 of 5, too few
4 x 7 m              4.00   22.30 m  6.70 m  4 of 4

Recommended: paint 1 x 7 m + 4 x 5.5 m

== Mill Lane: 33.5 m to 61 m (27.5 m usable) ==

Cars on open curb  Chance
                2  <0.01%
                3  11.60%  #####
                4  74.44%  ##############################
                5  13.96%  ######

On average           Cars  Occupied   Wasted  Bays for van (20%)
open curb            4.02   22.23 m   5.27 m
3 x 7 m + 1 x 5.5 m  4.00   22.05 m   5.45 m  3 of 4
5 x 5.5 m            5.00   26.62 m   0.88 m  0 of 5, too few
3 x 7 m              3.00   16.72 m  10.78 m  3 of 3

Recommended: open curb, as no layout both meets the required shares and parks more

== Whole street: 2 stretches (56.5 m usable) ==

Cars on open curb  Chance
                5  <0.01%
                6   0.56%
                7  11.05%  ####
                8  52.05%  #####################
                9  32.01%  #############
               10   4.32%  ##

On average      Cars  Occupied   Wasted
open curb       8.28   45.78 m  10.72 m
as recommended  9.02   49.10 m   7.40 m
