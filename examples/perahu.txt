# A perahu (a sailboat), drawn on two devices that lose touch.
canvas 7 7
devices phone tablet
faults loss 30 duplicate 10 delay 4 crash 5

phone paint 1,2:5,2 6,1:6,7      # the mast and the deck
sync

phone offline
phone paint 1,3 2,4 3,5 4,3:4,6  # the sail's outline
phone fill 3,3
tablet rotate right
tablet paint 2,1:6,1             # the hull, which is now on the left
tablet crop 1,1:7,6              # cuts off the top of the mast
tablet rotate left
tablet flip horizontal
tablet crash

tablet restart
phone online
sync
