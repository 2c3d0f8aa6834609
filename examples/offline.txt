canvas 3 4
devices phone tablet

phone offline
phone paint 1,1:1,4 2,1 2,3 3,1  # the phone draws on its own
tablet flip horizontal           # meanwhile the tablet mirrors the picture
tablet crop 1,1:2,4              # and cuts off its last row
phone online
sync
