dealer,stamp,perforation,watermark,quantity,price
Adams,GB 2,imperf,Small Crown,1,7.50
Adams,GB 17,16,Small Crown,1,9
Baker,GB 48,14,,1,3
Baker,GB 17,,,4,2
Baker,GB 48,14,Half Penny,1,12.50
