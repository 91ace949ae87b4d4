set,stamp,description,perforation,watermark,optional
One of each design,GB 1,1d black,,,
One of each design,GB 17,1d red-brown,,,
One of each design,GB 43,1d rose-red,,,
One of each design,GB 48,½d rose-red,,,
Perforated reds,GB 17,1d red-brown,16,Small Crown,
Perforated reds,GB 43,1d rose-red,14,Large Crown,
Perforated reds,GB 48,½d rose-red,14,Half Penny,
Perforated reds,GB 43,1d rose-red,14,Large Crown inverted,yes
First issue,GB 2,2d blue,imperf,Small Crown,
