stamp,perforation,watermark,quantity,notes
GB 1,imperf,Small Crown,1,four margins
GB 17,16,Small Crown,1,
GB 43,14,Large Crown,2,
GB 48,14,?,1,still on its envelope
