{"last_night":1,"entries":[[1,{"moves":[{"lay":[1,0]},{"lay":[2,1]},{"lay":[3,2]},{"lay":[4,3]},{"lay":[0,4]},{"dream":5},{"lay":[7,0]},{"lay":[4,1]},{"lay":[5,2]},{"lay":[2,3]},{"dream":4},{"lay":[0,0]},{"lay":[1,1]},{"lay":[4,3]},{"dream":2},{"lay":[4,0]},{"lay":[1,1]},{"lay":[2,2]},{"carry":1},"abandon",{"whisper":4},{"dream":4},{"lay":[0,0]},{"lay":[1,1]},{"lay":[4,3]},{"dream":2},{"lay":[4,0]},{"lay":[1,1]},{"lay":[2,2]},{"carry":1},{"carry":3},"clear",{"lay":[7,0]},{"lay":[8,1]},{"lay":[3,2]},{"lift":2},{"whisper":2}],"stars":0}]]}
