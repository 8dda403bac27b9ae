{"last_night":1,"entries":[[7,{"moves":[{"lay":[2,1]},{"lay":[1,2]},{"lay":[0,4]},{"lay":[3,5]},{"dream":0},{"lay":[1,0]},{"lay":[2,1]},{"lay":[4,3]},{"lay":[3,4]},{"dream":2},{"lay":[0,0]},{"lay":[1,1]},{"lay":[5,3]},{"dream":2},{"lay":[0,0]},{"lay":[4,1]},{"lay":[3,2]},{"carry":2},{"carry":3},{"carry":3},{"dream":3},{"lay":[2,0]},{"lay":[3,1]},{"lay":[6,2]},{"lay":[4,3]},{"dream":4},{"lay":[6,1]},{"lay":[1,2]},{"lay":[3,3]},{"dream":0},{"lay":[5,0]},{"lay":[4,1]},{"lay":[1,2]},{"carry":0},{"carry":1},{"carry":0}],"stars":3}],[1,{"moves":[{"lay":[1,0]},{"lay":[2,1]},{"lay":[3,2]},{"lay":[4,3]},{"lay":[0,4]},{"dream":5}],"stars":0}]]}
