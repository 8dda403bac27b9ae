{"last_night":5,"entries":[[5,{"moves":[{"lay":[0,1]},{"lay":[3,2]},{"lay":[1,3]},{"lay":[2,4]},{"dream":5},{"lay":[0,0]},{"lay":[4,1]},{"lay":[5,2]},{"lay":[2,3]},{"lay":[3,4]}],"stars":0}]]}
