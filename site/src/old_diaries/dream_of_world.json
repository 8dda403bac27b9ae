{"last_night":1,"entries":[[1,{"moves":[{"lay":[1,0]},{"lay":[2,1]},{"lay":[3,2]},{"lay":[4,3]},{"lay":[0,4]},{"dream":5}],"stars":0}]],"on_time":[]}
