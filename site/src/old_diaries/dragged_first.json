{"last_night":1,"entries":[[1,{"moves":[{"lift":0},{"lay":[1,0]},{"lay":[2,1]},{"lay":[3,2]},{"lift":0},{"lay":[1,2]},{"lay":[3,0]},{"whisper":3},{"lift":3}],"stars":0}]],"on_time":[]}
