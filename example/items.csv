item,pack_size,minimum,name
gloves,100,,Examination gloves
gauze,50,,Gauze dressings 10 cm
syringes,100,,Syringes 5 ml
splints,1,4,Arm splints
