item,pack_size,minimum,depot_code,name
gloves,100,,MS0412,Examination gloves
gauze,50,,MS0077,Gauze dressings 10 cm
syringes,100,,,Syringes 5 ml
splints,1,4,,Arm splints
