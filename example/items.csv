item,pack_size,minimum,monthly_use
gloves,100,,300
gauze,50,,
splints,1,4,
