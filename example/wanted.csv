kind,count,season
bodysuit,7,any
sleepsuit,5,any
trousers,3,any
cardigan,2,cold
warm hat,1,cold
snowsuit,1,winter
romper,3,summer
sun hat,1,warm
