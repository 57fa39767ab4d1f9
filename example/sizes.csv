maker,label,from,to
Little Wren,newborn,,56
Little Wren,0-3 months,55,62
Little Wren,3-6 months,61,68
Little Wren,6-9 months,67,73
Little Wren,9-12 months,72,80
Petit Lune,1 month,,53
Petit Lune,3 months,54,60
Petit Lune,6 months,60,67
Petit Lune,12 months,71,75
Nordvik,62,56,62
Nordvik,68,62,68
Nordvik,74,68,74
Nordvik,80,74,80
Nordvik,86,80,86
Maple,3 months,21.5 in,24 in
Maple,6 months,24 in,26.5 in
Maple,9 months,26 in,28.5 in
Maple,24 months,32 in,34 in
