bag,kind,count,maker,label,season,note
Priya,bodysuit,6,Little Wren,newborn,any,white
Priya,sleepsuit,5,Little Wren,newborn,any,
Priya,bodysuit,3,Petit Lune,1 month,any,wrap front
Priya,warm hat,1,Little Wren,0-3 months,cold,knitted
Priya,cardigan,1,Little Wren,0-3 months,cold,yellow
Priya,romper,2,Little Wren,0-3 months,summer,lemons
Tom and Ana,bodysuit,5,Little Wren,0-3 months,any,stripes
Tom and Ana,bodysuit,2,Petit Lune,3 months,any,
Tom and Ana,sleepsuit,5,Maple,3 months,any,zipped
Tom and Ana,snowsuit,1,Nordvik,62,winter,bear ears
Tom and Ana,trousers,3,Nordvik,62,any,
Tom and Ana,sun hat,1,Petit Lune,3 months,warm,
Cousin Jo,bodysuit,7,Little Wren,3-6 months,any,
Cousin Jo,sleepsuit,5,Petit Lune,6 months,any,stars
Cousin Jo,cardigan,2,Petit Lune,6 months,cold,
Cousin Jo,trousers,3,Little Wren,3-6 months,any,
Cousin Jo,snowsuit,1,Maple,6 months,winter,red
Next door,romper,3,Nordvik,68,summer,sailboats
Next door,sun hat,1,Little Wren,3-6 months,warm,
Next door,swimsuit,1,Maple,9 months,summer,
Next door,sleepsuit,3,Maple,9 months,any,
Next door,warm hat,2,Maple,6 months,winter,fleece
Marek,bodysuit,7,Little Wren,6-9 months,any,
Marek,sleepsuit,2,Little Wren,6-9 months,any,foxes
Marek,trousers,4,Nordvik,74,any,
Marek,sun hat,1,Nordvik,74,warm,neck flap
Marek,jacket,1,Nordvik,74,spring+autumn,quilted
Book club,bodysuit,4,Petit Lune,12 months,any,
Book club,sleepsuit,5,Petit Lune,12 months,any,velour
Book club,cardigan,2,Little Wren,9-12 months,cold,cable knit
Book club,warm hat,1,Little Wren,9-12 months,cold,bobble
Book club,romper,3,Petit Lune,12 months,summer,linen
Aunt Bea,bodysuit,7,Nordvik,80,any,
Aunt Bea,sleepsuit,4,Nordvik,80,any,
Aunt Bea,trousers,3,Nordvik,80,any,corduroy
Aunt Bea,snowsuit,1,Nordvik,80,winter,navy
Sam from work,romper,2,Maple,24 months,summer,
Sam from work,jacket,1,Nordvik,86,spring+autumn,raincoat
Sam from work,sleepsuit,3,Maple,24 months,any,dinosaurs
