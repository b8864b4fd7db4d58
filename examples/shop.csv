phase,unit,kind,area
A,1,apartment,50
A,2,apartment,50
A,3,apartment,50
A,4,apartment,50
A,S1,shop,100
