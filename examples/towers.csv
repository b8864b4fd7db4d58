phase,unit,area,status
North,1,70,new
North,2,105,new
South,1,70,planned
South,2,95,planned
South,3,95,planned
West,,300,unbuilt
