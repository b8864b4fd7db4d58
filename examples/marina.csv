phase,unit,kind,area,balcony,status,shares
Creek,101,apartment,80,10,registered,4250
Creek,102,apartment,120,15,registered,6375
Marina,G1,shop,150,,new,
Marina,101,apartment,72.5,8,new,
Marina,201,apartment,72.5,8,new,
Marina,301,apartment,72.5,8,new,
Marina,102,apartment,110,14.5,new,
Marina,202,apartment,110,14.5,new,
Dunes,,apartment,900,120,unbuilt,
Dunes,,shop,160,,unbuilt,
