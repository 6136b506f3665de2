id,climate,width_mm,depth_mm,height_mm,first_peg_mm,peg_spacing_mm,shelf_thickness_mm,shelf_weight_g,shelf_limit_g,rack_limit_g,pegs,shelves
A1,general,1200,500,2200,100,50,25,5000,80000,300000,,
A2,general,1200,500,2200,100,50,25,5000,80000,300000,,
D1,dry,900,450,1400,80,40,20,3500,50000,150000,30,4
