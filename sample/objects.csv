id,name,width_mm,depth_mm,height_mm,weight_g,climate,set,may_lie
1902.4,Quern stone,450,450,220,38000,any,,no
1902.9,Roman altar fragment,380,300,260,31000,any,,no
1911.2,Storage jar,400,400,560,9500,general,,no
1911.3,Amphora,320,320,600,8200,general,,no
1911.8,Butter churn,340,340,540,6100,general,,no
1934.1a,Teapot,260,200,210,1300,general,Worcester tea service,no
1934.1b,Milk jug,150,130,170,500,general,Worcester tea service,no
1934.1c,Sugar bowl,150,150,140,450,general,Worcester tea service,no
1934.1d,Six cups and saucers,380,280,160,1900,general,Worcester tea service,no
1950.6,Mantel clock,330,200,310,4200,general,,no
1950.7,Ship in a bottle,420,160,190,1100,general,,no
1958.2,Top hat,360,320,280,900,general,,no
1958.3,Magic lantern,400,220,330,3600,general,,no
1958.5,Doll,180,140,300,700,general,,yes
1961.1,Lace samples,450,350,80,600,general,,no
1961.2,Fan,340,90,70,250,general,,no
1961.4,Trade tokens,240,180,90,2100,any,,no
1972.1,Iron helmet,320,300,330,3400,dry,,no
1972.2,Cannonball,200,200,200,16500,dry,,no
1972.5,Surveyor's chain,260,180,150,2700,dry,,no
1972.7,Brass telescope,140,140,780,2900,dry,,no
1980.3,Flintlock pistol,420,200,110,1600,dry,,no
