name,latitude,longitude,SAME,UGC
Riverside Gym,38.55,-121.50,006113 006000,CAC113 CAZ017
Hilltop Church,38.75,-121.10,006061 006000,CAC061 CAZ067
Fairground,38.20,-121.90,,CAC095 CAZ018
