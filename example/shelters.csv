name,latitude,longitude
Riverside Gym,38.55,-121.50
Hilltop Church,38.75,-121.10
Fairground,38.20,-121.90
