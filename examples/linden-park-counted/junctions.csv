name,delay_seconds
High/Alder,0
High/Birch,0
Market Cross,55
Station/Orchard,0
Station/School,0
Station Lights,40
Mill/Birch,0
Mill/Alder,0
Alder/Orchard,4
Alder/School,4
Birch/Orchard,4
Birch/School,4
Clinic,0
