from,to,vehicles
High/Alder,Mill/Alder,900
Mill/Alder,High/Alder,700
High/Birch,Mill/Birch,60
Mill/Birch,High/Birch,40
High/Alder,Station/School,150
Station/School,High/Alder,120
Station/Orchard,Mill/Alder,80
Mill/Alder,Station/Orchard,90
