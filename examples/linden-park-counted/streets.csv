street,from,to,kind,meters,seconds,homes,one_way
High Road,High/Alder,High/Birch,main,180,14,0,no
High Road,High/Birch,Market Cross,main,200,15,0,no
Station Road,Market Cross,Station/Orchard,main,160,12,0,no
Station Road,Station/Orchard,Station/School,main,170,13,0,no
Station Road,Station/School,Station Lights,main,150,11,0,no
Mill Road,Station Lights,Mill/Birch,main,210,16,0,no
Mill Road,Mill/Birch,Mill/Alder,main,180,14,0,no
Alder Street,High/Alder,Alder/Orchard,residential,150,23,18,no
Alder Street,Alder/Orchard,Alder/School,residential,170,26,22,no
Alder Street,Alder/School,Mill/Alder,residential,160,24,16,no
Birch Street,High/Birch,Birch/Orchard,residential,160,20,20,no
Birch Street,Birch/Orchard,Birch/School,residential,170,21,24,no
Birch Street,Birch/School,Mill/Birch,residential,150,19,14,no
Orchard Way,Alder/Orchard,Birch/Orchard,residential,180,27,26,no
Orchard Way,Birch/Orchard,Station/Orchard,residential,200,24,28,no
School Lane,Alder/School,Birch/School,residential,180,32,6,yes
School Lane,Birch/School,Station/School,residential,200,25,21,no
Linden Crescent,Alder/Orchard,Alder/School,residential,290,45,32,no
Clinic Close,Birch/School,Clinic,residential,70,14,8,no
