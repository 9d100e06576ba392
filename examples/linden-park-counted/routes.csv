name,one_way,junctions
Bus 7,no,High/Alder > High/Birch > Market Cross > Station/Orchard > Station/School > Station Lights
Bus 12,yes,High/Alder > Alder/Orchard > Alder/School via Linden Crescent > Birch/School > Station/School
Ambulance,no,Station/School > Birch/School > Clinic
