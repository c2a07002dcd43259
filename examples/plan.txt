Recommended shade cloth: 30% white
Placed 7 of 8 plants.

Shelf         Plant                      Peak leaf  Limit        Growth  Of its best        Water
Rail (2/2)    Vanda Miss Joaquim  34.4 °C at 14:00  43 °C  344.7 mg/day          91%  18.7 ml/day
Rail (2/2)    Dendrobium Sonia    36.8 °C at 14:00  40 °C  360.9 mg/day          96%  20.0 ml/day
Middle (3/3)  Cattleya            36.0 °C at 14:00  38 °C  223.2 mg/day          89%  13.2 ml/day
Middle (3/3)  Spathoglottis       34.9 °C at 14:00  39 °C  409.1 mg/day          97%  74.7 ml/day
Middle (3/3)  Golden Shower       34.6 °C at 14:00  37 °C  131.5 mg/day          96%  24.5 ml/day
Wall (2/2)    Phalaenopsis        34.2 °C at 14:00  35 °C  111.9 mg/day          88%   7.1 ml/day
Wall (2/2)    Jewel orchid        33.7 °C at 14:00  34 °C   24.1 mg/day         100%   4.6 ml/day

Unplaced     Why
Masdevallia  too hot for its limit of 28 °C: at best 33.4 °C at 14:00 on Wall

Cloth      Placed  Of their best
none            6            98%
30% white       7            94%  recommended
50% green       7            86%
70% black       7            69%
