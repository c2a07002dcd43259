Recommended shade cloth: 30% white
Placed 7 of 8 plants.

Shelf         Plant                                 Peak leaf  Limit        Growth  Of its best        Water
Rail (2/2)    Vanda Miss Joaquim  34.7 °C at 14:00 (Heatwave)  43 °C  315.4 mg/day          90%  18.0 ml/day
Rail (2/2)    Dendrobium Sonia       36.8 °C at 14:00 (usual)  40 °C  337.3 mg/day          94%  19.5 ml/day
Middle (3/3)  Cattleya               36.0 °C at 14:00 (usual)  38 °C  205.5 mg/day          87%  13.0 ml/day
Middle (3/3)  Spathoglottis          34.9 °C at 14:00 (usual)  39 °C  395.7 mg/day          92%  70.1 ml/day
Middle (3/3)  Golden Shower          34.6 °C at 14:00 (usual)  37 °C  130.3 mg/day          93%  23.5 ml/day
Wall (2/2)    Phalaenopsis        34.4 °C at 14:00 (Heatwave)  35 °C   98.6 mg/day          86%   7.0 ml/day
Wall (2/2)    Jewel orchid        33.9 °C at 14:00 (Heatwave)  34 °C   23.5 mg/day         100%   4.4 ml/day

Unplaced     Why
Masdevallia  too hot for its limit of 28 °C: at best 34.0 °C at 14:00 (Heatwave) on Wall

Cloth      Placed  Of their best
none            6            98%
30% white       7            92%  recommended
50% green       7            83%
70% black       7            64%

Day       Days a year  Cloth      Nearest its limit         Peak leaf  Limit  Water for all
usual             210  30% white  Jewel orchid       33.7 °C at 14:00  34 °C   162.9 ml/day
Monsoon            90  30% white  Jewel orchid       29.7 °C at 14:00  34 °C   134.6 ml/day
June sun           60  30% white  Jewel orchid       33.7 °C at 14:00  34 °C   163.3 ml/day
Heatwave            5  70% black  Jewel orchid       33.9 °C at 14:00  34 °C   131.9 ml/day
