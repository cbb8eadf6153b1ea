Hoist plan
time   way   people  free  below  riders
09:00  down       4    14      4  pump crew: 4 adults
09:15  down      11     7     15  Oak School: 2 adults, 8 children, guide Ben
09:30  down      18     0     33  Oak School: 2 adults, 16 children
09:45  down      17     1     50  salt tour: 14 adults, 2 children, guide Ana
10:35  up        18     0     32  Oak School: 2 adults, 16 children
10:50  up        11     7     21  Oak School: 2 adults, 8 children, guide Ben
11:00  down      13     5     34  concert: 12 adults, guide Cleo
11:05  up        17     1     17  salt tour: 14 adults, 2 children, guide Ana
12:20  up        17     1      0  pump crew: 4 adults
                                  concert: 12 adults, guide Cleo

Granted
party       down         up           back   guides
pump crew   09:00        12:20        12:24
Oak School  09:15 09:30  10:35 10:50  10:54  Ben
salt tour   09:45        11:05        11:09  Ana
concert     11:00        12:20        12:24  Cleo

Refused
party      why
city tour  not enough seats down at the requested time
           could go down 11:30, up 12:50, back 12:54
