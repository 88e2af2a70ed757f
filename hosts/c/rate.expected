Bending moment (kN m)
span   at   minimum cause     step   maximum cause     step
   0  0.0       0.0 truck  ->    0       0.0 truck  ->    0
   0  0.2    -274.8 permit ->  942    1385.0 permit ->  382
   0  0.4    -549.6 permit ->  942    1803.3 truck  <- 1494
   0  0.6    -824.4 permit ->  942    1600.2 truck  ->  374
   0  0.8   -1099.2 permit ->  942     759.6 truck  <- 1388
   0  1.0   -1676.8 truck  ->  845     289.7 permit -> 1540
   1  0.0   -1676.8 truck  ->  845     289.7 permit -> 1540
   1  0.2    -818.4 permit <- 1540    1069.1 permit ->  894
   1  0.4    -602.4 truck  <- 1444    2013.1 permit ->  994
   1  0.6    -602.4 truck  -> 1444    2013.1 permit <-  994
   1  0.8    -818.4 permit -> 1540    1069.1 permit <-  894
   1  1.0   -1676.8 truck  <-  845     289.7 permit <- 1540
   2  0.0   -1676.8 truck  <-  845     289.7 permit <- 1540
   2  0.2   -1099.2 permit <-  942     759.6 truck  -> 1388
   2  0.4    -824.4 permit <-  942    1600.2 truck  <-  374
   2  0.6    -549.6 permit <-  942    1803.3 truck  -> 1494
   2  0.8    -274.8 permit <-  942    1385.0 permit <-  382
   2  1.0       0.0 truck  ->    0       0.0 truck  ->    0

Shear (kN)
span   at   minimum cause     step   maximum cause     step
   0  0.0     -57.2 permit ->  942     415.6 permit ->  314
   0  0.2     -74.3 tandem ->   96     283.4 permit ->  410
   0  0.4    -154.7 truck  <- 1580     167.2 permit ->  506
   0  0.6    -254.6 truck  <- 1484      81.2 truck  ->  460
   0  0.8    -371.5 permit <- 1530      30.3 tandem <- 1216
   0  1.0    -476.4 permit <- 1434      12.1 permit -> 1540
   1  0.0     -43.3 permit -> 1540     490.1 permit ->  794
   1  0.2     -50.4 tandem ->  608     370.7 permit ->  922
   1  0.4    -126.9 truck  <- 1036     239.7 permit -> 1050
   1  0.6    -239.7 permit <- 1050     126.9 truck  -> 1036
   1  0.8    -370.7 permit <-  922      50.4 tandem <-  608
   1  1.0    -490.1 permit <-  794      43.3 permit <- 1540
   2  0.0     -12.1 permit <- 1540     476.4 permit -> 1434
   2  0.2     -30.3 tandem -> 1216     371.5 permit -> 1530
   2  0.4     -81.2 truck  <-  460     254.6 truck  -> 1484
   2  0.6    -167.2 permit <-  506     154.7 truck  -> 1580
   2  0.8    -283.4 permit <-  410      74.3 tandem -> 1528
   2  1.0    -415.6 permit <-  314      57.2 permit <-  942
