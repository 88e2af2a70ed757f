Bending moment (kN m)
span   at   minimum cause      front    gap   maximum cause      front    gap
   0  0.0       0.0 truck  ->   0.00      -       0.0 truck  ->   0.00      -
   0  0.2    -274.8 permit ->  47.10      -    1385.0 permit ->  19.10      -
   0  0.4    -549.6 permit ->  47.10      -    1803.3 truck  <-  74.70      -
   0  0.6    -824.4 permit ->  47.10      -    1600.2 truck  ->  18.70      -
   0  0.8   -1099.2 permit ->  47.10      -     819.0 pair   <-  69.40  41.50
   0  1.0   -2148.6 pair   <-  72.50  15.00     289.7 permit ->  77.00      -
   1  0.0   -2148.6 pair   <-  72.50  15.00     289.7 permit ->  77.00      -
   1  0.2    -818.4 permit <-  77.00      -    1069.1 permit ->  44.70      -
   1  0.4    -696.6 pair   <-  72.20  44.30    2013.1 permit ->  49.70      -
   1  0.6    -696.6 pair   ->  72.20  44.30    2013.1 permit <-  49.70      -
   1  0.8    -818.4 permit ->  77.00      -    1069.1 permit <-  44.70      -
   1  1.0   -2148.6 pair   ->  72.50  15.00     289.7 permit <-  77.00      -
   2  0.0   -2148.6 pair   ->  72.50  15.00     289.7 permit <-  77.00      -
   2  0.2   -1099.2 permit <-  47.10      -     819.0 pair   ->  69.40  41.50
   2  0.4    -824.4 permit <-  47.10      -    1600.2 truck  <-  18.70      -
   2  0.6    -549.6 permit <-  47.10      -    1803.3 truck  ->  74.70      -
   2  0.8    -274.8 permit <-  47.10      -    1385.0 permit <-  19.10      -
   2  1.0       0.0 truck  ->   0.00      -       0.0 truck  ->   0.00      -

Shear (kN)
span   at   minimum cause      front    gap   maximum cause      front    gap
   0  0.0     -57.2 permit ->  47.10      -     415.6 permit ->  15.70      -
   0  0.2     -90.9 pair   <-  83.80  25.95     283.4 permit ->  20.50      -
   0  0.4    -170.6 pair   <-  79.00  21.15     167.2 permit ->  25.30      -
   0  0.6    -260.5 pair   <-  74.20  16.35      81.2 truck  ->  23.00      -
   0  0.8    -371.5 permit <-  76.50      -      30.3 tandem <-  60.80      -
   0  1.0    -476.4 permit <-  71.70      -      12.1 permit ->  77.00      -
   1  0.0     -43.3 permit ->  77.00      -     490.1 permit ->  39.70      -
   1  0.2     -67.9 pair   <-  58.20  30.30     370.7 permit ->  46.10      -
   1  0.4    -139.5 pair   <-  51.80  23.90     239.7 permit ->  52.50      -
   1  0.6    -239.7 permit <-  52.50      -     139.5 pair   ->  51.80  23.90
   1  0.8    -370.7 permit <-  46.10      -      67.9 pair   ->  58.20  30.30
   1  1.0    -490.1 permit <-  39.70      -      43.3 permit <-  77.00      -
   2  0.0     -12.1 permit <-  77.00      -     476.4 permit ->  71.70      -
   2  0.2     -30.3 tandem ->  60.80      -     371.5 permit ->  76.50      -
   2  0.4     -81.2 truck  <-  23.00      -     260.5 pair   ->  74.20  16.35
   2  0.6    -167.2 permit <-  25.30      -     170.6 pair   ->  79.00  21.15
   2  0.8    -283.4 permit <-  20.50      -      90.9 pair   ->  83.80  25.95
   2  1.0    -415.6 permit <-  15.70      -      57.2 permit <-  47.10      -
