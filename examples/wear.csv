up_to,wear
10,0
100,1e-6
400,0.0001
600,0.001
