id,x,y,z
BEACON,3910056.857,-146792.143,5019758.156
CAIRN,3878349.130,-115784.214,5044726.946
FORD,3935175.881,-97548.095,5001135.390
KNOLL,3898121.691,-63278.161,5030528.483
MILL,3906850.019,-105716.255,5022992.929
SPIRE,3869001.793,-156071.527,5050845.056
TOR,3937781.693,-156092.550,4997845.636
OLD7,3925154.301,-75366.813,5009373.099
