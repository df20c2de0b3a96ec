id,x,y,z
TOR,3938154.078,-156202.074,4998280.467
SPIRE,3869375.656,-156181.375,5051278.875
MILL,3907222.860,-105826.830,5023427.319
KNOLL,3898494.554,-63389.769,5030962.760
GPS12,3888685.105,-135893.005,5037047.646
FORD,3935548.092,-97658.828,5001570.203
CAIRN,3878722.627,-115894.843,5045160.915
BEACON,3910429.801,-146901.982,5020192.577
