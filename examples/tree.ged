0 HEAD
1 GEDC
2 VERS 7.0
0 @I1@ INDI
1 NAME John /Hale/
1 DEAT
2 DATE ABT 1999
1 NOTE He raised Mary alone.
1 FAMS @F1@
0 @I2@ INDI
1 NAME Mary /Hale/
1 BIRT
2 DATE 3 MAY 1960
1 FAMC @F1@
2 PEDI ADOPTED
0 @F1@ FAM
1 HUSB @I1@
1 CHIL @I2@
0 TRLR
