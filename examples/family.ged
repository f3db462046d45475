0 HEAD
1 GEDC
2 VERS 7.0
0 @I1@ INDI
1 NAME Ann /Ng/
1 BIRT
2 DATE ABT 1920
2 _WEATHER Snow
1 FAMS @F1@
0 @I2@ INDI
1 NAME Mary /Hale/
1 BIRT
2 DATE 29 FEB 1921
1 FAMS @F1@
0 @I3@ INDI
1 NAME Sam /Ng/
  1 FAMC @F1@
    2 PEDI ADOPTED
0 @F1@ FAM
1 HUSB @I1@
1 WIFE @I2@
0 TRLR
