# Designs that take the planner to its limits, each as a name and the end of a link.
# hard_designs.tests reads these, and so does slow/stalls.mjs.

# Long, slow melodies among parked robots, whose trips are very hard to rule out.
crowded_at_30 A...x.e.......x.xxR.d.....x.DRR..HxH.xECx..xF........x...x............x.xR.xB.R..GH..x....c-dcdeedeeecB.Bddcde.cBBABGGEDDFECEGGAGA..Bc.EFGCCCCDDEDFcBBceeeee-12
crowded_at_45 Fe...xx..R.H..cx....R.x.x.x...RRx...x.D......Exxx.R..dx.x.xxR..Bx.G....CA....H...x...xx..x.-FDCCCGGB.BcBAFG..BeeeecABG.CCEBAGGEFFFGFFFDDFDFAFGEDCDCCCCCCCCCD-8

# Each of these has a passage that takes all the harmony's steps, at the fastest tempo and the slowest.
hard_passage_at_120 C.A.........x......x.....xD.B...x...H..............RE.c...x...H........x..H.R.F.G.d.e.H.RRx-(CD)C.CCCCC(CD)(FA)(Ec)(CA)(Ce)(FBe).(Fce)(ce)(CFe)(Be)(Ce)(CFc)(Fcd)(Gc)(CGA)(Cce)(Cd)(Fde)(CA)(EA)(CA)(EFA)(FA)(DGB)(Ad)(Gce)(Ge)(Ge)(Bc)(Be)(Ee)(DAe)(DGe)(ce).(Ac)(Be)(Ccd)(FGe)(de)(Bc)(DGe)(EA)(DB).(AB)(DG)(EF)(CD)CC(CD)C(FG)(CDE)-3
hard_passage_at_30 R..HHAR...x..H..DxB....xx...x.C.x...R.xR....xx..c.........x.e...xxG.xF.R.....dx....E.R.x...-.(CDE)CCCC..C(DEG)C(CE)(CEF)(EF)(CBc)(CBc)(EAd)(Fce)(Ccd)(DBc).(De)(DEd)(GB)(CDG)(FGA)(DG)(DEF)(DBc)(Ae)(CFd)(De)(FBe)(Ge)(Ce).(EFd).(CGe)(GAe)(DGA)(EF)(DEF)(DE)CC(CD)(CDE)(DEB)(EFA)(DGc)(EGc)(EGA).(CEF)(EFG)CCC(CDE)(DEF)(CE)(CEF).-12

# Nearly any of its harmony would cost the melody its last note.
fragile_last_note R..HHAR...x..H..DxB....xx...x.C.x...R.xR....xx..c.........x.e...xxG.xF.R.....dx....E.R.x...-.(Cc)..(Ce)(EA)(EB)(DB)(FA)(CG)(EA)(CG).CCCCCC(CD)C(CD)C(CD)CCC(CD)(EA)(CA)..(CA)(GB)(FG)(EA)(CF)(DF)(CD).(EG)(EF)(CD)(GA)(CA)(Ac)(GB)(Cd)(Bd).(Gc)(Dd)(GB)(CE)(AB)(CE)(CD)CCCC(DE)(DF)(CD)-12

# The search has gone back to the third bar by the time that its steps run out.
long_way_back C.A.........x......x.....xD.B...x...H..............RE.c...x...H........x..H.R.F.G.d.e.H.RRx-EF..C(EF)CCCE(Ce)(EG)(DF)(CD).D.EG(DE)(CEF)(Bd)(DCE)(CE)(EA)(CE)(DGA)(CDE)(CD)(EFB)d.(CFG)D(CE)(CF)(CDG)(de)(DF)(GB).(AB)(Cd)FF(DFGB)C.(DAB).(EB)B(Cc)(DGd)D.-3
