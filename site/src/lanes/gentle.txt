weEd Sew HEdgE HeAd PeTAl
snoUT aPRon rUsT STraW
sMELl cAKe cRUSt eEl ATtIc
PeAch atTIc WatEr PLAte
hEDGe sheEP SLEet TAsTe toAsT
BaSiL COasT fLoaT ELboW GifT
bROoK mAnGo smELL LEmOn sHRUb
MeloN coOl HeDGe ToRcH
GraZE aprON ZEBra sOAp PAsta
GOoSe wAGoN SwamP cREam
pOny dRAin EdgE iVy
WheaT PaSTa bLADe FLea hEaRT
GolD ShooT aSh LIlac
SlOpe cRISp AcORn pETAl STeAm
ToOTh sToRm hEROn mOss
rIvER sTovE aProN daIrY
FArm sauCE mENu drEsS WOrm
DiEt dRaiN tREaT fUdgE
Land StraW daISY COat
pOpPy SpaDe TuLIp eyE
SLIde FLood eLboW Herb
tASTe StIr JelLy rOASt MEdAl
LILac pAnDa NOon LacE oLiVE
sNaCk WHeat PAsTa tOwER StEw
biRcH ATTic FrUiT Herb
sheLL Ash GraSs MeDal
bElt PEArl HeRb OTter
fIZZy sTew kNIfe Sky
HoSe FlOor SIlk Wren
monTH yAWn Key FEncE SmoKE
matCH mEat CamEL SwaRm
PizZa hoWL aSh LiLaC PRizE
PooL paTIo pLay PopPY FooD
GoAl cLOTh lEmON THUmb ChIcK
eaSt stEaM tREe HoRsE
mOnTh SmiLe Ram inK hEROn
MapLe bAKEr eDgE CreAM apPLE
poPPy spRAy FLOor WAsp TrAy
nigHT WHiTe tuLiP TRunK gRAIn
buLB SyRup Dry PAper
SHeeP lIne eaRtH QUIlt
Howl sTRAw MANgo wEEk gULl
fIEld SHeLl WafEr GRaTe
clIFf SAlt qUacK LILac lEAf
rakE sTEak pEArL VAse
TRail mEdaL PAnda PlAnT
SpiCE rOBiN griLL tULip
CHicK bASiL sKAtE cAbIN TAsTe
peN KnIFe lunCH SluG spRAY
sNacK TUna cRisP GRaSs nEcK
CrIsp GrAss HeArT SpArK
GiFt StEAk tiLe FRUit eASt
Oven meNU CAmEl FenCe
crAb CocOA PloT TablE
SwEEt TowEL IroN pAtIo OTtEr
SpiCe CHAir earTH SParK CrOaK
piNCh SWiNg TRAil LEap NIghT
bAcoN PIaNo LILac Bulb
WheEl FlOOr RiNSe ClOTh TrAiN
NigHT PaiNt stINg PEtaL
tarT pEt aCORn tULIp BERry
SwaMp fLOat pAnDa tOWn
HuTCh DouGH hoLLy bRooK
ShElf TRAil fiSh WAfEr hiVE
blOOm dIRt MEdAl thUMb StEm
SPilL Air iROn GrIll niGHT
wiNd tOwEr StEw GrAte LiGHt
QuaCK PouR sTooL aProN
scONE asH crOaK PIZza ScArF
GolD clAW ToOl polE cOCoA
TRunk cLouD kNeE FENce DuCk
wHEaT sweEP QUEen ThAw SnaKE
stORM asH fLea StOne
HoUsE GlASs pIZZa FOal PaSTa
ClOWn Eel FlUte GiAnt
clEaN scArF sAIl MOss
bOwL eLbOw hEROn Chew
taRT PEtal cOcOa lUncH
baDGe FLasK GlASs heRb
daNCe edGE Feed appLE
PesT tRee sMILe eASt cRUst
yeASt SLeeP taBLe tRay ZeBRa
cHIn CABin LuncH TRunK iNn
meLoN PIAno tHORn WArm FLoUr
tOwEl oWl wElL BlEaT otTER
baTH sNACk ZEbRa PesT bITe
BasIl rOasT CroaK cOCoa
siEvE asH CLeaN Hive
mOuTH SYruP camEL scaRF
sHOot SEat otTER Note Rat
beACH tALl siEVe WHitE elM
HouSE TRout HolE StaLl
woOL TOwEl PiaNo liLaC
MINce AttIc eARth SOutH
SWEet lILy JElly PetAl
kIwI ElBOw JelLy wReN SyRuP
kniT cakE DecK KnEe
goLd wAgoN TwIg BadGe
shINE sHAde bUsH dAIsY hERb
pRizE fRuIT sAp RiNsE BuZz
KnIfe LinE fRuiT cLOuD
wHaLe sWiNg KIwi FResH
mINCe smOKe eAGle eAsT
SOuTh FLOur hoNeY rINse
STaLk sMiLe Ash LaRk sCONe
mENu nORTh GnOme huTcH
SPoOn BLooM nEt GooSe toWER
Knee tABLe eAGlE Vet dAnCe
hIke aSh skATe hONeY TAsTe
CABin stIlE nOte liGHt
bADGe sNOw wAsP swEeP bLADe
aPPle CHill GraZE PerCH
HOok pAtIo SpoON SHOot soUp
MOnth TOwn ShInE nORtH wEt
Peck MuLe SHrub AcOrN
GrazE SaLaD SwaMP TowEr aCoRN
CReam hAre WAFer BaTh
TiGEr sWiM WAsp DreSs pUrR
faIR RafT SteaK attIC
BAcOn ripE TULip cuRrY
sPOOn bLaDe nORTh eLbOW heRb
MeLOn grAVy nOrTh EAgLe
paRK MapLe sOap West
SPOut BAth SteM thuMB sLEEt
elM lACe lOlLy FLoCk MEloN
mOOn LEmOn niGHt nAil
SNail wOrM FlOur ViEw
cURry bEar rObIN Dry ScarF
sTaIR CLeaN hOse DrEss PaTh
PLatE SHiRt PanDa PlanT
juICe wATCh eLBOw hOwL SwEeT
mOuSe SmeLL LimE WeeK BLue
DaNCe spOUt eARTh WesT aNt
gLasS Egg ICing BAsiL gRaIN
ShRub aSh suGaR GRub anT
Fly HousE TrouT lArK
WhIsK glASs dAIRy sOUTh FUdgE
WHisK StaiR grATE PASta LIgHt
BeLl ShEep laDLe NIGht SAlaD
tRIm WatEr mANGo rOaSt TrEaT
BacOn spaDE LILac pIZZa cRIsp
dOoR FudGE BluE DoLl BLoom
haRE aSh aTtIc PAsta
sNOUt dAISy tAstE CRUst cARd
DOuGh SPouT FlooD mEloN
cOnE racE norTH zEBra
thORn sTOrm PAth rInG
bENCh sTOve RObiN eAsT ivY
beNCh SHeLf RobIn ThoRN
cHaIr IciNG COcOa trOUT atTiC
PoRch lILac hAiL aPPlE
flUTe tAlL aNt fRAMe HAll
sNOut lEEk HOlLy GuLl syRUP
SaUCe beLt cUb DaNce beAK
pEAch sHed chEST dREsS edGE
Hill tRAiN lAMb PARty bAll
MAPle HAzel TreE eYe reED
nEck LiLac PaNDa TRaIn
ChicK Ash iciNG DRAin
carVE sHarK tIGEr stIcK
sTOOl PINch VAse chIn PeARl
boOK WaGoN Crab ZEBra PAper
GnoMe bROok PIano Web
glOvE wAlK veT OLive wIlT
WelL hAZel hErD FlOOr mOUTh
chESt bAGEl LIGht lUNCh ATtIc
slICe cHAin eAGlE nEcK
hoOT aSh onIOn PAnda
lEeK WalL eagLE Tea LaDle
bROWn PAint CabiN SnaKE
SwIng QuEEn ViEw cHAiN WIng
SCeNt BlaCk taBLe StalK
HiVe Day CHef SyRuP faCE
ShAde FlOod elM RoSe BlOoM
drINk cUrRY ScArF skIP Dusk
cOIn BAcOn noRTh nOon
CroWn sTOoL YEar PansY
GRAin SteP PLate tUna
BUnCh bUrn TIGer neT berRY
sHeLl GReen SpADe PURse eEl
peAk SnAKe knIFe BUnnY
wOol MANgo StiNg ElBOw
sTILe pAINt TAste teNT Vet
saLAd asH MEdaL arcH
mArsH gLASs egG grEeN
LoLlY cOol PaTio BlacK
qUAck aTTIc MaTCh SkaTe hIkE
STeAm Pole smoKE eLm WolF
sLOpe sLEep eAst DRess
HiLl cHAin ScenT GREen
bLEAt FIzzY tUb zEBRa bUzz
WiNd sNAil dRInK lEMon
MAtcH LilAc SHiRt BagEl
PARty SLeEt yeASt SIeve
watER nEWt cROwN ScenT
FieLd cLIFf ScoNe fLOoD
fErn WafEr BeEf pAnDa
wINd TOwer dAnCe rAin
FLute BeaR tenT aCORn
clUCk lOlLy FlAMe yOlK leEk
gNOMe egG cHeW StALe DItch
shOrE cARvE rUsT TrAcK PUrr
BROom Hut Comb StOoL buNcH
ShIne rAVEn BUsh fAIrY hOneY
ShArk cHAir DIsh iNk
STove HerD RIver oveN
RAvEn GrAvY nOrTH snoW mANGo
SHeLf RIVer fiSh TrAil
CoasT FloaT CoCoa soUR BaCoN
FIre shaRK Ash aprON
Peck lILAc CArve cHIrP eAGlE
BulL maT PIzZa puRR mEDAl
SPArk Comb BRoom brOoK
Root PatIo HEat oLIvE TootH
cRoWn sceNT RIce PansY
DaiRy SnAil CAnaL lAWn LilAc
BriCk sTAiR Ash riCE ChAin
LimE kIwi RAke wATcH SwIm
FizZY prIzE sprAY asH
ChEst dREss GLaSs MEdaL
piE lEAp HOlly pEaRl SpiLl
whITe SwArM TOwEr mARSh SmelL
CLimb DrEAm bArk iROn
HEap PiZza priZE aPrOn
SLiCe wheEL SwEeP feNCe BEeCh
hAwk STRaw PanDa SkaTE
GrIll spILl SHIrt ClIp StAlE
WatcH gRaPE dReaM Edge
lacE balE CaNal CRab FlOcK
MoUSe gLOVe eLBow eDge
StoRk KitE bAsiL oAk
tRAck StoRY HatCh SkatE ScENt
flEA fOAl ClIff Calf
moOn moW PaTIo HoRn ComB
rIpe BerRY eyE PupPy
CLiMb TUliP bEeF RoOm elBoW
sTIle CHiLl BasIl LeaF
brEAd mArSh STOry LAmb rOAd
SHoe sHip Rest iRoN sKip
BREad PAsta FeAst BLeaT
Foot bRooM tHaW CoMb
peACh spICe PAper eAsT
cHiLl rOBiN Arch LilAc
DUst GraSs trACk ZEBra
pOnY bROWn gRApe STUmp eGg
cLOwN STRaw COcoa waTcH SwarM
minCE STing cLOWn gNomE
SLug LioN PAtio sugAR
bLACk TOrch ZebrA hOe
cARt facE lILac ClIfF clOtH
OnIOn cAnAL nORTh bAcOn hATch
pUrSe spICe PApEr eAsT tIe
ClOCk Mill TRail liLaC
DItCh MOuth CLouD hERoN WhEeL
iNn TrAil noTe BlOoM
PUrSe seeD vAse GrEeN CArvE
tOrcH sTir NEst iROn
FRamE DrEAm peAr BAKer CaMp
cOok piANo kNiFe ATTic
FEAst HearT TReaT PAnDa rOt
bUnNy DRink CAbiN SyrUP
queEN bAKer sLICe rObIN eAsT
ChIn Mix BOne iROn BeACh
FrAMe cOrk sUGAr kNIFe rOse
PuPPy Sour oNioN Toy
BunNy StuMp FlOuR pLOt SnAIl
RAce AtTic eaR COcOa trAcK
bUzz tabLE StaLl PEtaL PIzZa
Leg SlIme gRUb mEDal
pRuNe SpouT eLBoW heAP PuPPy
STamp TUna SpOon SmElL
beEf sLOPe fLy beeCH
ClUck LIlAc kitE scENt
CliMb sIlK mOsS lAMb snAiL
bOAt WiLd CRuMb duST TROut
gUsT FaIrY sEaT PAsta grUB
HaTcH caNe COcOa Ice LaKe
piNCh apPLe FRUit WhaLE
DiTch SoiL cOcoA aSh
CoASt gaMe bREaD eAt gLUe
slIMe dRIp MEdAl peeL
FlOcK ATTic ChalK cREaM iciNG
neWt stONe tOWn YeAst
BEeCh SHEet hOmE StORm lIGht
FRost heRoN tIe tOOth FLoAt
StiCk cHAiN kNot BrIcK
SHed douGH TRout edGE
gLow SIgn SwIm gLoVe mInT
tiDe PatiO Goat icE ATtic
BeAk RAven GrAvY nOrtH
QuILt SAuCe tROut StaLL tREat
lilY tUliP bOIl PlAte
fOrk TiGer knIFe rOBiN PrUnE
bEACh pOrk ChAIr CrUMb SYrUp
POur PaNsY rOad suGaR
sTICk FIeld HaZel SkaTe
CRuMb SpOuT biRd TuLip
Mill baGEl lOaf BUlb GRiLl
RoaD cOCoa HOle MaTcH eARtH
BeNch Chef cArVe fRESh ARch
STuMp MEnu spRAY PARty nIGHt
biRd grAiN dIrT HEdgE KinG
StAlE pEtAl SpiLl CaBiN
fOx cLIff IcinG fRUiT
cHAlk scArF kINg FlAsK
FlaSk SAlad kEy LAdLe
wHIsk twiG skY RinsE
mInt bROWn tHUmb TAblE
PLAnk RAvEn kNiFe SkiP veT
BRusH snOuT cOAt BAcOn tAsTE
CHaLk CReam kiTe DRAin WaLk
PRuNe FreSh eAr MuLe bIRCh
BuNch atTIc haTCh cARt
ChIrp stAIr PAth frOsT
GOose gRaSs Egg Nose
sTALk sHeEt kNIFe tAsTe
JuiCe cHAir SPouT rOcK
SheEt SlEep taSTe pERCh
FLAme STEam PAsta FeaSt
qUiLt nOsE gRASs iCInG sigN
HutCh CLuCk GIaNt WheaT
StAmp PlUm SpOUt mEDal
StAmp Pot PIAno LemOn
StoRk GatE FLoat onIoN
YoLk FlooD MEloN Sky PLAnk
pERch aTtIc hOp RocK aPRoN
shOrE aSh SPraY haIr SUGar
pOnD lEMon ClIp oTtEr
BiRd tRaiN dArK inK DraIn
stORk fLAMe kNIt leAf
HoRse RooT seeD GaMe WooL
sACk MisT Sky iCinG BAsiL
SLiDe chAiN AcOrN ARch rOoF
BRuSh MeNu shOe bAsIl
guSt SnOuT tEnT DrAIn gIANt
pLAnk SpoOn knIFe MAnGo
RakE SinG kIwi naIl
soAp ShOoT FrOsT sprAY
slIDe SAlad DoLl aPRoN laNe
gaTE SUgar PizZa PrizE
jUICe fEeD rAfT eDGe fLOor
waVe TOwEl earTH leaP
piCk StORy Oat piZZa
sOUr NosE troT PatIo
PeAr brUSh rINSe hAIr sHRUb
faRm HoRSe GloW LemON PaLm
ShADe Ash rEed sHruB
ChiRp CHAir BuSh TrOut
Diet MOuSe trOuT eAr tOASt
STone FLooD elBoW nEWt
PesT WisH GlaSs eEl aiR
LiLy sTAiR FOil iVy LilAc
PLAnt cRow nEcK owL SPooN
Pump fLouR HEroN mOOr
HaIr tuNa TrOut Dirt
BiRch aTTic hAt PiZZa
poRCh cRoP ShIp oveN STove
brICk gRApe ZEbrA TIgEr HeDgE
fiRe RafT peTaL iROn
WHale StraW eAt SAlAd GRaPe
PEel yarD SUGar BelL GriLl
HAwk Peel wHiTe lADLe
daRk BlEaT WoOd aiR olIVE
cHew racE STraW zeBRa
tOAst gRASs tREat sIgN atTIC
Heel SliMe laDLe eAGlE
mulE weB Fly PeARl SwIm
FAiRy GRaiN yolK StOol
CLoCk BrooM HEroN skiP
ShOre Ash DReSs hATCh sTar
shiP Dish GlASs Hill SNAil
hAil viNe ClOTh SiEvE heEl
DeSk BlUe SMell Hike
ClOCk DANce LilAc SPill
FlaMe JElLy PizZa PRizE
sHiNe asH STeaM LiNe aPpLe
rInSe LAwn pecK wIpe
goAt bROom tWIg oAt bagEL
RoOt Ice oTteR eAgLe
bUnCh sWIng ONIon gRUb LIghT
sHRub Ash dOVe shOE bREAd
Moor StooL Wet SHore toWEr
GRAvy DRip vIne RAvEn POpPy
dOor maNGo rOaSt BrEad
SNAke blACk LOlly BeLl lAke
WheEl DrEAm lIGhT mAt STem
cORe bAcOn eAt CrUMb ScOne
PRune sNOuT eAglE nesT
GNOme dREam ZEBra HedgE
cANe MeAl FerN cONe JeLly
WaSh ShoOt COCoa thaW
pALm blADe mElOn eLbOW
DusT gRaSs dReaM sIgN GusT
WolF sTOol MAngo StIng
sHEll hAZel ShEd eEl
WhiTe GrAiN eAr hAtCh
rinG hoE MOth DrinK RoBiN
ChESt ClOTh tIlE sTAll hAZEl
ClOUd GaTe edgE leeK
HEad PiZza dRip zEBrA
DIsh FRog sAlT BAsIl poRCh
PuPpy stUMp yEASt RUst
FraMe CrOak PaSTa Bear
poNd bLOoM dRop CoMb
feeD sMOKe KNIfe West
fOaL paNDa cHEf cOcOa
BlaCk BLEat kinG atTiC
ClAy sCONe yARd FROst dIeT
BAker DusK TrouT FerN LAke
SLime sTEAm eAr dRESs rINSe
BroOk hArE aSh sToRk
STiCk gLOVe COld HeDgE dESk
BenCh StEAk hEROn kNot
clUCk ScONe JeLly eYe cORe
Foot WaGoN tOad CoCoa
sWINg BOok FRosT keY SMoke
StiCk dItCh EdgE iCINg
hORse DREss GrASs PerCh
CheSt Ash GlASs JelLy
sWIng cLEAn gIFt knOT stInG
STOve choP ARch owL eLBow
cOOk CoRe ATtIc TrOt oVeN
gaMe SUgar SLug DrOp GRaPe
roOm boNE ELboW PiANo CLimb
HooF PiaNo raiN SPraY
goOSe FROst eLBoW tWig
ParTy deEr pANDa SpAde
BeRry WAFer yarD SUGar
WhAle waLK Sew aPplE
pERch spIlL hAZel chIp
oNiOn boX CrAb Fair
SoUth FloAt hOlLy tArT
HOuse caVE PeTaL BEecH dusK
sTaLe bRiCk BAsiL keY SNake
CROwn tiN sOnG DesK OtTeR
cAMp sAcK WAsh GlASs TUlip
groW Bag Boil aIr LilaC
BaKEr PlaNk rolL sTOol
WAgOn FUdge nooN HeRoN dAWn
SmILe aRm TREat PaSTa tOad
RoOf BrOoM fiG WOlf iroN
pRam pIpe aPpLE eARTh
axE WhEaT pANda BReAd PIpe
dOOr bAGel rEEd eAr baSIl
laRK blEaT rOll HErb STair
SPice tRAiN eArtH cURrY
BIke WhiSk eaRTh keY hiLL
sAlT StALl feNCe DIet KNIfe
tiGEr stEAk rOBin kNIt
SnaCk STEak HOrn BAker
wReN boOt eLBOw Herb oTtEr
piNE tRAin steP GnOMe
RaIn stONe nEt dReSs DRaIn
MARsh hAil shOp ClOTh piNCh
rESt saUCe tHOrn eAsT
muD trIm FAIry SugAr yEASt
TUne seAt nOse otTeR HoUSe
FuDGe RiVer MaPLe rOaST TreE
lAnD QUEen sToVe STool
BAnd crOWn ScOne THOrn
cROp WaTch peaK chOP
cOat PaSTa MeaT PaNDa caRVe
CroP FAir oiL wiNG Kiwi
siEVe nAiL pAnsY sTeP
beD cRab CocOa BeAch
sHaRk SNaCk ResT CAke saCk
SLice LIlAc eGg liGHt
sOuTh fLOur hOse GrASs eAr
HoLLy grAZe APron eGg
HOney Wax Key LaDLe DraIn
FrAMe carD meDaL cLOcK
MIlk pEaRl kInG glOW EaglE
BaRn cREaM ScenT qUEen
HAnd crOWn TOrch nEcK chIP
MooN sHooT wAlL TowEl
SnAck taLL cLEan pASta nEck
prAm SHOre DrOp LemOn
sWARm SHiRt maRSh tOasT
PuRSe mOuTh CLoud heRoN
SLice KIwi POrk wiPe rOBiN
cLIp BAcon PIaNo SpraY
sTINg QUeen TasTe FLasK SUgaR
boOt TAbLe MAnGo StonE
SWeEt WhEel tuNE ClOTh weB
pOPPy spArK yEAr roAsT
WhEat PANda MAsh dREss
ClIMb HAll CHill TrAil HErb
hErD cONe Pick ATTic DEer
TrUNk cHIll PEArl lOck
STuMp cLOuD AcorN fLOor
dRy BLade yEaR ZeBra
shADe hOUse FIsh seeD
rOck fUr icE frUiT BErrY
FaiRy ClOWn yolK OnIoN
DRInk sNOw BAsil Ink ViEw
GlOve MIll PeARl lOLly BAGel
PLate tREat eDGe StICk eAt
oAr WaGoN PaTIo GraTe PiZZa
dolL heAT FiELd olIVe
FooD BrOoK PiAno oLiVE STair
pLaTe SpiCe StAiR Pet piNe
waTEr swAN pAsTa spADE
ThoRn Ash GLAss hORn BLOom
sHEll asH cROaK icE lILAc
sLIce pONd PeRCh dRESs SLEep
TruNk shORe Ash WEek ShrUB
Star calF GrILl WaTcH
sWaRm Ash aPPlE hAzEl
mIlk wHEel FRame lAwN mOlE
pLUm PAper mInCe rAin
liMe TUliP easT DreSs
SwAMp peAr appLE rINSe
puRSe SpADe MeNu gReeN
SpArk CaRd FLea SNAke apRON
motH sHEEt pIaNo SpRaY
mOUSe smILe CAmel eAsT GlUe
FRog PaTio GOat CoCOa tiGEr
rOpE SwAMp sTOrk pApEr WAsp
yAWn siNg SnAiL gOOsE Egg
StOrm WatEr maZE crOaK
GoAl ShOoT MaNgo sWINg SAlaD
warM dawN MedaL WreN SwArM
HOof PiAno fOil GIft iNn
claY beE lAMb AcORn DecK
SlIde Bull MeNu FUdGe
lOaf Cold BRooK daRK MEdaL
SauCe COaSt eLm Nut CaNaL
plOt nAp BuNny plAtE SpOut
CHiRp FEnCe piG Pie pRunE
tAIl soNg cHESt gOOsE tOOl
CLay zEbRa LAmb Day SmIlE
riNg StAir MoOr LIgHt
tiN rIpE PArk StAir kIWi
PeAk MOuSe GraTe eAr QueeN
mIlk pUmp lOAf TUlIp fLASk
bITe TabLe GraPe eAr
cURry rIvEr BAcOn SyrUP Fry
Goal flOoD lIOn CaNAl
FloCk FLOod PatIo SkatE
bIn LaMb onIOn CoCoa
bUNch BUrn ChAIr ScEnT OnIOn
sHOp PosT spiCE pATio
cArT wATer SIeVe ToweL
tUne ClOWn eARtH MeAl MonTh
SHaDe homE LeMoN arCh
HOrse Deer HedGe rEed
MOuth SweEt TOweL thuMB
CrUmb fOrK WAfer smOKe
stORk sHIrt kNOt rAkE strAW
yAWn DiTCh CliFf hOlLy
tIdE FoOt SWeEt tIle PEtAl
cANe maZE deCK Bed SmILe
tHUMb stAg fLUte gOOsE egG
grOW TigEr ChiP Arch PUrr
WoRm SliDe maNGo SmElL PeTaL
TRack pEg acORn Sack SUgaR
wHIsk gLAss kIwi sTRAw
SiNg TrAil WeLl TIger
BUnNy PlAnk SilK TRAil pONy
foOd caMEl LOaf olIVE
CRuSt mAtCh WIlt ThUmB tROt
sTOne RAven easT eYe GREen
ClEAn Wall FLea GloVe
FreSh BerRy Pie Key
bIKe CAbin eYe HOney SHiNe
mInT lEmOn plUm mApLe
SonG BlOoM DuCk SnAIl kITe
wISh fIELd hUTCh dUCk ShELf
glUe NIgHt StALl teNt
shINe aSh fLEa shADe aPROn
bAke CHIck Comb cReAm
taIL FlASk piZZa QUilt
BArn rIvEr TraY pAnDa
BOil mUd LilAc drEAm
Bike TraiN StraW DeEr
cOoL pIck Rope cHIRp eLBoW
yEASt syRuP tOy gRASs CRust
sTaMp Ash appLE MapLe
LolLy FrESh yaWN WhEaT olIVE
faCe WafEr PiZZa reD
meLt woOD bROom PAtIo ELbOw
hoP pAn POPpy ShEEp OnIon
slEEp cHIck pOsT cLOcK
STalk cANAl ScarF SUGar
FIzzy GrAzE yaRd SUGar
GRow paN soUp apRoN paNsY
Cork meLoN kNEe FrAme FOrk
PINch hEad cOCOa dISh badGE
SLIde FIeld SheLl FeNCe lADLe
Pump SnouT WaGoN BEan PuPpY
FiRe GrAin eArTH nIgHt
fiR Hat fRog atTiC gAtE
PrAm stIr SmELl ToAst
CaMel GRaTe lILac eAglE cHILl
shOP rOsE POrk ChaIr kNIFe
hUTCh chALk hORSe BAcOn eARTh
ChIck aTTIc kNiFe SNaiL
parK toWEr sOUp arM tIGEr
Sock heaT cOCOa oLIVe BoOk
Dove WaGoN eaGlE PeaRl oVeN
SaUCe sTAlk CANal Nest
SloPe MElon ManGo PeaRl oNIOn
mONTh smoKE hERon mAsH
bitE heARt gRUb LIghT
CrISp STAlk pEtAl kNot
cRow Lock oNioN kIwI
vaN GRavY lioN PaTio
ClIMb WiLd SNail drEaM
cRiSp Ice LiLAc MiNCe TULip
FLute FlOuR Palm StEaM
CURry FlOor PiANo STile
MarSh wHaLe hEn arCh GnOMe
Mane ClEan edGe WEed BEan
piPe cAp iCe PUpPy ScoNE
WhITe cLAw PeAch waTcH
mANe tRIm petAL mONTh mAZe
fuR cAlf SHEll fLocK lEMoN
LaNd LunCh PaSTa DRaIn MEdaL
CloWn MElon nAIl SnOut
COaSt pRuNe SpouT StOoL
lOg PiNCh FoiL WAgoN flAg
ClAw SHelf WHeel fACe WAfEr
stAMp DAte mOSs LemOn
FeASt wEed BOwl eASt FlUTe
moUSe smOKe eLm DreSs
coiN BAcoN PiaNo iciNG
laMp SAlad pOol PIAno
CrUMb Warm SUgar maNgO
dOuGh fEaSt hEdGE thAW aRCh
GrAZe baKe Web arCh
Lamp StEam pIZZa SOuth aPpLE
wISh slOPe hOlLy eLBOw
BRoWn MiNCe naiL PeTaL wRen
DriNk ChAiN Ash COrk ShrUB
sTaR PasTa caVE cOcOa
BiRCh HuTch FrUiT ShruB
DOugh FLouR SHooT CheF PuRSe
PAnSy gIAnt yOlk StALl
mOle cAmEl ScoNe leMoN
StaLe mOtH lemON ClOCk
STale spILl eDGe CRIsp
bOAt cAbiN ScaRF stEaM
DoVe cOASt ScArF BAKer oVeN
StuMp DitCh SaiL WhEaT
flaG GifT CAbiN LaMb SAlad
Blow tOol owL coCoA
HoOf FlooR MelT WafeR
BAle Bee SleeT eaGLe
GAle pOLe HeEl tUlIp SIeVe
baLe saP ZeBRa bAKe sTEaK
FEaSt roLL StOol acOrN
rOOm ToRch mooR chIN ArcH
CoIn shOoT MANgo wASh gIAnT
Nut lAMp JElly pEtAl
cORn sOck SnOw cOIn sMOke
Cook fLooD kInG RoBIn
Sail moW PiANo sTORm CHaiN
PAInt bulL StALl Ant QuEen
dOuGh edgE FEed gulL
cLUCk SceNT knIFe dAnCe
masH TuNa stORm aTtiC
CHalk tuNa SkATe PlOt STalk
PLay pIZza SpilL TRAil
COrn FloUr niGHt rAiN oVEn
SOck seA jUICe lOCk LIlAc
PlAnt BalL StaG PanDa
PAint fRUiT tIDe KnIfe
wavE brEaD pIZZa ELbOw PApEr
sHIRt mIst GRAss GlASs StORm
MaNe hAlL peARl apROn
FlaG boWl TAbLe ManGo
hAnd brOWn dAISy ZEbrA
MOuth datE WhEat PANda
ToASt bURn RObiN nUt bRoWn
pINe PUpPy Pet prIZe tABLe
rICe fArm WAfer maPLe
FLOck sEAl SkATe ScENt GlASs
poD CAmp CReAm pAPer SpooN
BunCh cLuCk Ice Ink hEROn
wilD TrAil BlOw FlOUr BElt
hOLe hOOt bEECh LIGht OtTeR
RoOf SpOon Tap pAnDa
dEw BLade BrEad eArtH
poUR POpPy PaTIo SlEEp SAlad
sLOPe SHEet BaDge YeasT
MEat seW baDGe dRESs BLEat
ROpe StAmp Date BLeat eDGe
Hay zEBRa yEaSt SyRUp PIZza
Coal SPooN lEmoN aXe
bOOt CAbIn toaD cOCoa
BAnk ChaIn knIFe PAnDa
ShELf StAg bEaCh gIANt ZEbRa
gRAVy BUNny WagOn yEaSt
crUSt scArF tOWEr mIsT rESt
meLT Home BRooM BrooK
HeaRt fReSh tREe CLIff RaFt
HOok mANGo SmeLl oLIVe lADLe
SEal PAsTa DaIsy Play
tRaCk CLEan kiNG FRUit hanD
coRn hoNEy ChoP MAnGo coAL
wooD BlOoM bLOw RobiN
ShArk WaTer kNIFe CLeaN TrEe
FLame BlEaT WIlt SmelL
hOok piANo kNiT dAMp ChALk
Tail Pea aPPLe WHiSk eaT
meAL gAme bROom MANgo TAblE
BRush ClouD haWK CANal
BlaCk GalE TUna RavEn
STiLe ChAiR eeL riDE eArTh
SeaL PasTa MoUse Moo
wiPE TOwEl crOw BAcOn Oil
Gale fIg SleET gaME flEa
pArTy SpARk RIVer kNiFe
BrUSh BarK CRoaK cOCoa Ice
FLAme CREam PiNk aTTic CaVe
rAm DEer sTIle CAmel
BaRn PorCh PaNDa hERoN CAnaL
swaN posT apRoN waSp
wIng TRAin BlOw inN lawN
dawN bREaD pANda wAVe dAMp
bIn grUb inN roBiN
PaINt WhaLe Ash DreSs
pARTy bEAch LILac ZEbRa ShEEp
BiRCh soOt ShOoT toAsT
Bone bRooK eLBoW ZebrA
ShArk wATEr kNiFe KIwi
BEeCh LaNe DREam PASta mAsh
sLeEt VIne steW TAste
sOOt BrIck HorsE StorY cAt
banK tREaT CRab Knit
quACk DRum skIP SmILe PuRsE
SWamp tUNa mATCh SmILe hEAp
plANt SLIme toOl MeLoN
cOAl DucK clOuD acOrN
bEnCh JUiCe TrAin HErb iCe
swEEp SHEet prIZe tOAsT
bOat PASta tOaSt THuMb
lEg DaISy gOat PIZza Fly
dRum RIde SmOkE QuAck
Hay PaSta Bean Day PAnDa
ToRCh Pool ShooT WaGoN
QUAck Damp cREAm pIZza
bRuSh mEnu cOmb nEcK
TruNk BirCh kniT ChIn
BRick LIlAc kneE ScOne
DaiRy fIZZy yOlK iVy flAG
ruG CHirP GraiN StraW
jUIce ATtic eaT PiZZa
PEach LIlac hOwl aCOrN SacK
siNk deN SpAde sALAd STiCk
Sand cLEan SconE BAcon
LaNe TreaT eeL eAgLe
BEnCh sToRy hEROn yAWn onION
BaLl crOaK IcInG clOWn
PInk banD CLEan Ink bROwn
sHEep sLIMe pEsT feAsT sTep
SAnd CLown ELbow EdgE
hUt LuNCh MOuTh hEARt hAtcH
sWEEp FIzZy pRIze SpaRK eyE
bEAk cAbiN kNeE FeNce
STory SHooT yeAR GrEen
DaiRy GRain yaWN CROak
qUIlt sWAn lADLe nUt WRen
oAr BRooK StooL brOoM
SaNd sTeaK dATe FaIRy HEad
bARk PiNk skY iNk sHrUb
mOLe SwEep FrAme perCH
bAnK soOt WaGoN tOasT bREaD
rIDe ToOth QuILt heRoN thAW
Band rAvEn drUM aCOrn
suN MOss GraSs SuGar
oiL FlooD piANo SpilL
DAiRy GrAiN Fire ChAiN LiLy
Cold FlooD BlOoM lOLlY olIVE
pORch SpaRK PopPy choP
hAy PlaNt yolK Sty NIGht
PeACh PLAnk hErOn kNiFe
sOiL SiNk Kiwi skiP
sInk SoIl GRaSs lAkE oVEn
HoOt TooTh troT ShOrE
TOoTh BrOom PaTio SharK
GoOSe BeEf pAtIo fLUte
LOLly Foil lId FiZZy doLl
pEn CaMp FLoaT BrOoM pIAno
Rice ATTic eAst DRess
hoE mASh CamEl ToWEl lIoN
mOUSe FLoAt eLBow tRim
fRaMe STeak eDGe SHElf BaGEl
beLt sWEet BUlb PEtAl
bAGEl hILl plAY ClOTh baSIl
SaUCe TrUNk eArTh DEer WhALe
PARty PlANt yEAst tOol PAtIo
SIeve riPe BerRy OveN
BaTh QuiLt FruiT ShrUB
cHILl ScEnt lEMon PIaNo
hEEl sWEEp lUNCh pEAch hIlL
SAck AttIc kNOt rOAst
cANe buLl meNu clIMb
mulE haZEl ThUmB TuNa
mEat PaSta CoaSt StoRm
pORCh SpaDe Hop PaTIo pEaCh
boG paTIo spAdE BREad PosT
paN milK SNAil paLm MApLe
gRAPe pOrCh BAgEl PApEr lEAp
COol Tea HoUse apPlE
toE ManGo COaSt GreEn
sOCk baT ZeBRa FoRk TasTe
fiRe RafT MedaL PaNda
WHIsk GrASs kNIfe SCarf
feEd sHEet KNIfe tAstE
rAVEn CrOwn naP pAnDa
pesT noSe StAMp PAtIo MeLOn
sTAll GRIll WEst ClAy StOOl
ShIrt Ash drESs PLAte
SAuce cLouD eLBoW RIce
SNoUt sWEEp GLow PAtIo wIpE
poRk poT oAk MApLe SpoON
DoUgh tHAw gAtE NIght bowL
QuILt SnACk PlANt StInG tOOl
WEek peCk ROpe LEek pUrSe
CloCk JelLy MaNGo yEaR
lILy HolLy BroWn SyrUP
StiNg ChAir giFt irON Stir
ToRch atTIc hOUSe PIaNo
SLIce LILac StAg Ice tuNa
roLl Jar ZeBra CoOl
lUnCh STone hERoN eAglE
biRd cAbiN SceNT edGE
Oat bowL aPRoN pAtIo wHaLE
HoUse GlASs MEloN Tea lAdLe
Tub rOw CuRry waX brOwN
RiVer jUiCe CHiRp FrUiT perCH
cLImb scArF bAcoN mIsT
COrk rIVer kNiFe PUrSe
DiRt ChAin tiDe SnAiL
vAn cRUMb PUrr FEncE rObIN
shELf Ash Raft WheaT
HeAd sWEep Ash heRd ShEEp
gROw TIger wiNg TrAin
qUaCk PLaTe FlEa BeLl qUEeN
MOss gRAss sONg sWARm gOOsE
sTew fEEd RAft SHeLf tIde
Cup masH SpRaY zEBRa sWARm
pEACh spIcE LILac ShIp aRch
SHeet lACe LOlLy PetAl
Oak cAne aRch Pea IcInG
BAth PaInt ThORn WhEat
cheW bUSh TablE PeaRl
sPICe gRAze WIsh zeBRA GReeN
BenCh SHeEp heROn pRUne
stAMp sAUce pOSt cRIsP STep
paRTy SpaRk FLOat Eye paRk
DaiSy RoaSt Moo PAtIo WHitE
rACe WiLt sTAir tRee
bIrCh SHOre BaKer ShaDe
BLade flEa dOLl cLIFf
WiPe gRaiN CAnaL sIgn
SHoRe SPoon elBoW neSt MoLe
PoUr QuILt MaNgo trOuT
pIg clOCk TUlIp BAcOn pEg
Hike chAiR IcInG keY SnAkE
sHeLl cLiFf TAsTe flAsK
fooD rafT oAr aPRon
poPPy TRot MAnGo toWn HoNEy
SlICe milL cAmEl sceNT
MIlk SheLl BaKer SkaTe ClOTh
hoMe bLOoM WAsh oveN sTovE
BaNd SnACk dUSk aCOrn BAkEr
gRAvy egG Ivy eYe ovEN
sTEw GRAte wHeAt eDge
ChOp mOTh CAmel MapLe
sTORy SHine TrAin eyE
HAtch AtTIc ShEet WhALe
brICk CArve Cub WEek HOrSe
moTh FlOor PAlm GrIll
HAZel rOll eAr BlUe WHeEl
qUaCk ROaSt kiTE atTiC
pIn Damp CReam PanDa
BUzz salT BAsIl pIzZa
moTh LEmoN ManGo bEan
StAle cHILl MONth Deck
clUCk pAINt SpIlL tRAcK dAMp
mELt CamEl tRIm pIZza SAlt
tROt guSt lIgHt SlUg QUIlt
WaTCh sEa HORse Path sHIRt
BeeCh KNee GLoVe FlOor MelT
stAMp sTUMp TAste pOsT
buZz cAbIn BUlb HAzEl buS
DAnCe bURn beEf cRUMb fLUTe
WhIsk roOm POrCh mOOr ChEsT
DUck ATtIc kitE fRUit
lOck atTIc MaTCh SkAtE
HOney bADGe THoRn ELbow
hUTch shEd chIN gLASs
cHiRp scoNE pIcK inN GRAin
STing chAiR AcOrN nIGhT
BUNch AttIc hoOt SHOot WiSh
DRInk LIme Skip menU
GrAvy CArt SyruP Ivy DuSt
belL wHEel pRUNe lAwn beE
qUAck lILac kNIt aPPlE
CArve Pot OveN oAr SHiRt
flUTe sHEep eAGlE peG SleET
wEek baKe ELbOw ZeBRa
Noon MaNGo PiANo OniOn
MoUTh Moo PiAno OniOn
CArVe TOoTh elM GrILl moUSe
TOoTh moNTh hOWl ThUmB lIGhT
maT pASTa dRUm mEdAl mEaL
fIELd sTORy WAfer TAsTe rEd
fIeLd CLiMb dRAiN HOof WeEd
WHIsk gLaSs SAlad skY laCE
FIzZy frESh yArD ChEf roW
cuP ClOcK wIlT TOwel pRuNe
SlICe bUlb PeArl baKEr
Nap PASta CoaSt CRoak
tARt SwARm teNt sTRAw tASte
sOUth PLant hEROn tOasT
BuNny PluM COal PanDa
pAInt tHOrn PAper SLOpe Ant
BenCh lAWn shADe STAle
baKe STEam COmb SWArm WATer
CoOl tIn BuNNy CRuSt SnAIl
RiCe CHaiN CreaM ferN
ChaLk StEam kItE SmOkE
MUle chILl eARth lIGht ClOTh
WiLt horN otTEr Moth ONioN
jaR CocOa FLocK LilAc jUiCE
SHine tRAiN eASt SLeEt tOASt
mInCe SmoKE LEmon FArm WAfer
StORy dARk SLEet kNIFe FIeLd
fLoCk FLOor Gift DrAiN
HaTch soaP chEW GlASs MaTcH
dEw wEEd twIG edGE whEAt
Hair Fir aProN rAiN
Bell TOwEl lADLe lEEk wHITe
PLank leaF POle CanAl BaRn
Sail Saw PiZZa LaDle
StiLe Hot iCe sTAir BOot
sTICk FLaMe BasIl FEasT leG
mEAl DAIsy GraSs BlEaT ZEBra
DaIsy GRass BleaT GAle
miNCe SmiLe elM SleeP milK
bENch mIll chILl CRUmb
baRk tAbLe PAsTa eAt sHOe
BAke dATe BeRry eYe TrUNk
Hole bRooK eLBoW ZebrA
ChEf buS haM PIzZa fLuTE
bOIl sLIde lAMb FeAst
MiLl FlaSk lIlaC kNoT
beEf SWEet fUdGe tHuMb
gNOMe jAm heeL SmILe jUICe
CHick AtTic kIte icInG
FLame dREam eAt BaLe SteaK
Wool mOp PAlm SpOoN PiANo
StILe dAte hedGE eAGLe
ruSt flOuR tHOrN stIlE
bLAck HAll cAnAl lIOn
BRUsh grASs PArty NIgHt
soiL Bus oTteR WHite
fRESh MInCe WafEr ChaIn
BaRk Fry ToWEr SMoke SHaRk
HAil Park FlOUr PiZza
daNCe tRUNk MEdal keY
Mane trEaT StEp KneE SWan
seAl WasP FLoaT eLBoW Meal
BlAde sAlT deCk GlASs
Hair dReaM rIpe BiRd pEa
LunCh sTONe hOt DReSs tunE
cRUst gLAss DREss stIcK
sAw BRush wolF sTOol
HeARt slIDe tIlE yeAsT eyE
FIsh GLAss hoWl sTOol lIGhT
Sea sToNe BRook WasH oVeN
PlAnk ClOWn ShINe nAIl BenCh
flASk HOlly knIT lIOn
soUp PeRCh piANo hOSe
ToRch bULl chIp ClIMb
roPe FLOod eEl roASt lIoN
huTCh mOuTh SmILe hAm FReSh
GNome BLOom earTH SHArk
WoOd Pin owL eLBow dRinK
coW calF BaGEl coaL BAcoN
SnAck BeAk cROWn kNIfe
pIn pUPpy nOOn pUMp onIOn
SweEt HONey SNow PAtio
BRIck canE cOcOA scONE nEck
CheSt aSh PEtal heeL
GRow PIano CLean SweeT
TRack lILAc kIte ScENt eaT
BruSh herD chAIr ScONe rOcK
pUrr BAKer PUmp eArtH FerN
sigN SwINg Paw siP paNsY
Bug Sip sugAR pANSy iCINg
GLoVe STuMp ShruB peAr
RInse dReSs eDge SHed gOOsE
bLACk LEap COmb SpiLL baSiL
hEn sWAMp nOrTh pEArl
lANd MElt SMeLl tIde cLOud
