GRavy BadGe OvEn # FlOaT SnaIl eaST
WaSh atTIc BlEat CaNal # LIlac
siNg GRaSs # pASTa sOAp greEN RiVEr
CREam cLeAn # SmIle dReaM clOWn
CrIsp # raVEn spArK rInsE hEarT
dRaiN foOd cLiFf ZeBRa # sHoe
BLaCk OnIOn CaRd noOn PaNdA # sTaLk
scArF liLAc STalK # ZEbra RinsE
PAnsy sOIl gRASs # plAnK yEaST gUsT
gRazE BAdge aPpLe # STaMp HedGe aRCh
OLiVe # purR SleEp SNail FlOur
TOwer chAIN PerCh FlaSK BASil # wATcH
onION AcoRn Food # PATio BAcoN FiELd
weLl # SIeVe PlatE SMelL STrAw BlEat
WIlt BRush hAtCh # shElF thuMB
MeLoN # CruMb oTTer ZebRa meNu
yoLk LOLly # bIrCh FLoCk JeLly SHOre
PiAno # ridE FLoOr EdGe norTH VieW
PiaNo # TrAiN BAkEr pATio PuMp WHiSk
MooR CurrY # otTEr TroUt suGAr
stuMP PansY # brOWn GRub GrASs tHOrN
SHaRk # fARm ClIff PumP WAfEr CHalk
bulB # lAMb PEtal peARl taBLe
CRumB Nail lAmp GRill # SpraY
gAtE # HeDge CarVe dIet arcH
tOoTh # crUmB chIcK FLocK eArtH
wHeAt ClAw BLaCk SMOke aPPle # kNOt
SNaKe CRab pERCh caMp # BeEcH bOat
DitcH tuB # iCInG DruM MInt CruSt
ElBoW # elM FLouR PEel HOuse leEk
eaSt # piZZa pUmp SyRUp tAp Eye
MatCH MeAt # trUnK StaG HOney THOrn
FooT TasTe CocOa # heRoN Mash TooTh
WaLk # CoCOa CLay olIVe kEy SliMe
sPOoN # BAsil oNIon LilAc sonG
cAn YEast MOnth DItch # tOasT
sWaN GlAss yawN loLLy # waGoN
fLoaT SpaRk Barn paTIo PAnDa # HEarT
BeacH # piNe SconE BreaD CHAir BaCon
GRow sLEet toAsT neWt # wRen
syrUP FrOsT ropE # hAy ToWer hEArT
sPaRK # PAsta HerOn StOve rinSE
fREsh chEf # bIRch cRab shIRT
fIZzY kNIfe SNake # PIzza FenCe
FLUte rOBIn sWeEp ROAst # CLown CHIrp
poNY SwEEp # BROwn spADe pAnsY Step
TaBLe cAve aTtIc gNOMe # eAgLe aNt
ShAde SoUth # HeaP sALad FRost
hOrN WinG POrch # ToWEr ShinE haTcH
mOnTh # aPRoN choP sTonE CoasT
StOne # trAIl Meat roBIn PatIo
DraiN FloUr GianT StraW # ClotH
ThORn buRn hoRn # ManGo zEbRa
PETal sToRk fROst # cANal StIck
qUAck haRE dEck halL dOUGh # lAdlE
wHiTe BLaCk # cOcOa JUice crOw
tHuMb bOot buLb TootH # eLboW
WAfEr MEDal # drAIn SlIdE spRaY fREsH
HazEL HoRn SIng # CanaL COcoa ICIng
FErn # scONe rOasT CleAn aRch
hOuSe NiGht SleeT pEtAl SKip # tUlIP
spIcE CRisP ScEnT # SpoOn DaisY BUnnY
Roll PErch olIvE # ChIll TorcH
wATch # GlOVe cAMel wheEL beACh
StrAw TrAy CRown # pAtIo wArM yArD
grEEN fRog SlIcE toWEl rAft # LIlAc
FiRe tHUMb SkAte fRUiT # MeLt bAkeR
fOrK sHElf TreAt # lAdLe staMP
sTAir CoAst FirE FlUte # roLl steW
toaST # KitE CLiff iRoN GifT CRoak
griLL tIGEr FlUte # CHill HedgE
cheF aTTIc hORSe lacE # paSTa STep
DuSk # mIx sNAke Wax WHiTe maRsH
cUp cUrrY QuAck BricK BAkEr # PupPY
dieT sIng diG ICing # YeasT
hIVe # buSh shRUb BrUsh FlOur
sWEeP grAIn # eAgLe SnaIl FresH
sAUCe HoRse diTcH # HedGe corN
SPIll gULl # mANgo ClimB HOot SHEll
PLaNk # pIZza Skip hAzEl NiGht
SCArf chESt # ARch FlOor CHIll toAD
whEAt smILE # stAmP wHisK sOuTh
gIaNt # roCk aNt Frog kNiFe
StOVe nEt sKAte # tAsTe TEnt tREe
STove fLoOd OveN # Red KNIfe oNIoN
pEaRl LunCh apRON SpRaY # bUnCh BUlb
beNCh FleA easT # ZebRa sheET
PUppy # Pen spADE RInsE TAste POppy
STorY bLeAt oTtEr # stOrK DresS
WhAle eaRTh slEeP BrUsH # Hair
cROak HutcH # SPout BreaD oTTEr
sWinG stEAm SnOUt lEmOn # sAlT LiOn
boOt cLIMb ottER waGoN GRow # ATtIc
HoNEy piANo stEp # cRUst BRick
CRiSp # LAwn MapLe PAnDa StRaw GiANt
SmOke SWaRm # ZeBra yOlk BerRy
tAbLe cLIMb bENch # tASte ShrUb
LIly SHelf # lADle lOlLy clIFf
beeCH cOMb eArtH # rIVer ScarF
CHair # hERb HOrsE roOM WAsh robIN
WAGon beACh fEnCe # shOoT bRusH
COat HErOn raKe SCenT WAFer # GrAte
cloCK # ducK FIeld MElon ClOuD
dEsK FLOod CRust CoRe sKAte # MeNu
shElL mARsh SPiLl # sWeET CloTh SlimE
leaF CAmel # DReam CLean BaGel
SWarm sHoe # arM shEeT BrUSh oTtEr
CoASt # FlOod stALl dAIsY maNGo dRUm
rAke ChiCK skIp hiKE sTep # MarsH
SPIll Sap # sAlAd CHest MEdaL PEtAl
TUliP Rest wHiTe # stAlE beeCH
bArk ShrUb # rIVEr SHark ThUmb aCOrN
SuGar sOaP PeAr # DanCe arM mEnu
SOuTh # deeR SaLad Menu ShaDe
feRN sCARf HOuse SwEet ELBow # StuMP
sTeAm STiLe # MAne WHeel SnAiL PAlm
STeAm GnoMe # pIAno sTep meLON eAGLe
bROOk # cabIN pAsTa StiCk scENt
FlamE toWEl KNot oaT lamB # PasTa
daNCe plaY acoRN ladLE SeAl # dEcK
brOOk # StOrk Skip LArk fRUIt bEEf
swAmP # BasIl Moo laCE STOol HOwl
claW Melt # lADle COcOa flOAt
tRaY SHIrt waLl eLBOw GrEen # PEArl
TowEl raiN # ShIrT inN whEEL Snow
wHaLe # kIwi CrOAk sUGar ChEsT POrCh
TRain cLOUd aiR clOwN # inK lawN
DRinK minCE # TrAin cORn rAin chiRP
DatE GnOMe BRown # seAT TwIg sKatE
fLOcK lOaf trAIl raFt # chIrP
sLIme # CROwn FErn DAwn mArSh sIEVe
DoUgH maNGo # glASs sTaLl masH
mEDaL flAmE caLf LiLac # tUliP
Deer # SconE LIlac oVeN BlacK PeArl
stORm beE SteAm FeasT # zEbRa
peG WhaLe PeaCh Step PasTa # SpRaY
DRink Leap MinCE # aprON kneE
dIet LIon # feAsT KnIfe tReAT dRESs
caRVe BeNcH SIEve scOnE # vAsE Knee
wHIsK BUnNy Ash HonEy # ShooT wIsH
goAL # pIaNo Drop BagEl roOm
quILt bArN FlaME # rOLl atTiC quEEN
eYe dReSs Reed # Rose eAGle
fEnCe rusT WAter # PAint CrusT
gRilL sLeEp SleEt # SpADe stAg
NOrth JUIce # thaW sceNT DaisY
StIcK # rOot iciNG roBiN Purr
DooR # knEe oNioN MaNGo iNk naIL
CAbIn BreAd baKEr # cLEan bEecH
SpOut stUMp # TAste SNout SHeep
bAcOn bRoOm MinCe # bASiL bLoOm
WiLt SweeT ElBow # QUilt oTTer
dAIry # BAdge SyrUp DEer Drip
blOOm coMb liLAc # cABin mATcH
SlicE # roaST cUrrY SliDe CroaK
HaZel # TREat eArTh baGEl Ash batH
sTALe flAsK SmeLl CReam # fUdGe
CloCk stAlK oAk StAll # bAsIl
PuPpy leaF Sap Flea # CaMEl SNouT
fORk Knit # leMOn StAle kiWi
cHalK LUnCh aPPle # SHaRk BUnch SlOPe
Mash wATer # CARve FrEsh wHeeL
CaKe sLIce # Nest dReaM ATtIc GLaSs
NORth Vine MatCh # PetaL ShinE
BunCh # TRouT cLoTh PInch onIoN
sWIm WHeaT cOmB feAsT CAlf # aRch
tRuNk cOat Duck cHaLk # cOCoa
sNACk pUrsE BAkEr FAIry PUrr # crISp
PInch # CHaIn cheF patH SHeep
sNaCK GoosE PIaNo CReaM # SMoKe TraiL
TrACk tiGEr # PAtio bRoOk tOoL Sock
lEaP # beaR tHuMb Salt aPpLe
sIlk praM TulIp raiN # ZEBra TRuNk
SHoot NIGht # SteaK hOoF PeAch tooL
StilE shEEt CloTh stAiR # MIst
WAtEr # plANt traY TroUt MaplE
FAIry # QUIlt SyruP clAY Drum cHIrP
YeaR sNAck # aPRon cLeAn sonG
pARty # pApEr tIn popPY MAnGo BerRy
pipE # StiNG pLAnt SpiCe snAiL
WatCH molE StOrm Flea # brOoM
dAIRy sHEd Clay slIdE # SHEll SalaD
QuEen ConE # tenT SPout LEmon
SToRm sTeAk CamEl # fLoaT sleEP
SwIng sTRaw # BAsil Swan gRilL
beEf ClIMb edGe # clOUd feNcE
gamE stINg MOss PAnDa mONth # gLAss
HalL bLaDe # ZebRa mAPle FrAme
Swim BRIck wAGOn icE # iRon iNk
mULe SWarm Wren # arCh PAnda SHOre
FLask Knot # BIke CoCoa sCenT
GlOVe smELl CreAm cHAir # sAck
MoUTh ManGo # chiP LiLac GianT
wIld # FlOOr SToOl hErB dOuGh wOlF
misT bRoOm # RobiN cRisP biRcH
herD SOup BErRy mApLe PlUm # ChILl
lEap StOol PapeR Wolf # PetaL
GoLd # PATio fOOt clIFf dItcH iCINg
nECk GraIn # skaTE mOusE Pram
trOT PaInt LAmb NeSt # tAbLe nOrtH
FrAmE stInG # Rust LArk mIsT snAkE
hoLLy ManGo piZZa Chop # yaWn
NoTe daY sHORe MOuse # mEdaL GNome
seAL rosE sTaIr # shOe apRoN
qUEEn BlOOm CAnAl gAme sWiNg # WesT
GlOVe SpIll # peACh GRApe apPlE spRaY
PRUne cHaIn # COcoa SHine RoBin
holE BalL hoOk # aNt Yolk mOUth
PlaNt toWEl Pot BAGel HoOt # meDaL
ClUCk # sTIle pURse sTeAk cHesT
GRaVy SpIce # syrUP cOasT rInSe
hiKE toRCh PaTIo pIZZa # Rope LiGht
dAnCE sHAde # TasTe PAnda SieVe
treE fRUIt JelLy # strAW MOss SHelf
luNCh winG StrAw SnOut # GRiLl
GRaPe TraCk # pIzZa SkATe DrInK apRON
BlAdE TowEl mANgo woLF WagoN # MEdaL
pOrCh heAp Arch hUtCh # chESt
fAIRy fUdGe # fIEld fIzZy flUTe
pRiZe QuaCk iROn BaNk iCInG # pRUne
GraZe Bud # RaVen PAsTa cLOud TrAcK
diRT # WeEd CoAt heRd MOuth PaTio
FuDge BaNk TIger ClOud # TraCk
GrAPe # PeAr HeEl Wet WHeel hUtCh
pALm # ChIp paRK sWaMp FResh DREam
daIRy pANda keY # MedaL APple LAke
grOw # Stag YawN StaIr aCorN
SAUce # tIle WHeat aTTic CaNal
GRaze ToWn HAzel CoCoa # CloWn
PURse pEst ResT peA BeeF # TAste
crOWn flOUr teNT # CArVe LIlac StOnE
hOOt TOrch # fLOur cAlf thuMB
SlOpe CHill # BeLl SlEep TuliP
bulL CAve buD gRavY FuDge # PeARl
bUNny hErb lILy BirD lUnCh # rAVen
JelLy # ShELl syRuP peAK FiSh pURsE
LIGht CHick HAtch icInG # chALk
pLaNk # PaNDa HIve SprAY OveN DrInk
PArty # tIgEr tUlIp grAVy StAIr
roOF PaPer PanDa cOCoa # lAce
Wilt # ParK PlAte arcH OtteR
prUNe hOmE PinCh fAIr SHeLf # pAinT
GOoSe Drop # otTEr SpoUt elBoW
Chew mOOr thAw # mONth eLm marSH
prIZe fooT Game fLoOr # meLoN
waLk swIM wEEk SwamP ElBOw # mEal
SlOpe muD clIp # JuicE sTem
saLt # GoosE stoRY FEasT onIoN
GraTe tWiG racE taiL # Ice BaKer
hIVe MaTCh # LeaF HoLly PIano Fly
gRAIn HeDge Mint CaMel # SteaM
PrIze # pARTy HedGe bUZz ROpe brOOK
sToRy MoSs MotH bLaDe Sty # oaT
CLock SaiL CocOa aCorN # PaTio
POPpy sAuCe mOUse StAmp # FLute
gRaTe hoLLy BuSh # tUNa SHOot SyRuP
lOaf # sTIle aCORn sHeLf rInsE
Chip # CRow hOp eLBow TiGer moTh
PLate FAir # aTTic BrEaD RicE GrAte
cLAw WArm # NEwt cLUck hAtcH mOTh
fRoG roOt fLoOr MatCh # cRoaK
LigHt gUsT # BaDge stY MaPLe StiR
yARd dIRt yeAR dAiRy LadLe # tReaT
MOle # TaLl eYe BeaN JelLy eAglE
riCE VaSe # PIzza HerD fIzZy KNifE
ClUck GrILl icE Drip # iNk hAiR
bIRch CAnAl # cLeAn bloW heaT
silK Toe # GiANt FeAsT MeLoN sTIle
saiL PIck # aSh lOck sPiLl scARF
DRip TrEat Wipe PLate # Fern
TOrch rOom arcH GNomE # ShruB
NEwt mAPle swIm # fResH tRaIl
STOve PerCh eAGle # sIevE MArsh
niGHt bUsH inN tHoRn CRuMb # sWAn
BrOom SuGAr noOn Pear # MEnu LaWn
sTAMp # snAKe sPoOn seeD posT
tOAst cHALk # BAcon tReAt SonG PesT
BOne mAtCh # LemoN Chin TOoth
GRApe hiKE # spARK wHisK ChEw siEVe
crAb aTTic robIN liME # Sail
wiNg GalE WHeEl Glow ZeBRa # SwiNg
bOne CLimb Knee lEmOn # TUliP
CaRve Ride # HEel STeaM SAlAd GLovE
FiRe dRiNk icINg # skATe dAisY
poST # shOp oliVE haZEl PasTa
sLIMe mOUsE bEeCh # TablE ChesT PlUm
KiWi # pRam irOn FramE riVEr
FloCk coAL lILAc oliVE # kNoT iRon
BReAd # gLOVe BAdge fIELd BEef fLoOd
CRop bEd SlEEp bAGel # FIEld eLboW
fAiRy # gIft icINg aTtIc SugaR
tilE # TrOt iCINg SnAil chAIn DiTch
SaLAd PiZZa # tRAiL taRt FeAst ShAde
CLuck cHiLl HATch # tRuNk WhitE
CLOth pRUne stEp # kneE WhIsk
ROck # bUll cLImb lIlAc SmEll
FruIt lAmp rOaD leAp # TaBle SpOuT
smILe BoaT mUlE cOasT # leMoN sNaKe
chALk baND CRuMb aRcH # SkATe ShruB
Fish # glUe iCIng DReSs hOLly
Mop # sTeAk SpaRK eaR GLass WaGoN
pOLe dOll porK TUlIp # HedgE SHore
CLoWn HEart BUnch BrOok # cOaSt
PlANt coRn # dItcH sLIde AcORn lEeK
BrOWn bArn ShRUb brUSh # CAbIn Chin
WATch bIRCh scENt # chIcK bEncH sHEEt
GoOSe pIaNo SmeLl SwArm # Claw
StEAk crUSt # skATe fRosT cHef
glOW TrIm gUlL # HaZEl ZEbra mAPle
WiPe ClIp riDE flOOr # WAfEr pRUne
RacE # paSTa Clip aTtIc liGHt
cAMel mIlK StORm slEEt FlAsK # steW
JeLLy slIMe shELl BrUsh # sTir
Coal CrOp HoLly # pIzZa SyrUp
PlANt SmeLl notE # PiAno Home
Pea DouGh PIano # Shoe SnOut
Bird rIvEr BAdGe # BrEAd rAveN irON
FLaSk lArK sToOl PAsTa oTTer # saCk
tuNe # peSt SweEp elBOw BaGEl
sNow nECk CrOwn # skY roASt skIP
DaIsy PANda SUGar # PAnsy aRm danCE
pinK # cHop ATtic gRAin PiANo
hAwK snoW # twiG LIght PiAno
BRook shADe # SkATe meLoN sTem
coRK LiLac # ChAin TOoth tUna
Moo # STar hOok pEaCh PoPpy BrOoM
MilL cRoWn ClocK # kniT BRook
PEaRl SPOut aiR tRouT # PAtio StaLl
SHEep PlaNk # eAglE sTaMp FLask
oiL # mAnGo FrAme ChAir wRen
POrch STOol rAVen # olIVE eLboW AcORn
fOrK # gRaSs rINg rIVEr zEBra fIZzy
dOUgh BLaCk tOOth # dItCh tRaCk
fRAMe CLIff # meLt cREAm HatcH foIL
BuNch wEst # scONe stuMP SweEt
SHOre TrOut Tree # HutcH HeroN
fLaMe BenCh aPRoN # Thaw ToWn fLUTe
sNaCk wHIsK acORn # ChIck wAtCh
cOoL LiLac COal inN # SoIl SnaCk
GoaL bLAck LaMb paTIo ZebRa # kITe
BuNNy GlOw Lily # TrOuT lOllY wHiTE
SToRy HOuSe olIVe StALl # mOutH GNOme
pAth Cold Rot FloOd poOL # SlOpE
MINce YeaSt PRIze ATtic CROak # iCe
StOVe # mOUth wArm stRAw CrUst
PLaNt SWArm DAte pASTa # PAper mOuSe
STaLe SLope BeEch # pLaTe ShoRe
piNk # ShIp iCIng heROn knIFe
nOOn crOWn LuncH # cLouD TracK
SeaL # corK ATtic oTteR tiGEr
POur SnoUt # MAnGo steW rInG sPOuT
Line BeAch KnIfe # WhITe fEncE
miNt sWaRm WatCh DrAiN # SharK
FUdge WaFer dReSS # eAGLe tOwEr PASta
ChAin # daNCe PAnda tRAiL nORth
beLl # SliDe STaLl SHell DrAiN FlEa
Slug TorCh # FLOor shRuB PUrsE luNcH
Dirt Feed # irOn MedaL OtTeR
heaD # FenCe aPplE ShIRt plAnK
FoaL # maNGo appLE crISp pEacH
RoASt Moor NOrth HEron # ShooT
WilD # pouR SleEp CAbiN FlOoD bASIl
SAuCe GrApe HEel raCe # zEBra pLuM
SPIll # sTIle GlasS bELl CRUmb ZeBRa
sPoOn Raw soIL ChEw # oVen hawK
wHeAt dRiNk # kNIt SwEeP PAtiO kNOt
bRoWn Grub # WaTer COcoa MeNu
Pool GiaNt oIl fOaL SHElf # PatIo
HORse Rock bAsIl # cAbiN FloCk
SleEt # sHiNe tRAIn iCe tHoRn BleAt
hOp GraSs StAir Wash # piZZa
loaF haIR SoUth aPplE # tULip
mOUTh SLIme heAD toRCh # hutCH eYe
trAIn polE StuMp SlEEt OnIoN # TRunK
StAle nIGHt # Tent ToWel PAtio
pAPEr soAp poUr sWaMp # cOCoa
JElly # sToOl HOrse HoLly rEeD
pOnD StUmp Knot LemOn # OtteR
FAiRy GRaTe iVy GraZe WaTer # peTaL
WheAt # DiSh Note MinCe oVen
sIp BuZz # sAp gulL sWiNg GlAss
sTar # HOrse aPRon rEeD Moon
CHaIr # PaNda croW atTIc ToaSt
fAIry KNife # rOOt WEek Eye tRUNk
sMOke mOUse sWAmp WHIsk # SpaDe
EaRth pIzZa # ShIp zeBrA AppLe
bUd LolLy bAdgE # syRuP golD
gRaIn ponD SIgn ponY Bag # poRCh
cHICk # ToWer SHed SceNt keY HEArt
WhAle BEach STeak # chiN eaR aTTiC
WOrm WiSh ParTy # SUgar mONth gRAVy
qUEen fLoCk beEf # oAk bEnCh
bALl CLiMb # blUE CrUmb CHair SmIle
hoNEy baTh oWl BEach CrUMb # cAMEl
GUst GraZe # Stir DRess LiLac
hawK PerCh MEat # StRaw aCOrN hEARt
cARt LIlac hUtCh lIGht # whEaT
linE # Hill iCIng ClOWn snAiL
pUPpy ShIp SlICe hEAd # pEeL lAdlE
PLaNk Map SNaCk # SpicE DReaM icInG
GoLd # MAngo edGe knIFe Leek
FlAme baGEl smeLL PaNsY # bLeaT
pRuNe sHOp Cub Ash SHrub # ChaIr
WaLk # piZZa SkIp iCINg DrAin sUgAr
cOrk bitE SHrUb # WaTEr kNIt acoRN
ParTy PASta SOUth # DaIsy WhitE rUSt
lINe # StAle fOal tIle YeaSt clIfF
bOot tHUMb MoNth # sHoOt ChesT
BlOom banD # COmb SMIle CLEan flOoR
PORch # pLAy aSh SprAy acOrN roW
PlaTe pETAl BleAt cANal # pEck
wAlL tiDe wElL # QueEn AttiC QUIlt
BRIck # StoVe PAInt oveN Tent QUAck
Bone fuDGe onION # sHADe PursE KnIfE
stEm GraSs trIm raKE tHUmB # bLOOm
BUnch SwEet nOSe # aTtIc heDGe
cLUck # PicK ScOnE ScEnT SnaiL snAkE
NigHt doLl FIeLd TuliP # tRouT
tUNe # Boat GreEn oTTer PanDa
Rat sTOne fROsT cHef aTTic # SEat
Wool # ManGo PAsta SpooN stAMp
Ring # peCk CHIrp GrAin grEeN
pOnD gifT SwINg # BrOwn cLifF pIncH
LiMe # dUCk ivY sTaLk OveN damP
Cool FRuIt LoLly # sToOl CRust
eARTh QUeen # gOoSe DOugh onIOn
jaM ShEep jUicE zeBRa # chIRp
slOPe RoasT # zeBRa PRize toWEl
BErry # paRk CrIsp BAkEr DREam GrASs
tHORn raFt # zEBra bUzz knEE bRICk
waFEr # crEaM cLocK wAtcH oAr
PINch WipE # scArF LIlAc Drip clOTh
gruB soUp grOW # PapEr PasTa pIZZa
ClUCk BElt BroOm WAtEr # SmilE BOok
cUb # lILAc sTiCk tHUMb iNk toAsT
pEACh Oar pINch # FrOSt WheaT MatcH
hAiL PeRCh gLOVe # fRUit hOof SOUth
SheEt BIrch egG tOrCh # OtteR cheW
pIpe # cRop lILac poOl peaK MAplE
STiCk FLoAt Oak pAInt # aPplE nAiL
STork # mANgo rOom WagoN CoCoa
baTh cLiMb QuAck # bEaCh SkiP
tOWEr sEat yeAr # pLAy elM spaDE
BaCon CoCoa mAnGo woRm # Blow
vIne # cARve STick wRen eLBOw
sHEep GoOsE # eLBow SweEp sTRAw eeL
Bull # PeEl BlUe bEe lADle beeF
SHArk tARt dArk FloOd TrOt # otTeR
FLoat sToRm Rat # WOrm PaNsy BrOoK
pOpPy # PipE Ivy BriCk pAPer iNk
DanCe # cAn SnoUt cAnaL PetAl
teA # FLag BerRy eAgLe riCe aNt
goAT sTIng HoUse # BLoom Bean
WhAle Bike hONEy # MeDal SMOke PaRTy
rAvEn ShIrt LanE # gRAvY KiNg StEaK
TrAIn # qUaCk sHoP BArk sToRk aPROn
BUrn DaIRy # rAvEn gReEn MangO GrAvY
PrIZe WafEr PaNDa PIZza ClIff # PEel
HoNey PIaNo BeRRy aPRoN # eyE sToRy
dAwn CLoud mInCe # CROwn MeNu SmOKe
WHale # PizZa lAmP iNn STem fizZY
cLoCk YarD DolL # arCh oAk bEAch
rIPe paPEr # yeASt trAy FEaSt SwAMp
GRApe SpaDe sLeEp FresH # sTar
posT CHirp oVen # DrESs SnaiL
StOrk PiNk toASt # fLOor kNifE
HoSe stORy FrOst FlOor # JElly
tuB # shIRt MArsh TrOut rIVer
StoNe PIck tIDe necK # SHIne cOCoa
Bean # SaUce KniT CocOa LilaC
bLoW clIMb TowEl # sTrAw cHesT
DAiRy fAir Lily fOiL tiE # HeArt
grAZe KIng # shINe MArsh Wren
rOse RiVer # sTONe GrasS tRee SWEet
SPiCe SlIce SmeLl # cLimB bLaDe
viEw Pole CLown olIvE # GnoMe
dATe flOOd feeD # KnIfe MElon
hOUSe diSh cooL LilAc # MedAl
shEEt # nIGht stiR asH tRAin
SAuCe Vase bAGel # ZebRa FlasK
bOWl Mill QuIlt # ElbOw StilE
SHark # PaNda PIZza sPARk yEasT TrAy
lIon WHEel # GnOme eLboW smeLL
weB balL SweeP aProN PeARl # oVeN
StaLk pAInt BlADe # CHalk pLanT
fIZzy hOof mAzE RoOf moUTh # oNIoN
flAMe rooF Wave SToOl aCOrN # flUTe
StOrm QUilt # SmOkE StIr TrAil tiGEr
SpiCe CRiSp iROn oiL GReen # MapLe
hoP pUPPy # PopPy aSh HoLly aPRoN
stALk FROst BakEr pANDa HarE # CoCOa
WiSh TaIl FiSh # apPlE tUna plANt
sOot GRass # oLivE sPoUt ivY
GLue # porK tuLIp GratE elBoW
STiNg maNe dReAm # fUdGe gRaZe
daY laNe # Hail BRead LiLac
PUPpy # BlADe pINe ShEep Heel hoNEy
reSt # sOur Gate sAuCe CHest
sLIDe # NosE FReSh JUice Ash oLiVe
BAcOn # aTtIc WHeat ChAin eARth
seEd # SliCe edGe DisH HAzel
BUNny # JUice SyRup ScenT tuLiP
CuRry # StINg SLEet sOUr Diet sugAR
CuRRy pAlm StaMp # FLutE yArD mEDaL
bIrd cRUmb # rAce smIlE dReAm
GaTe tAIl WaVe WhAle BeLt # sIeVe
fuR BunNy Tub cuRRy fENcE # sHRub
GIant shORe # nIGhT fEaSt sMoKe
SalAd PizZa # EdgE FLaMe PRize FleA
tuNE # CaRt SWaMp attIC appLE TulIp
SouR MulE coNe GulL # QueeN BacoN
sinK Cane siEVe KneE # Flea
HeAt # GOat StONe sLEet treE atTIC
TAll FEnce # lEMon PeaRl toRcH
MaZe HAzel apROn # SlOpe knEe
hoLe cANe # oNIOn lEMon ScONe hOneY
dReSs ShAde eASt # EdGe pAth sWeEp
toWn TrOUt # kniT bROok BirCh
mOle sTEAm FResh HaZel # WheaT
CAMel FOil GReEn LiGht # SnaIl hAIl
crOWn waTEr pAnDa scONe # wasP
WHaLe # pIZza Heap mazE sWaRm
ploT cAne plAy chIRp # BAcOn eLBoW
belT CrUmb eASt rINSe # StEm mAPle
tRIm # sOOt kINg snACk WAgOn bLOom
BrUsh # BeAr sHEet GlAss PetAl
FroSt GoaT CArt # PatIo COcoa tHorN
MoUse # sWARm seeD Room DRess
sWiNg HolLy PiANo # syRUP holE PiNCh
daRK FiELd arcH iVy POrch # eyE
cAmp sanD cHOp sOUp comB # aPpLE
sTaMp # PasTa spiCE MoSs LilaC
daRk doOr BaRk SAlAd # sTOol rINsE
liGHt # seA TAste sHIRt sHeD PlOt
pIne sTUmp FResh HERon # ThumB
GriLl liMe # HilL iCe SPiLl DoOr
pIp Toy crISp poRcH # pUpPy POppY
HOrSe sCARf # deCk RafT DEsk saLAd
Pet stOVe # eASt weeK StRAw eDge
dREam StONe # SmiLe desK Kite
tAlL # weSt STraw CaMel raCe
eAt # GOose StoRm BLeat LEmoN WaGon
pEaRl BRoWn BaCon # pETal onIOn
Plot pecK sOot GLAss # RIpe cOAl
BEnch WHale # cOCOa BeEch toOl SnOUt
cakE NOse TaSte tORcH # Net sTALk
pANSy pLaTe sLOpe DRess # Leap
wOol StRAw # Plot pIAno PoPpy
Burn pORk # RInSe sPouT CHesT SYrUp
Bed JuIce HedgE ScenT # gusT
WhEel # Day heeL TRay hOLly saUCe
MoOn mInCe GnOme MeLon # FenCe
dOg miLK fLAg SHElf # lEmOn lAdlE
soW beRRy # olIVe bAsIl beeF
dOve # ScoNe LIlac SIeve BacoN
bOOk ClIMb ToWel RoAd # PIAno SMoke
cRoWn GalE # PAnda lIgHt nAIl cLotH
DAwn BaKer pAnDa sTrAw # hOse
WaSp # LAnd aPpLE bAdGe Lamb nOTe
tAbLe QuaCk boOk Eat # Hoe DuSt
haND BunCh arcH # SUGar PRune hUTch
mAnE BLoOm # nEck onIOn acORn meDaL
BiTe sNaKe icINg # sAUce sHaDe
gOOSe wATCh ViEw # aSh dieT saLAd
StOne # dUSt BREad GrAin BadgE tiDe
FlUte Milk SwEet ElBOw # StiCk
BikE WHIte GAle # sTeAk COast eAGle
gRaVy laND BagEl # sWiNg yEasT
DoUgh BAnk NiGht onIoN # StoRk LIght
Nap moOn Heap # MInce LEmon
pARty Wasp HatCh PASta # yEasT
CHick hoT bEAcH hEROn # cOCoa bRiCk
vEt CHaLk BIte # GlOvE CAnal kNiFe
cABin WAtch # SnOut TRain huTCh
ShIne aIr shoE # BRUsh STeak rOBIn
bRiCk cRAb liLAc robIN bEAr # ClOCk
bEECh sLiCe # wALl iROn ChAlK benCH
MEal # DrAin aProN cAnAl PorcH
ChICk PinCh BAke Ant hOrSe # StAir
gOal hALl glUE StiNg lIGht # lILaC
gRApe slUG Map # DOUgh aXe sleET
hoMe Fog # MouTh Egg BLue DoUgh
gRAZe miLL CReAm irOn # eeL TrUnk
roaD RivEr # atTiC frUIt HivE roASt
SNack # CoLd BAker LiLac HeroN
dRoP fIeLd # olIVe sHeLl feAsT
SlIDe WEed # FEed hedGE fUdGe ClifF
HeAt # Cold PAth Gold NiGht TIde
PaiNt Flag aXe SalaD # PetaL
GraZe WaTer aXe WaFEr WeLl # heDGe
cLOud laND # fudGE scaRF FlasK
GRape fRUit # pAINt StaLe PatiO
farM sHElf MOss # clEaN sPicE
CHaIn clOTh CAnAl tuNa sHOOt # hOsE
caMp liLAc MaplE tUNa # WHite
sinK GLaSs # PAsta cOin aTtIc
pIn caRVe pAnDa SweEp # cLaw
cLOud saND haNd sNacK PuRsE # chaIN
TarT # PIzza FLOur zEBRa purR SPraY
lOCk Coin COok sTALl hoE # PinCh
sTeAm mELOn SwAmp # snOw mAplE
beAk # cRAb AtTic ShEet kiWi
ToWer mANGo # CAmEl coNe rOll cHaIr
BOil sAck DrESs # Sky LilAc cHIrP
tOad SHeet BAdge ZeBra # gReEN
Dusk # weT sNAke wHisK sIeVe
qUILt PLaTe hUtCh aXe hATch # qUAcK
gRAPe slUg glASs WhEEl eARTh # gReeN
sTOVe PuRSe # weeD CHew wHeAt sEw
dUSk # SLide rIPe tiGEr knIt STeAk
STEam Wool prIZe SoAp # aPRoN lArK
HOok thORn # oTtEr SnaCk ShruB
SWaMp cuRRy # bAcOn sTaMp BunNy
BREad StoVe FLOat Bee badGE # eLbOW
lAke TRail # ZebRa SNake baSiL
mINce sWARm # GUst DAmp cLOth MApLe
cLeAn lUncH # OnIon QUeen loLLy
facE ClIff # cUrRy fLaSk Fly
lAne wavE # KneE FIeld Sew OveN
SLime STair # ZeBRa iCiNG CHair SmEll
CoIn ShaRk MonTh # sHooT wHIsk
HAnd # tIGer NOrth Fern drINk
Cake COast aXe CrUst # ZEbra
bROwn # CabiN Ant BaSil wAtcH
hARe eARth cheF aTtIc # Peak
wINd STraw fAIry # aCOrN SyrUP fUdGE
bOIl THuMb hilL luNCh HOwl # kIWi
cAVe LILac pIe # toaD pAInt oLIVe
SLeep BaLe PeeL WaFer # CReam CrISp
bANd clIMb chILl bIRch # cAbiN
sPICe dAm SpaDe CrIsp REed # mEDal
STaLl # pIZza Clip buzZ cLiMb
SPRay DaNce laKe WhEel # yeaR
meAL bRoOm eaGLe # cROak beEcH
LuNch siGn DrESs FlOur # hAil
DItch # GIAnt ShEll snAcK flAsK
COaSt cOOk # aNt SNake DaNce aXe
Bowl bOIl hoWl bUnCh # wAGon SToOl
mARsh sTUmp # ChIll BRush slEEp
StICk BLeat HoRse # aProN seeD
fLoUr RoaSt # brOoM fLoOr pLaNt
BaLe # Sip TOWer pIp sTaIr piZZa
DrINk FlOor # SkaTe oVen Bale
beRRy Crab # SiGn raKe liOn
cARd aTtIc FlOat # FIeld OtteR
Card MouSe # EdgE CreaM FLour
wOod sTRaw # oLIve FLoOd sTeaM
QuEEn dAMp CLoUd sPOut # SHEep StonE
tRuNk poSt tuLIp # hAtCh kNoT
dOVe bREad peeL # LaMp TAble EdGe
fiZZy RoOf PoNy # PaTIo COcoa Lion
tRAin saLt # pIn sWeEt piZZa
RaVEn paNDa chOp atTIc # nORth
dovE Silk # oveN BlAdE TRail kNIFe
BUnCh # SPoon TAble MoNth bleAT
pERch PuPpy # ShruB Eye cArVe
SLIde BrOom edGe # Home BeRry
SoCk Log tRACk SoUth # sWiNg GOosE
ViNe sLiMe # bUs sinK DRess KneE
ShArk Bun ThorN LunCh oLIvE # sPArk
Hut BIrch HutCh rAIn # AtTIc hEARt
TOAst corE liLAc # TuliP tHorN
fOOd sCaRf HEdGe arM # edGe PrUne
sAnd GRass LAdLe # sWan TreaT
wInd eLbOw cORe # bowL EdGe ToRcH
FraMe # zEBra reD PAsTa PRize sHOre
flY fAcE # ClifF caLf LiLac aiR
Wood Beak # MoUse aProN dRINk
ShINe tOOth blACk # TAble SkatE
LOck GraVy # cOcOa sToRk crUsT
mAp CoOk # mAplE sLIme FloCk sHeLl
rAt sHAde MatCh zEBra # shEd
woOd # View oNIon iCINg dAnCe
SOck PLate BAker # PeacH GratE
GrAIn FlOUr CanAl # croW LiLac RoaD
hUt # MouTh Stag JuiCe WagoN
sHoOt Fir sNoW thOrN # MaSh iROn
fAce SHElf # cHIll lADLe rOll WaTer
Fin Bus KiWi HousE # sPOoN DaisY
miX tReAt # StALe stY OtteR stAiR
ShiNe BaKe RiCe # arCh PaSta ZeBRa
baKe ThUMb BEech cROak # cOcoA
Beak Fern SNake # Knee TRee
Tie # Bin bRiCk sinG DReSs TAblE
sPaDe ToaSt Pie sEa stAiR # PASta
ChiCk NOrth BAke # StAir Pear
wooD StRaw Moth # baCoN thAW
claY AtTIc # arcH necK BrOWn eEl
owL HEart SweEt # StoVe staG
shIRt MOss TOOth asH huTCh # TROut
DiTCh feeD iroN # FLoUr WAfeR oNIoN
ToOth PIaNo sTIle RoAst # leMoN
holE MoNTh # leMoN sLoPe pAnsY
dAIsy # CuRry SyruP Fry sHruB
FruIt # pOt rEst FOot NEst spoON
STaLk # PanDa pAsTa SPaRk sTIng SpILl
fLOCk # WafEr skIp aIr rAke pOUr
sTiNg # Gust irOn Dust TrUnk
heaT sOUth PAnsY OtTeR GIAnt # DanCe
RaCe faiR # CHef PiZZa fLOaT caLf
sTOrm Dam # Oar RoOm sWaRm CamEl
mASh sToRm dAIsy BLAde hERon # deN
pRUNe # Pip faCe cLiFf ClUck SpILl
tOol # lId troT plUM CrISp ladLE
dAMp # Hand Rope DanCe oVen
SOUth DaIRy # tREat Eye BLeat bEeCh
FIZzy StAlk # zEbRa lOlLy bLaCk
BoIl leeK doLl SHed # STAle FUdGe
leG SlIce # eAGle JelLy bEecH
deCk CLoUd BakEr otTeR # trOt
gRUb sTiNg CabIn # cRoaK sLicE
FrAMe HeAd rAvEn # EdGe HOney SIeve
BunNy coRe ATtIc oVeN Sty # onIOn
STick # PAlm BAker aTTic MeDal
soaP gRaSs BadgE apRoN # Leap
StOry wAx # trAy weB CUrry FeAst
Ear yAwn gRaVy # wAgoN rObIn
piG # sHeEp HoUsE GrAiN tIgEr pLot
BUnny sPaDe HOUse acORn # FeNce
Mat # Red HoOt WheEl MaTch MEloN
lAmp StAll SmOkE # PloT PEtal SoAp
FrAme Barn # smeLL PUrsE DraIn LIme
GRiLl SoCk FiEld # SkaTe EdGe CaKe
jUiCe GraTe # zEBra PRize frAMe
bENch # Web saW hAm eAsT cRumB
sPaRk MOss # apPLe sTuMp kneE
bUsh # saW basIL PanDa WhisK
PeACh ShOre pERCh grATe # EAgLe peAr
CaRVe pASta leeK pEtAl # ApplE
cOAt lILac QuIlt # SPout SteaK
SHirt cooK Fir tRoUt liLAc # otTEr
BOne fLaMe KnIfe # FenCe Bean
wIPe Wing whALe # nIGHt SWiNg whEeL
sHARk # Wish cakE liLAc aPplE
mOo # BlOom ToWel soUp DreSs
FlOCk lAmb Milk CamEl # lIlaC
fIZzy cLIff # zEBra PUpPy craB
eaT cLoCk # arcH otTeR rOaSt
PuMp pIne tuLIp # PetAl pLanK
QuaCk wAsh Bank # pANDa nEwT shOE
sNOw # FEast twIg taRt tRoUt
GrILl # PLaNk BlaCk aCOrN BAkEr CrEam
BoWl Bone Coal ToWel # aCoRn
staR GrASs # Fair PaSta PiZza
fAIry # WafEr COcoa BErry cLIff
sTOry sOw sPrAy stILe rOASt # BerrY
PEach Mop # ARch LoLly acOrN plUM
pERCh trACk Ash Drop # tENt CoASt
hEAd # LIght edGE aSh teNt bagEL
piE # sWaMp HoUse PaTio fLea
KIng clOWn # nIGHt inN QUIlt iCiNg
jElLy pLaNk lUNCh # HOlly ShaRk ClIp
STOry CLock cLUck # cURry cRoAk
daIRy bAnd # dRy banK EdgE PanDa
FLaMe ParTy # WAtEr syRuP taP sEa
cLUck Dig TrAcK SUgAr rAke # ScArF
GLOve pIg sTOvE # egG SwEep eLBow
PoPpy rOof PlAy # STOol pIAno fAIRy
DrAin hAy groW # heDgE WiSh eyE
BLaDe clOWn aXe cRoWn # hEEl PinCh
GLoVe StOrk # weSt eLBow TiGer
pArTy SlOpe ToOl liMe ToWEl # BerRy
DAiry hilL # iVy HOlLy ArCh Play
FLag groW # tWIg ToaSt aCOrN SwINg
BlUe SHaDe # zeBRa gRAze FuDge lEAf
GiAnt woRm StRAw FrUit # tHorN
STaLk sAlAd acORn liLAc # snAiL
FAce roLl ToWer Wall # cOCoa
rOASt blOOm # stOVe rInsE bleAT
hOOk winD StrAw # WiLt GRAin ChALk
Mow haIl CloTh SnAIl # wREn leMoN
caRt ATtIc TrEat # HEart OtteR
sEed GlASs GRIll TasTe # lIlaC lAdlE
RUst # colD aTTic Flea stiR
sMEll MoUse # lEmoN CHiLl mInCe
Sew Corn sTew # RInse FLoor
RiNg HouSe PlUm Tune SlImE # nAiL
rOot pEa BRooM CHair POPpy # iroN
LOlly prAm tUlIp # SmEll yArd
SHaRk # Pan sMOke pAnDa tOe paSTa
gAte StIng # Melt LIght ClOwn
gaMe StiNg SCent # PEak SnAil
HazEl RoCk JELly # skaTE GOosE LOlly
Lid pinE RoAd # Knit oiL pATiO
fRAme heROn smILE sTORm SheLf # smeLL
BroWn WAtEr # SnoUt tRot ToaSt
MarSh # SUgar sPOon FREsh kIng
hOrn Milk LaWn DiTCh # SnaIl YEar
miNt bROom HUtCh cHAir # bAcoN
SlEep spILl YeAsT dANce pANda # cHIRp
dEn # fIEld gnOMe slUg WafeR
cONe # FlocK leaF ToWel Tail
chICk # WhALe sOUth ChesT stIcK
MOuTh SmiLe # shiP DreSs LimE MOusE
dIEt fLOOd # StAg BlOom BAgel ComB
sPICe feNCe cHef # sWeEt DRess
Note HOof # SWeet SHoot HeRoN oAt
gRaPe siNg # ChesT fLEa heN iROn
ClOTh shELl biRCh # cAbiN sPicE
SToRy SliCe # syrUP feAsT ClifF
pEaCh CroAk aPPlE # pORch BroOk
frY # scARf AttIc ShIrt tORch
reeD RIVer FRoSt pUrSe # otTeR SHooT
deCk # bLAde bUlb CrUMb FlOor
Calf Bin Seal feRn Meal # eAGle
sMOke SweEp # CHew RIpe kNeE eDGe
stORm MOss tRIm DaIsY neSt # sCOne
lEg quILt ligHT # stAiR PursE
QuIlt Tune Owl # tunA SwEEt KneE
StAle flOAt sHeLl # tAsTe SHiRt ClIfF
haM # soUTh appLE stUMp FRost
WHeat LArk Tea Fair kneE # aPROn
Raft QuAck aTtiC scARf # Bus
poD frOSt pApEr # stAMp fResH
WOol # DAte wIlt sTRAw oTtEr teA
loAf pEaRl GrApe FlOor # peEl
gRAin dOUgh fiG Wing # fIn dITCh
slIMe # sNOUt tOAst sKAte pEtAl
loLLy maNGo # pRIZe PUppy maPlE
FLAme toE pRam # SoUp sHEet CoCOa
mOnTh # tRAIn chOP smiLE hatCH COcOa
CrUst # JuiCe steW Fire Stem
SliDe StaLl Tie # tarT GiAnt arM
bOg # THUmb dOuGh rEEd SugAr mANgO
brOOk GrUb # BAkEr cUrRy FlOcK ShELl
pEt # chIRp DItch YeAst tASte
fRAme # rafT smeLL MOss ZEbra
StaLl sHEEt SwINg PetaL # sHoe BOwl
drINk riVEr # sPrAy WHisk WiLd
stICk CrUst # skATe MArsH wreN
boOt THuMb MAtch BrOom # chIrP
pEARl # pOpPy claW lIlAc MaplE
SAuce PLaNt ScenT attIC # neWt
Deer drEAm Herd GNome # PIAno
BrUSh hivE MouTh # HeroN OLive
Tin rOt # Coin HatCh ZEBra MeLoN
patH # pIZZa ShoOt eARth oTteR
cLUck SNacK # cOCoa cRoAk boaT tHUMb
Cap Den # sTALk eArTh apROn Ash
SlEep piPe # pOppY sLOpe pRiZe
CaRve # disH Oven LiLac POnd
StaLk # rESt BAkEr drINk Jar CrOak
sTALl CrUst # gloW sTIng HorsE
sEAt gLaSs DoUgh PiAno # ChaiN
FLoCk shiP goaL sTIng BRUsh # STEak
sHELf GOose wAfEr # Newt HeroN
CLoUd HoNey PaTh PiANo # ShoRe yARd
weEk twiG wHeAt wHiTe # kIwi
Seat CHaIr # PIzza tREat MEat reSt
CaRVe pAsTa Step # ShEet MArsh
fRy Tin # tOrCh Knot frOG iRoN
sPRAy GOose # syrUP YeasT rooT
jUIce jeLLy SIeVe aTTic # GRaVy iCe
CHalk sEAt # FlAsK tUna lIGht SnACk
BeNch hOUse aSh hoRsE # cOCoa
caBIn beAcH # snOUt DaisY beD
rINse FluTe # sEal Tree Meal
POrch gReEn # EAgle pErCh ClIp
SIgn # BAnk MOnth inN egG WhiSk
boOk # hERb BeNch MeLoN kNIfe LEek
tOy mIll stEAm # PlOt sPIll PANsy
Pet # SheEp WAtch SlEet tOWel
BLaCk GnoMe apROn SweEp # bLow
sHaDe cOasT JUIce # FlUte PeaRl
ToOth # blOoM thaW lIGht TabLe
FIzZy cLoTh # lOcK Ash Fly GoosE
SPoon sHORe CoAst # meLOn Stem
PlATe ChiLl bEeCh # rObiN hAir
poNy sHEep # syRuP GOosE sugAR
Mop Coat sCoNe oTtEr # peTaL
rIce # PuRr sceNT HoRsE ManGo COcOa
pOUr RoOt Sow FLoat # owL sWaMp
BEar # gREen TraIn tUna PaInt
StORy gIaNt bADge # rObiN Year
MOuSe FloAt WheEl MatCh # cRoaK
souP bArn # BuLb crIsP Cub MAnGo
lACe HAZel LoAf # pATio SLope HiVe
trACk SaLt # lakE PeArl aPpLe
BlUe SwIm fLuTe wOLf # SeeD smIlE
TRack dAIRy # HEdGe fLaSk Beef FacE
hoOk bUnCh BakEr PaSTa # brEaD
CLuck GlOVe # cHAlk pLANk pUMp TuLIp
GraPe hUt GRaze # POur NIGht tuNa
TrAil tIgEr hilL PErCh # StaIr
TOWer # fRUit eARTh kitE rafT kNEe
MAtch Line pIcK WiPe NIGht # neWt
bIke cLImb # kNIFe mInCe cheF
paN BlaCk # apPlE sWAMp FLask pEArl
PlaNt roCk PapEr # tUlIp trUNk
peAk sHeEp # skATe fResH stUMp
gLoVe heN GaMe FEed # TRee hEdgE
SOot HaLl sToOl # FlAg SAlad lIgHt
ShARk nORth ScOne aTTic # Heat
cRoWn sTIck PanSy # CRoaK sPaRk
PoRch Fork ARch HoOk NiGht # rOoF
biKe cRUMb # nEck tRAin eARth
DIrt gRiLl frOg SHelf # tRaiL
lINe SpiLl sheD # FrEsh ChAir
BAgEl JeLly golD Lily # oTteR
coW chICk cLoTh maNGo # cROak
Book PrAm YoLk trEAt HoOt # smILE
Pin chILl bEncH # elbOW Shoe
ShIrt warM StRAw FruIt StAIr # hErD
STAle FAiry # leaF FrOg Meat iVy
Cake STew hIKe fReSh SkATe # wHaLe
cLOwn # locK CAnal STraw WaGoN
Mug ChaIn sugAR PansY # whEaT
wATch # TOwer cOal swArM halL
BiKe STiLe BleAt # feNCe StiR LilAc
hErb # NiGht rIpe PaPEr bASiL StUMp
QuaCk meLt Dark mInt # FrAme
Food hoT FloOd hAZel # oNIon
bEAk # grUb sTIng rINse knIFe
golD pECk # SlEEt wAgoN spARk goOsE
Bat HeaRt # OtteR SteaM tHaw
gRiLl stORk # PlAte CHill sTeAk
QuIlt riDe # dOOr BreAd StAir
dOg SaUce Sign FlOOd # gOal cHAiN
siP Bell # MinCe GlasS naIl
rOw bEACh HeRb Dish PeACh # sTrAw
pUrr # shIp grASs heDgE riNSe
cuP BriCk cHAir # sNOut WHisk
deSk SalAd Lake SlIMe # HeaRt
LaWn cLOwn PInch CAnal # Chew
cAp CleAn cuP qUeEn cANAl # sYRup
Coin Pen CRoWn PeRch RiNse # chAiN
Dusk pLAnk # skIp snOuT AppLE
pArk Lion pArTy # PAper ONioN JeLLy
BRoWn FaiRy PAnda # syRuP dAisY
grAVy RivEr DoOr WAgOn # TriM BUnNy
Chip MoOn ChiN # Van pUPpy WaSp
CoIn stILe PansY # meDaL Stem
HoWl fiZZy Wolf # spOoN CRisp
cAt # liLAc StAlE goAl trAiL oWl
sPICe PUrsE SLeet rAvEn Vet # sWan
mEAl Mow smoKE MoSs mAPle # wAGon
paRTy dAmp FieLd tUNa # eyE tAp
brOOk Bulb LoCk suGAr # bAsIl
dRip fIeLd wipE sTrAw # pAPer
sOUTh MOss maSh # wARm ElBow sTEaM
BAle # trIm sCeNt CamEl ZeBra
maT # CreAm FLour DrEam oTTer
sHORe mOUse # HOme DReAm SmelL Game
pAiNt # Nap Gift GRape iCIng SHeLf
SLice # DiRt ScenT PatiO SnaiL
MEat # sTIle aPpLe BleAt pEel
cLOck # gRAte KIng aTtIc SUgaR PeCk
Blow # WhEEl SwIm hOt CREam PatIo
bUrn cLIMb BUnch PaPer # WheaT
cHiCk pIncH iCINg nEt DrOp # WAtEr
MOuth DAiry BRIck # SOuth cHirP
gLoVe paINt STep CoAt PiZZa # gRAiN
qUeEn trACk WaTEr # CLeAn tRuNk eaSt
ChIn # BIrCh bLAde CoMb noSe roBIn
buNNy buLb Pony buzZ # onION
dRaIn fEed sHeLf mOSs # GnOme
hAIr PEaCh qUEen Ash RaVen # sUGar
HOlly dRAIn lADLe # dAIRy Weed SAlAd
caRVe bRIcK weeD # rOaD TOWer TOweL
fIZzy ClIff SHEll gIfT # FlAg PUpPy
RaVEn paNDa peG pIg # WRen BageL
BUnNy ShaDe # syrUP menU CrEam
lAne StaLl SWeet aPRon # eASt
Hail tOOl QUilt PiZza # TRail
pLANt sLOpe Cat # hONey BUsh pIZZa
pRUne # PUpPy newT lIly TOwel
Moor spARk # WAsp paTIo rIpE aCoRN
BrOWn TAil DAwn # wilT ELBow STraw
StOry tREat TrOt DraIn # yEar
SHine prUNe # DeEr CleAn SpIll
paRTy PasTa pANDa spADe STaMp # peAr
tRUnk # cAt SnAke ThOrn BEech
crOp AtTic # spADe PUrsE steM
toY fLaMe Wolf sLEet # lILac
Bean fAiRy BUnCh iVy eaT # hOuSe
pINe # drIp fIeLd ClIff PeArl
pLAte dROp # steW GlAss MEdal
pooL winG CRop Bin # poPpY iVy
HAtCh FLAme SpADe # mAtCh FenCe SpIce
slICe # wAsH hOe tRaIl heAt wATCh
souR # roAsT MaNGo sNouT crUsT
PLaNk # PaSta skY taRt PAInt GrASs
stONe SPoUt # PeSt oLIve GrASs OveN
BlaCk boX hEaD # WAsh WAlk bAsIl
DRiNk # GUll NoRth PATio StAll lARk
Wet HOle sTONe # FeNce TAble sKAte
KiTe GRAze # pRuNe SLiDe SieVe SpOuT
sooT Bean sTORk ManGo # FLea BACon
mONth WaRm NiGht # gIaNt Stag
sWaRm # tiDe aiR hORse LiGht
qUAck BEaCh wELl eLBOw # FlEa ChIck
bAt # sHrUb yEAst roASt pAtIo
WHIte poD # SWEep oVen stEp Wren
WHiTe TOoTh STOrk olIVe # rOLl hiKe
ClOCk GRill BakEr # lIlaC driP
ridE WAfEr BIrch frUiT # chIrP
STorm # PIAno SmiLE sWArm ToasT PATio
sLIDe RoasT # pAsTa GRape soUTh
fuR # ScArf LiLac trOuT saLt
