EaRth # DREss # StEp GlaSs arCh LilaC # CrISp
thORn # PAint IciNg # PInCh MinCe biRCh cARVe
NoRtH # traIL WAteR LEMon oTTer DraIn # sHIrt
sLEeT # DRess STeAm daIsY bLOom dIeT # brOoK
QuEEn SMoKe cLEAn prIZe curRY # rooM # CriSp
SCarf TReAt # EarTH # elBOw WAfer # Stew BAKer
CaMp # trAy slEEp sTORy PlanK # DreSs # SnOUt
ChiRp cREam ShEep cAnaL # hiLL # GnOme # PeAch
aPrOn diG BoaT # SnAKe # oLiVe # dReaM Fire
DrInk # IciNG BAnk # scOnE riNSe # Vine MinCe
Rope MinCe # ToWeL # SHeEt SpRaY FeAst # GRain
TRUnk hEn MOuSe # Chin # QueEn kNiFe gReeN
WhIte # liON # WatEr PiNCh haZeL # NighT PEArl
coRk # CakE CLoCk Beak # scArF beRRy # SHrUb
SheeP # Tile SheeT QUilT chESt hoRSe # CLOth
CHIll Cap rOaSt SleEp # TastE leaF # bAsIl
woOD # SWIng # Tray IcIng PoPPy scoNE # GraSs
Note # SkaTE # SteW DRain # oNIon kNiFe APRon
eLbOW # TraCK CLean pLay ZebRa # prIZe QUeEn
apRON cLImb aPPle crUMb # paN eArtH # STale
seeD # PatIo SNOut pIANo # eeL # pEtaL sPOut
MarSh # SConE # rINSe pASta DrOp # MontH GrApe
bRUSh # CLimb aRCh bLoOm # acoRN boiL bAcoN
toAD # pAtH # DoUgH AttiC tRaIl pATio # EaglE
saLAd CRoWn # Seed spoUT sHeLL # pIanO # YeAsT
boOK SToRm SToRk # STamp # Rake sWaMp bLaDe
sHAde STing # RIde raIn gLuE # TraiL # JuiCe
GnOme # KneE knIFe rInSe # RiVer tRee SLime
FrEsh GRaTe GruB # hEat # bRUsh TaSte # LuNCh
MoOr # gIanT # BarN grAIn goaT sPraY # gRaSs
beNCh # ShRUb FiSh taSTe # GiaNt # SieVe PaSta
WHEel wHalE bIte # STall bAGEl SnaIl # stRAw
PeRch # LIght # scEnT # gAte sHIne aSh tORCh
coCoA coW # sTorM AcoRn # coASt GRaSs # Trot
heEL HeDGe # hIll # elBOw JelLy # Stew hOLly
cRUmb biTe # clIMb bAGel # laMb SilK lIlaC
corN # crAb AcoRN # cLIFf GRAin # robIN DrinK
nOsE kIWi Cane Lake # irOn # sHEet GraTe
Seal # PAsta # LOlly PEtaL JElly asH # feaST
hOrSe tROut hoUSe # fLutE # riPE fruIT # MiSt
noOn cLOUd # LIlAc Eat CanAl # GratE aCoRn
sToRk waVe # sTICk # aXe fLOor SwamP fLoUr
quACk Trot # RuSt # tOotH qUiLT trOUt WHiSk
meNu # fUDge CLouD SKaTe meDAl flAg # SToOl
OniOn PuppY kNit # POppy kniFE cuRRY # ATtIc
BACon # ClOCk # monTH SMoke BEnch laDLe mATch
frOg CrUMb sWIng # GlaSs frOST # TabLE # PEarl
TRee CArt # deeR SpoUt sIeVe # porCH dANCe
rinG WAgon # riVeR PIAno # OnIon CoCoA # MOon
BEak SCenT # SnAke # GnOme WHEel # LemOn aPPle
sWArm daMp # stORm POppY # thUmB apPlE # hANd
EAGle # sWeEp sWEet # cHip sNOUt sceNT Tile
sAnD tORcH STinG # FrOst # MOnth rUst siGn
SoUr clOWn FLouR # lIon trOuT # FloAt # PErcH
soAp # CLiFf # oLIVe gLaSs SaUCe giaNT MaplE
LAdLe # Bus SHade DreSs prUNe eYe # SpraY
FUdGe # cOlD # sMiLe MeloN # dieT cOCoa sHADe
PRIze # CaBin # sTeP baCOn fIzZy bAsiL fAIRy
coIN DEck olIVe # sMOkE # DRess sTOol coAsT
cROwN # AttIc hOwL SKAte ChaIn # otTeR PaInt
sEaT STAir cRISp PapEr # scaRF # piNcH cOCoa
Pour # WAter sOur mOuSe CLouD # oTtEr sWArm
trEe knEe stOrK # kITe OttEr # SnaIL # HAre
slUg # SHeLl TWig # dReaM SliDe # cOal slICe
BAgEl hErOn # egG # RaVen # FOal haZeL meDaL
druM # QuaCK BrUsh # SAnd dOuGh # PandA BAsIl
tHaw # cLowN CLaw # cRow # BrOwn crUSt trAIn
BEeCh tOOth # nIGht # aSh Knee # Meat MoUSe
bulB # LoLly bElL STool EAGle # sToRy QuEen
CreaM # GRaVy STaLe # salT reSt BasIl yEASt
SYrup eeL # NecK # peCk cleAN # WEek clOcK
hONey # pErCh # deSK PartY # deCk paStA tRAy
whALe corK SwINg # HEron # TigeR oVEn # LiLAc
wHEel # SoAp ToWeL sTUmp wooD BLoom # SToOl
slIDe sMEll slUG SPill # HAll # silK lOllY
SauCe # NIght # NoTe wAgON PuRSe wiSh taBLe
BaKe # cHICk RIVer calF knIt # STalk # WatEr
HeaRt CrEam SLEet # roOm # FLUte RoaSt eaGLe
CoiN # cHALk HEArt cLuCk soiL # MoutH sHIrt
MarSH fIeLD # SHElf sTalK # rolL seaL waGoN
sTONe fuDGe # canE PuRse # LanE fLasK # caMeL
BLAck # SigN # SnAke tiGEr knIFe # SPark ScENt
hatCH # BeNCh # BLaCk PAnDa TraCk # snOUt rInSe
GrAze StalE # HAzeL SalAd roBIn # SlidE # TEnt
buN HEart # gRAZe # aTtiC bLeAt # TWig QueeN
walK # cABin FaIRy # stRAw ATtIc StinG PlAy
fAiRy # shELf BirCh ShOe DaiRy # sHeeP # ArCh
beECh # raFT HeeL heROn sHeLf # GraSs bEef
RObin Bale # CAbIn SalAd # sTiCk BleAt sPARk
rOCk hoRSe # LunCh oAr # sTuMP SHore TrUnk
FEaSt ShOot # EaSt cheST # aTtIc TOoth aNt
sMilE MooR # GriLl GooSe sOil # gLOve TrAIl
beaK BriCk DReAm DriNk # bLaDe # ThUmb # SmeLL
TorCh # sPaDe TruNk PlaTe ArCh # slIcE CLuCk
clUCk pRUne FlOCk # liLAc leaP SHine # BeaCH
ShOot # CHAlk SpoOn WhiSk # pEtAl Silk hEROn
GRow MoSs # ElBow yEAst sHooT RoaSt # loLLy
PaPEr tHOrn # ShIrt # sOng WheAt asH # gaMe
bADge bAnD gLow Web # nigHT # gREen ELbow
STiCk chaLK # MiLk # MaPle lIlAc hAil # lilY
TrEAt # sMIlE BoAt sMeLl frEsH # seaT fRosT
sTEam lamB dArk # FlamE # CrEam # BLadE SkaTE
corE lamP fLOor FRame # ScoNe # CLIff CAMel
pAInt # stAMp PanDa # PuPpy # TOast LiLy aNt
mEDal TwIg # SteaM MAngo # tABle OnIoN # eDGe
kinG knOt clOWn # Knit clEAn # kniFE # TiGeR
jUiCe # TunA STiLe wrEn # jeLlY PruNe PeEl
plAnT PiZZa # FEnce SWeEp laDLe BreaD # aRcH
FiZZy CHill # PoNy # sTIle # ovEn siEVe RAvEn
GrEEn CaRve # rOoM gRAvY # IcIng # cHesT coCOa
PlANt MouTh # leMOn SPiCe # RaIn oLiVe Heat
GlUe biRCh # flOOD iroN # fIre # BroOm SHrUb
snOw PAnSy # BROwn snACk KnoT # sTaLk sPoOn
ChIck # HeDgE hoOk # PeACh # AcORn LighT oNIon
noOn siNg # OnIon # iCIng # CoAsT egG gnoME
HUtCh fIeLd # steAK bANd dItCh # bReAd sHeLf
SHoRe FloOd SloPe flY # daIRy # fLocK PlAy
wHISk FLoCk # neCk haIr kNIFe ChaIr # Knee
BrOwn DaIry cROwn bERry cLaw # Fair # TraIn
flOOd sTIle # Head SloPe # ROad WOol # fleA
Stir crUSt # stiCK raFt oTtEr # ManGo sHirT
MAtch yolK neT # chILl tREat # FLoAt neWt
STory # SwEEt # oLIve wHiTe GLOve Knit # Dry
cHaIr KNot # Seal rOw StoNe ElBow # CocOa
FlASk SoOt waVe MElon # BalL # PlAnt wAFer
flASk # sHeLf lEaP CAmeL STeak # smOkE leMOn
slEET # GRaSs lIgHt gLAss Sign # ToasT GiAnt
PEaCh # soUp flOaT sTUmp flaME # ComB # GLaSs
glOvE # SwINg CavE # swaRM RaveN # CanAl DRess
Pot # WHale CLoth heDGe beECh # eEl # beLt
NoRTh BERry # oVeN # clAy bUnCh scArF bOne
diTCh # MeLt RUst hAtCh # diEt # steP tOAsT
WAtch # PaTio sOcK Loaf Post chiN # fiELD
PupPY Menu HouSE # FenCe # SpilL GLue # GRill
ChIrp # dIsh ShEEp edgE PaPer Red # shaRK
blEaT # THUmb QuacK pAlm bluE # SpilL # lUNch
caVE STove ScaRf # rAvEn CLiff roBIn # GifT
DItcH # mOuTh BAcOn mATch # tOwn ClucK stEw
HoLLy # Tool pAnSy StoOl # onIOn tHoRN CHaIn
StOne gRApe StoVe # SWEet # onIOn spOON # SIgn
hUtCh pLANk # StAMp Cub kNiFe SHrub # hiVe
Band # dAiSy # anT tRaCk yaWn # tRaiN SaLAd
DoUgH WhiTe mANgo ShinE # oLIVe # GnOmE sHoe
strAW MApLe sYruP APple FLOur # dOlL # tHOrn
sTeM # CLOth # Seed haTCh saLAd haiR PLaTe
SWan tRIm CoAt # BRoom pASta StooL # onIOn
sYrUp # coOl shElL scEnT # CrOp sTALl ChIlL
TuLIp cANe # sWeEp cRuSt # Leap FruIt suGaR
CHiRp # GolD slEEp FooD mElOn StoOl # sWinG
BoAt GraVy ShoOt PANsy WhEat # PasTa # WaFer
bAkEr sOcK rOCk # WAtch # ToWer sUGAr boNe
HuTCh hOuSe # Wish GoOse # Dish MousE juiCE
bOok cArVe # bloW HorSe bROok # CRuMb # lUNcH
sNACk wHeAt # heAT DeeR tOWel SweEp # shElL
CHaIr # fLOor pOur # flOUr DaIry FlooD pARTy
hoNEy # GaTe hoSe # coNe eAGle # cHaIN HOlLy
TOwer PLate sAw # roASt DAnCe # FraMe snOW
TULip # West DraiN fResH wrEN # frUIt # CaMp
TuLip hoNEy # NoRTh Lily # CHip Soil # bRoOK
TOWer FeNce # Deer # BacOn fAIr # RaVen feASt
pOd # GriLl SpadE # PiZZa BadgE # SalaD SUgar
bReAd # Lace HeRb LilAc eYe # bOil # TAbLe
SoutH # gRaPe oTtEr gOOse GuSt # YeasT SuGAr
sInK # beAR # BUnny BeaCh stORy PEach # tHUMb
HEad lAKe piZZa SliMe # iroN # SHeep # roAd
bLACk # shRUb SNake shOE # spICe THumb spaDE
pAtH DAnCe # pORch SnoUt WaTCh sHoe # MatcH
Swan Ear # zeBRa # ParTY # swINg GrazE sTIng
cORn # pooL # chIn apRoN rAVen aCoRn # cheW
BaDGe pLAnk SanD # ShaRk # SLeep CanAl # nORTh
PoRCh # cRoAk # atTIc soCk oTtEr # sonG WatEr
fLuTe # miNT SluG LemOn # flAMe PAint # JuiCe
LAmp BEAch paLm ATtic # parK patH # hEarT
Calf # fIzZy lOlLy # pOny DaISy fERn ClIFf
stALl BuNch sTAr AtTic # StoOl tRiM # StorK
Inn Wax # CLean StaIr # heROn # TOrch PaInt
sHaRk # mooN # Van LemoN asH KnEe # RoaSt
CuRry # GoaL # ClAy crOaK puRr HEroN apPlE
TaLl StOve # Tail gRavY paLM PEtaL # paTiO
brICK PEArl # rOaSt # bUlb Toad ZebrA # ToaSt
slICe piN # WOlf # SpiCe asH fleA SteaK
CRoAk caLF # spARk cHIck # Hook SaucE spOoN
brICk # Clip broOM bulL pRUNe # TuLip FLoCk
moO sOUTh # gRAss LiGht gOosE GiaNt # moUSe
StAg # tiDe bAtH PatiO # IcIng aPPle # cOnE
piNe # sHOre piNCh # sWEep DreSs sprAY irON
BAkEr soNg SNake # DoUgh WaFer # NiGht DReSs
woLF fROg dawN # sTiNg # aPRoN fLoOd # GoosE
QuiLt # hOwl JuicE chEW # sWEEt cRow lILAc
Toad # BunNy coRE # pAnSy ToaSt puMp # cHESt
SLope BunCh # ROpe LuNch # mApLe BAcOn moUSe
hooT # fOod BRooK FLood # hAZel fLoUr # SHelf
bUNny sAil YOlk # yArD # mElOn # sPilL bIkE
BeECh # hAll WeEk # WheEl Neck hoLe lIlAc
haIr # mANe thaW # smoKE # GLaSs CoaSt hEarT
caMp # bOWl # SLOpe brUSh cArVe GrilL carT
Pram BLeat # gNOme TeNt sTraW # gRaSs GrAPe
pUrr Tide # spoON TiGer # BErry # HOrsE TrAy
pRuNe roaD # PluM # rOaSt plOt # ToAst PlAte
LOlly BaNk PeaRl Year # mEal # Bear # meNU
HAzEl heEl bUZz SlIMe # baSIl WhEel # apPlE
GuLl WaGOn # QuIlt # pOnd fEaSt aprON fOaL
PIzZa # hOoK WiPe # ShooT mAze apRoN smiLE
PANda snACk # mEdaL # bakE GrASs # bROom rOBIn
MaRSh # cHaLk # Ash FLea sOap sPaDe # skIp
vaSe haWK cAvE # WhAle clEaN FLaMe # lADle
cRiSp # LiLac sLOpe mIlK # sCoNe SAlaD LioN
shARk raT sIEVe skATe TasTe # GraSs # WhIsK
COin PeTal # moOn # SHaDe moNTh eaGlE # FiSh
BeRRy SIEve # MaNGo # ovEn PatIo noTe neWt
MArSh # BaLe Tart TuNa peTaL # TulIp # sOUth
DaIsy # haNd sPRAy fIEld # BusH ThaW # sauCE
frESh disH # DrIp WHisk cRIsp # dUsk # fIsH
PouR tOWel SpouT # WHeEl # CurRy tUlIp PArty
BReAd Swim sCoNe KIwi # sNoW edgE # mInCe
rOsE # cHiP # HiLl scaRF crIsP # Rain cHiLl
BrOom # sPOUt WoRm DOugh # roBIn NIght # ToWn
Well siNG raFT BAsil FrAMe # lADle # apPlE
TReAt PrIze SlEEt # HAzel # ChAir sMEll ChAiN
hOwl STory chEw # BuNNy cheF # CuRry # JeLly
pANDa taiL # pIzZa MaRsh # sHIRt Wish # sTraW
flOUr FLAsk # DAiry DeSk fRUiT FresH # loLLy
HoUse # CrOak # sTEam # sHOoT sUGAr BakE sTeaK
COal # tOe rOll Plot # GriLl # HoUse PiZZa
cLOud FOil # FiELd SMile # icINg # BEecH FuDge
STall HoLly # hEDGe olIVe BEll JElly # MaPle
CoRk sLOpe # rEd SYrup FlOod # sAuCe # rOCk
CaRVe BlOOm # aXe Well # DaNce JeLly maTcH
WRen Face blADe # caKe bAdGe # cOcOA # daWn
GRaVy foaL # pEar MEDal # paRTy # oWl sTaIr
StaLl CROwn # LaDle # swEEt SlEet sNOut FlOAt
TRout # sPOut NoRTh BleAt # MOth sleET fLutE
poNy # winG SpoON swARm BERry # MinCe # FrOsT
SmiLe GlOve # Tide # liNe # MEdAl HivE smELL
bLAde MAnGo # RIde # OnioN FudGe cLiMb juICe
wILt # gOAl yEASt # grAVy winG # GrilL MinCe
hONEy bLeAt hOLLy beeF ShOre # HeArt # dreAM
sPAde daMp # SlIde # aPpLE Bed # dRaIn sleEP
NAil Pear # tRAil ZeBra Sea # liLaC SteaK
CLiff # beECh kNIfe bEe chAiN # eDGe cAkE
bLAde # clIMb # lILac luNCh STeaM HutCh # dRaIN
SLiCe StiCk HoRse # tEa # woRM # sTEak wHisK
StoRm SWamp stAG DrEam pAtIo # riCE # sPooN
caMEl SheEp # aPrOn heaP # HerOn SeaT SMeLl
polE FrOst SpADe frEsH sToNe # GlASs # ClIfF
FoRk pEck fLooR PEacH # cHIck paRk # ToRcH
PLAnt East # Eat # CoaSt # pAInt TAste patH
LamP # DoUgh PaNda NoRTh # MEdal SugAr SmELl
FruIt # Cap cLOud Pip apRoN # SKip # AcorN
chAIr CLoud TOwer TRouT # SweEt # BuNch # PAtio
sTOVe nosE bOne # GOosE # sLIme CLImb # LemOn
GLove # TIger # SHell sCeNt SPIll sTAr # ovEN
rOse wHiTe drIP SwaMp # dAnCe # aiR # RInse
guSt coaL TROut # cLaW lIgHt # ToWel cHESt
GOat # STeam PLate # ZeBRa # DReam CaNal CREam
FLoat pURr # TuNa # pOrCh suGaR CurrY sHoOt
ChiCk # CRumb hEdGe Drum BRiCk # tHUMb # SHEet
SwEEp sLEep swiM # stAMp CHirp # DreSs # CrUst
TowEl # STump # HolLy PumP SwAMp StAmp # PoPpy
YEaSt DriNk # mazE # GiaNt mELt # rOaSt FIzZy
coAT QUAck ScoNe CLuck pRIze # tuLIp # FRUit
sHEll # Fox tRAIl # shEEt PeaRl ShoOt seaT
TiGer sTUmp RiVer # CAmEl # PUrse mAplE sLICe
LIght pARty # egG FLOat yeAR # SpraY BeeCh
puMp # pLUm sYRup # GlaSs pUPpy # lamB BuNNy
sTUmp BIrd # StAMp # rIde sWAmp prIZe # tuLIp
fUdGe sLiMe # edGE sKip # feNCe DrIp eARTh
TrEat HAtCh crUSt # aTtIc roaD eARth # HoUSe
FiELd hAil # Rice # SHiRt rAce ChiLl trAcK
GloW fLAg # welL # HeDge MelOn FenCe wAGon
TraIn # mAsH CHaIn # moNTh rInSe Hose hORn
CRow # FLaMe leEK # roPe eLBow CroaK # leMOn
Pipe # oIl TULip # Roll hawK PeaRl # hOwL
cLOTh # aTtIc maSh # LiLac maNGo PEtaL # CoCoa
piANo # SyRUp # tASte # PlANt Note yolK iVy
CReAm MOle # woOd maPLe cLoUd # LilAc wEeK
BEnCh noOn # PonD # TooTh conE OnIon # cLOth
pUPPy # bARn pOlE CAbin # JElly dRinK # sAlAd
bUrN STile # STraw # CHef # cLOwn ClIfF cHaIn
FLute haTCh pRuNe # aRCh # bRUSh ChiRp bItE
FEed SMOke # trUNk Lake # trACk BaGel # HedGe
WAter # StOVe stIr Moth nesT # TooTh nEWt
drOp # diG cROAk BadGe # lArk paTiO clAY
StoNe sheD # STove # BeAch # FResh LiGht ovEN
tORCh # EasT # MinT DraIn toOTh frOsT Coin
beACh # Soot ReEd PiaNo tReaT GiaNT # bLadE
SwArm # TOol sTOrm CamEl swiM # LEmoN # BirCh
CaRve # sHeEt PaPer QuIlt # aXe # sHelF RIver
DriNk # MonTh SNAke # oTtEr PaPer Ant # PiaNO
LaNd dOLl # hEaP Edge # sNaCk BAgel # haWk
PupPy HOney huT # yaWn SyRup # BadGe ThORn
MiLl # qUeEn WHale quILT gRaZe # Bean giFT
lOcK # GuLl plATe SpIll # PaPer TulIp # acORN
gREEn # stINg SHIne # tWig # glASs ChiCk glUe
tHORn # wHeAt Dawn # Peel Claw # cHeF lIlY
yeaR # CAbIn # eaSt ElboW yEasT flOoR # REst
BaKer pLaNt # aCOrN wHIte SHeEp DanCe # sTRAw
ChaIr CAbin BAKer tRAin thaW # RobIn # CHeSt
POPpy bulL cHIrp yEASt # shIp # bulB # shrUB
BriCk pOrCh crOp kNiFe # TriM # piNCh cLIp
flUTe # FoIl # SNaCk # oiL fRaMe kiWi lIlaC
Mow SliDe ElBow # lANe bEaN StAir # blaCK
bUs heaP # raKE # hUTch rObiN PEach # DAisY
dAIry # bREad LiLy # blEaT BirCh bloW # pERCh
sTem SoOt SlIDe WhEat # BRoOm # BaGel soUTh
huTCh tArt ThuMb # EArth # Web # BirCh BEeCh
walK StAle # wHALe # Flea LaDle toWN aPPlE
rIVEr YaRd frOg # BrEad fUDge DrEaM # WaFer
sTOrm # mILk SwaRm SHark # CarVe marSH # GAme
cAnAl Bark pLAnk # saCk CLoCk # sYrUp # oAk
STAle dooR # sTIle SoUth # saLAd Moth # sHOe
GuSt # Soup Grub FlooR ShrUb # SYRup hEARt
HATch Game frY scArF # eArtH # Pram # frEsH
tiLE fLOCk stAIr # glASs SCarf gloW # PiaNO
PRam wHIte cREam wiLt # WooL # SieVe cRoaK
SpiCe # grUb sTiLe # gLaSs pANSy CrAb # FizZy
flOCk # mIll # luNCh mElT fLutE SNaIl # HutCh
TeNt # CRown # MatCh Town # eaSt heROn cRUSt
Tie # GraTe # FAIry WaFer sTOry rIvEr sieVE
pURSe SHOre # Mane sTir # piNK # ShiNe PianO
pECk # snAIl GRaTe sTaLl # iNk CAnal # pLaTe
BRook BunNy # PoPPy # Key bLooM Tune # brICk
WEed bUNCh # cRUMb # AtTic fUdGe stAiR feNCe
MeLon DaIsy # PlAnk aPPLe # loCk # sKy eeL
roSe TArt HeroN # pUrSe # SLeep # OtTer BeeCh
cOaSt WatCh # HOnEy atTIc pAnSy BUsh # paStA
sPArk # DREss # CrOp # bAsIl gRApe baGEl gRAZe
PINch POol AttIc WagoN # tOrCh aPPle # trOT
GrAPe pERch sTem # pOrCh GreEN # drESs # FIeLd
cRab # CHaLk CoMb bulL cOcOa # bulB # kNoT
LacE # Jar WHeaT Tuna raCe # TrunK # atTIc
wAll # vaN # swaN HivE pAsTa # liLaC tOwEl
qUaCk BLack PeaR # clOcK SPark FlaSk # earTH
BEach # ToWer BAcOn hErB roaD # SHore MoUTh
CHalk SHop # GOal BrooK # shARk PoPpy shaDE
PorK # bIrd CloCk fLoOd FlASk # HorSe # CrUMb
FEAst # LEaf Moss ZebRa # roASt eAr # frOsT
BENch comB # poOL # CAmEl TorcH ToWel pErCh
Pond # hAil BeAn # sNaIl fLOOd ChaiN fOoD
cORe sinG # ScarF sinK tuNa resT # stuMP
CLuck # DusT TRuNk # BAsil bAcOn tuLiP # SCEnt
BloOm # SpiCe FRame # ViNe FLame # pEaRl oLIVe
Kite Ball grAiN PeaRl # TaiL eAGlE # raFt
StoNe mOUth StoVe Cart # StAr # maTCh stOrK
cLOTh sHed STaLe # Feed ScarF # BeNCh # DreSs
trACk hAm # stIr dREam # sALAd ShaDe # trUNk
BuzZ tRaIn BluE StEam # glOVe # sTIng # DReSs
YaWn # BuNCh # aiR # bRUsh sHIne PursE sPiCe
RiPe GraIn GrAze traY norTH # tRAin # FizZY
FaIry homE ToWer # hoRSe oVeN GNome # DaISy
gREen CliP gALe # HOlLy # grAIn sTiNg Tree
WOrm # oAk # hoRN CRoak choP # meDaL cHAir
wIpe dITCh WAsp # dooR howL # eLBow MoSs
CRoWn DiTCh GroW ClOwn heDGe # liOn # GrEen
waTCh # sTRaw aPrOn suGaR # irOn FLea # WiSh
WAtCh mOUth # bATh # hUtCh bRoOm BrUSh # toRCh
brOWn stICk # rAin StaLk # GrASs CRuMb TriM
fAIry BrOWn # pONy # CliFf poRCh rAiN # NorTh
stALk # GrASs CloWn GLass tHORn yEasT # loLLy
sTAlk GifT sACk # knIfE sPiLl OniOn # siNK
BlAck # GRate PaRk # PlAte # aCOrn laCe lOcK
BrOWn # Ice BaKer SlIce WaTer # laDLe # rAIn
BeLl QuACk Feed # SPark # eAGLe MarSh LAdle
FLAsk BLack woLF Flea cOCoa # SleET # wHIsk
liNE # cLeAn BAth # cheF nORth aSh # tUliP
SHeLl # TrUNk # MElon SMoke SpOon # hoRSe pAPEr
rIce View atTIc # piZZa JUice # Dew # DriP
fIRe Can WaGOn MedaL # ShIne # PAnda # fIeLd
peaK # HedGe # LIne fUdGe pLanK MedaL # eDGe
oIl CHeSt # tABle # Pet stEw FenCe # sNow
fLOur # SHelf SpRAy Peel # STOry # eAGLe puRSe
beEf # ToWEl beACh # Doll # LiGht GolD CLifF
SLeEt # keY # Toe SMoke # grEEn toASt BroWn
saLT # sTIck sTINg sPaRk LaWn LIlac # ICing
WheAt WEst # TReAt TAste # hOuSe WAter # QuEen
GiaNt # TowEr iCiNg # Owl rOaSt PeTAl # SWiNg
Moor # banK # THorn # SnAil SHrUb aTtiC oVEn
Home HOse sTeAm easT # shOoT eaGLe # heRB
sHeD PuRse sHIRt burN # sCeNt bRUsH # seeD
wHEEl BoOt # SMell # oTteR MelOn # vIew leMOn
sPOUt # gRaSs foX # OLiVe SNout # giaNT fLuTe
BaKer # Nap gOat # Elm apRoN # eEl mANgo
ploT cLOth mEloN # blOOm # lUncH StAmp # SnAIl
ShEll # dOVe sPiLl edGe SNAil FeNce # shElF
slICe WaTch # lUNCh arCh # GatE # GrASs HatCh
SOur RavEn # SHOre Oven # SauCe aXe # leaF
blOw eAr grUb # STAir # TaLl sweEP graVY
MOnTh SwEEt # snOUt # Date NIght whaLE sIgN
stEAm # fErN sTOrm sWArm Star # sOur mEDaL
sOUth # gLASs wASh iCe bROwn # TigeR sCEnt
GaLe WhIte viEw SlEet # PiaNO SIeVe # TOwel
Bike racE fLaSk CraB # fRUiT PEach # caRVe
PiPe tRaIl # fLOAt mAPle # CreAm # cHef irON
tASte SMiLe # dItCh niGHt # CLeAn # weB doUGh
Rat BACon # FlaMe feRn # slICe fLoUr sKAte
poRk # ToaSt ToOTh # oAr # pIck SuGar tRAcK
HoUSe # kiTe gRApe sMiLe SLope SkIp # gooSE
SCOne Soup CroWn SYRup # rInSe # oLIvE onIOn
STair # Vase ChaIr WhaLe dRaiN chEsT # hAir
spOOn HOme # AprOn poLe # sTraW ComB zEBra
NeSt # Wind Hoe # tRaIn GroW # GraiN drINk
fLOAt # shELf FOot # sCArf CloWn # horN clEAn
PiNe chOp # DANce # Wipe # liLAc hiKe glOVe
CLOth # wAsh # HatCh # asH BeaCh SwaN heeL
wIlt tROut owL StUMp # tRAil Step # RoBiN
stONe cABin BLaDe # cHin # Tap # AcoRn stEp
yaRd GRaZe SyRuP # WaGOn # FudGe # menU aPPle
lArK ClUck BleAt elM # knEe # teA scOnE
FaIry # FaCe faIr yEaSt eDGe # FeaSt # fEeD
SLIme pIne # FrAme # Knee Drum # plATe sAuCe
HOney GrAIn # sTAMp rooF # SLeEp Moon bUnNy
cuP # Mist # scArF SiEVe sTuMp sKAte CHIrp
Card # Oak SUgar # SNake # SHAde tIGer gNOMe
taSTe # CRuSt acORn coLD # aPrOn cRumB # creAM
SKate Post tUNa # FEAst # prUNe toASt # rOASt
pERCh # Pork BRUsh DoOr # paNsY cRoAk # atTIc
qUeEn taBLe quILT # aIr # GReen SHore # WHeAt
FEnCe fLOck RiNSe # bAcOn # Chef baRk niGhT
bALl GriLl PETal # QUIlt FlaSk rinG # blACk
HutCh # BiKe BuNCh nAil eaSt # SnaIl # aTtiC
sTEAk PlaNt BLaCk # Salt # taBLe # BlEAt HaZel
gRiLl # SwINg FiELd ICing # SpAde winG mAplE
wAFer coRn swiM # HOof # sHip # AcoRn sLOpe
sTIle # haND CoOl # WhIte GooSe sHaDe sHoP
raVEn sHaDe BRown # waFEr # owL swIm eLBow
DUsk # GLove DEsk # grAvY # sWIng roBIn sIGn
Mist # fOIl PaiNt cHIll daIsY # fiELd # MAtcH
sHiNe Dark CHain # MarSh # VinE mONTh saUCe
Gold # clOUd hOLLy # lAnd hoOF AcOrn # JElLy
sHIRt # coLd SWEet icInG sHoe # iRon dAnCe
eArTh # jUIce Arch LIlac BircH # BlacK iCINg
MOnTh # ShArk wAsh tIGer # wIsh # whISk SnOUt
CROwn # gRAte # sTINg DitCh # SnaKe DReSs wHaLe
cHILl WhISk # Hall bROok coOl # bRooM # oaR
gRAze # STing pIzZa # cRISp cHeSt King # WHEat
StAll # cHoP stY FlocK # bAGel # oNioN sTeM
ROof # ROot # cLIff hooF scARf fLoAt sTooL
BoOt # shARk Coat # sAil # jUICe ChilL GRate
SliMe BLue # elM # easT eaGlE cOasT # aTTic
bAdGe daTe sPAde # dAm eLboW MedaL # sLIde
StiLe # WaVe Stir BRead WatEr FieLd # aPPLe
CHIck CaMel ChALk Face LiLac # haZEl # haTCh
fUr FLaMe # SHore dAte # gNoMe # atTiC fIELd
TRaIl # DreAm BaKEr # FeaSt aCOrn rOaSt MelOn
loaF hArE # flEa shoP maNGo # sWArm aPRoN
sPoUt cUb Vase oaT # sPRaY # WatcH baDGe
MaTch # bUNny aRCh cLoWn STicK # bErRy LiLAc
BROok # hiKe DriNk # hiVe # riNSe PizZa SMoke
WeEd # mOle BRead # mElOn # STOrm wRen cHaIr
sHEet burN # HoLe # buZz asH # StAIr WaGon
PlaNk # PAint PanDa # diRt laWN apROn tRUnk
bUn FroSt # sTOne # oTteR bAKer Bite sWan
HeaD # DoVe SWeEt wHIte spRaY weSt # spOUt
crUSt wAsp ScONe twiG # scEnT CRisp # cAne
TrAIn STiCk DraIn # diTCh ManGo dOuGh # OnIoN
birD STOne sTir # lAwn # sLiDe # swEeP CAMel
drINk # Root Pram kinG # tREaT PiANo # drUm
LOaf sLIme cLiFf sTem Ice # aPPle # eYe
waFEr BeaCh # aPrOn MaSh PapEr # eLbOw SpOOn
CaRd paN ZebRa # STIle # bREad # SleeT sTaMp
CrOWn # dAIRy PlAnt daISy # lanD # arcH rOaSt
bAsIl gRiLl # asH FRuit COast # guSt # bAGEl
qUeEn FluTe # bARn SlIde # PeaRl Bud ZEbRa
mInCe DaNCe # snAKe aRm # mOUSe FRame # sToVe
MiLl bAle miNCe lADle # iciNG # sTem # cLIMb
stOVe # gLASs # SWIng TreAt wRen Hare BOwl
HOot # tIe pAtIo # stAMp fLooR # SheLf toOtH
POst MOuSe # tAsTe QuEen taBLe # PlAnt aTtIc
LaRk JeLLy Tea skATe syrUP # Tree # DreSs
GuLl sHEEt # Bull saIl tRaIl STall # sauCE
WAtCh qUILt patH # quAcK # aRch BuncH pERch
MeaL hikE tiE Path # knIFe # atTiC # tRee
hErd DRain shIP drEaM # sTar # roBIn # haNd
bIrCh StALl # ArCh # ThuMb sHeEp tRuNK sWeEp
PiNk ThuMb Boil # CRumb woOl # shRUb wHISk
Leek # sKy GraTe HoLly trEe SToOl # traY
wARm # buD TowEr meNu # rIVer ZebRa # oVeN
CliMb # fARm # liGHt FRame # PeSt foaL eDGe
peSt # TUne SHeEt # CanAl pOpPy wHEel pUpPy
sACk # walK # siLk MEal caBIn kiwI # cHAin
BElt GlOve # sOUth loLLy salT OlIve # EaRth
BrOom QuaCk # MoUSe Dark bRooK # SHrUb # Home
DOugh # sPIll BuSh sHeLl # sugAR # eaGlE GRAss
duCk Deck fLOur # necK fudGE KneE # SuGAr
BenCh cLiMb bUNch # tHUMb # nIGHt TabLe # cOcOA
TOOth # GRaze # SLOpe HazEl GRApe # SMell thORn
cuRRy ChaLk NEst # TRack Dust Ash # cOcOA
rIng # Bear arM MINce # rOBin CocOa # SWiNg
cURry # AtTic # GrAvy BriCk pANSy trACk # rIvER
GrApe FaiRy sMILe COin # Drip # daIRy # FiELd
SWaMp # PruNe WAsp ShruB CoasT # hOUse oLIVe
PErCh # cAnAl # LILac knoT Arch # STOol cOcOa
MeAt PaInt REed # raT # talL StrAw # SalAd
DaIRy BriCk # aPrOn # Ink # HerOn rinG fAIry
dovE # roOf GLove # rInSe # Oven GoOSe dRAIn
caRVe ClOTh # aCoRn # Ash # CloWn liLAc GlUe
mInt # ClUCk moUTh # leEk SoUth STeak # onIOn
paRTy cHALk PANsy # Dusk DaisY CrusT # LiLAc
moLE # FaRm FOot # BlOom smOKe flOoR sKAte
iNn # PrUne # ClOCk Bin # lOlLy kNiFe liOn
peACh # bOWl # eARTh ChiRp # CrUMb hilL BirCh
pRIze # CRisp # wALl ChiRp hAzEl # hATCh wHeEl
CLoUd # BLoom REed PatIo # MoUTh StoRm fReSh
DiRt CaBin # pEst # DriP # pAsTa TrUnk piZZa
PUPpy # pEAch poNy LIlAc # popPY # liGhT SWAmp
foOt arM pATIo StOrk # liD # sNaCk ClifF
pAnDa # FArm peN ParTy # mOUTh Tray rAVen
gRaIn SpIce # sHIne # sceNT SWEep sLUg sWan
SPiCe wInd fRuIt # ShELf juiCE # hEdGE # Stew
CuRRy # Weed sTORy Knee dOUgh FenCe # sugAR
PapEr # bAdGe aCorN # Edge aPPLe HedgE # poLe
FroSt Book # TrOUt # oTTer # oVEn ToWer DRaIn
peAk # sTOry pesT FLoor # peCk sTooL yEAsT
blADe FiZZy # lIgHt Lily # SHEet WilD bAdgE
maNe # qUaCk # arCh StaLk mArSh # tOy kNIFe
mOp STeak # smeLL SNake # PUpPy # FResH eAgLe
StaLe Dust # sPICe Rust pEtaL # tuLIp # tRoUt
hONey fLoCk # bEe # fOot TAble yEaSt ChAlK
Cook StaLk bLooM # tHuMb sTALe LaRk # sNAke
fiZZy # WalL Pick Flea liLAc MUle # GifT
tuNe BUnny # QuEen POny # tHoRn # nIGht PoRCh
lANe # BeLt Fly PRize StoRy # FizZy # oLIve
PriZe muLE SnACk # mELon nECk # QueEn # riCe
cLOCk dIrt # StOrk darK wAFer HEart # cHeW
pInk winD # sTaLk winG cLEan kNiFe # spaRK
limE Meat wilD ZebRa # TUliP # beE twiG
pOrCh # Sea SpArk Maze appLE # hazEL pUrr
booT # Key ElboW liMe CoMb TUlip # yolK
Wild # PaRTy # HEdGe Play # iROn SalaD mElOn
clOCk cUb # sHIRt SNaCk sHEet # cabIN cleAN
lIMe # sPAde PIpe FLood # MapLe GooSe laDLe
sWArm # gRASs beNCh # clIMb # rINg claW PerCh
CLUck muLe # cHIck QuEen # stEAm LiLAc stORm
jaR STork # sTaLe # HIke sMOke HorSe # jUICe
HeRd HOnEy # Seed # SnaIl # BAdge MaPle HeDge
pINCh carD # BEnCh # arcH pEAch cHIck FencE
foRk PlaNk CRoAk FlaSk # fRuIt SMoke # GuSt
WArm bErRy # ShrUb trAy # thUmB # HeArt CrUSt
PiNCh BerRy dOuGh # BreAd # SKAte Key # QuiLt
sHArk # duCk PEar LAdLe kIwI # knIFe # swaN
PiNch # pASTa NIGht peaK BircH # ZeBra CrUSt
FruIt foRk # grUb # SNake CruSt fLaMe gIANt
CaNAl dOUGh # FIeld # pASta peRCh poSt # pINCh
pIcK HoRse # pEcK hoUSe # EaRth Vase gIaNt
miNCe # rooT # SToNe HOot milK # TroUt mEloN
Duck CoOk ATtIc kNot # liLAc # pEtAl # tuLIp
sNACk # Warm StaLk # Jar mEDal ChaIr # stIlE
Hen # ClOth SCent # WiSh # pARty DitCh pAnSy
cooK BlAck # cLOTh # iNk scONe SlicE # TooTh
nOrTh WiPe # naP ThaW ZebRa # DRain # bERry
pEt # tOrCh fLOUr # cLiFf pLANt criSP # strAW
CLuck # CLimb SNAke cRUmb FuDGe # PiANo # cLOck
Inn BrIck # vinE STaLk ovEn # trAcK # GiAnt
DAiSy NAil # LOLly Sail haZEl # haTCh # biRCh
SnOw # dITch tOaSt # SacK # SaLAd paINt nEwt
GoAl # WaFEr coiN FeaSt rOBiN HeArt # cHAlk
soUr # Fog fLOod StiNg fIsH PAtio # ClOUd
jUiCe souP # SOil # sAUCe juG leMoN meNu
pUmp WHeAt # pLATe # eaSt puPpY cOat tHumB
ROll lanE bitE # PlanK Kite # lEMOn bAGel
JElly # sIeVe LIly # SlIde blACk BlAdE bRICk
PLaNt # SCOne # Bite glOVe saiL MElon # sKAte
hoMe tOoTh # ToaSt # oaT whITe CroaK whEaT
bOat BlADe # bEaK sToVe sPoUt # loaF sNoUt
wAll # gaTe # Gull # DaIRy QuIlt gRaVy wHEAt
dAiSy # Leaf ChiP PizZa # dAIry SHeLf # hErD
ChIrp # BeNCh # GrEen Bush GrApe BRusH # rAVen
fLUte WHisk # WAter MiLk foOt # riNsE # otTeR
quILt FLOur # MeAt meNu # qUeeN meaL rINSe
TOWel PLant # TaIl Pea # triM # GreEn PriZe
SOap SWarm # POPpy sTUmp # cLAy sYrUp scaRF
BuNNy # SwaRm CLay bowL # Tuna # boX LemOn
shELl # Pour ChIll # souR WEll # asH TrAIl
coMb WOlf # scArF lOlLy MOor CliFf # sHRUb
wHeEl kNit # SMell # sTRaw sPARk KitE # sIlK
hoE Mint dEn # onIOn tOrCh SnaiL # dAnCE
DiTch Toy kIwi # cURRy kNIFe # hooF # swEeP
CAnAl firE # bonE DAiry # bASil fiZZy # oniON
Knit # CLoud snOW # fLouR KniFE flOOd sOUth
SLope hoP # slEEp eAGle sHOoT WhAle # lioN
sacK toWEl # sTAg # oveN # saW StOve liLAc
bEEch # CliMb bAcOn # limE bROWn cRUmb # aTTIc
rIDe baKe TeNt # eAGle # eAt pETal # sYrUp
SWeEp # FlAMe LeAp JelLy edGe # BeRry # dReAm
WHeel # bEAch # MElt MonTh beLl # bEnCh bLeAt
TReAt drY # minT stAr lEmOn # MEdAl sLiMe
mOth sOap tROut # shEEt smELL ThaW # sOutH
pLOt LAce # spaDE # scEnT MOnth # Den sWan
Rose rUst # moSs FrosT # mINCe MoUth Moo
reSt wOOd ToWer CLoud # TreAt SouTh # STrAw
PlATe TigEr # SHaRk # Fir SloPe kiWi CoCoa
stAMp Dry pLAte cURry # aTtIc ShEEp # sLeEp
taSTe SmIle tABLe STale DaNce # maZe # BacOn
pLUm TOaSt # Room Year # spARK HeArt # TooTh
oAt ManGo # BRiCk SPoon cHiCk # noOn # oTtER
FlUTe sTiCk fENCe Swim # fLaMe swAmP # lamB
SWaMp # sTAle laMp # sTy JelLy FiZzy lOlLy
CrOAk siEVe DIet # MinCe trOt # sOng OtTeR
PAPer cHiCk # lILAc # irOn leeK StOrk # BeAr
BEAch WiNd AtTic Fair # StaiR # aPrOn # aRch
Peak # PIaNo # LAke sEa pIzZa Desk # poLe
huTCh bENch LUNch # Arch QuAcK # brUSh ClIMb
bUd # tiGEr BLade # iroN # SLEet BroWn badGE
FLOat POppy # Pea # PupPy heeL thuMB # heARt
foIl QuAck SPIll huTcH # fRESh SmOke # olIVE
noRTh tAsTe # FlOAt asH # nESt # CaRve MoNth
fACe # SNout fRaMe # fLutE # SHElf oLIVe Heel
FlASk # BirCh liD kiWi # gRAin # icINg hORn
pOt # NOse sHOot gNoMe spOoN gloW # AppLE
paW Mop ChIrp # GrApe herB HeroN # ZeBRa
walL # HErOn wHALe # gruB # aCoRn PrunE CloWn
Year GraVy # sLOPe # GlAss earTH FlAsK WaFer
pIg # FrUit # pRIze WHite # bUzZ riNSe EAgLe
BUnny MATch PanSy hanD # faIRy DancE # LUnCh
wAtEr cOol swEEt # DrESs waFEr # roAsT atTIc
fRog # QUaCk MANgo pLaNk # coCoA sHeLf cRISp
FaIr gAle saP MANgo leMOn # brOoM # saLaD
SLice sOIl # SpicE saIl kiWi PeTal # Sip
StONe SHoRe gNoMe gLoVe StorK # sWiNg # FrOg
bRuSh PaNSy beACh # Clay # TOrCh ClaW # eArTh
HOrse Crop # fUr Bear # RAft # sTar SpoUt
GRIll Lamp # moP BLoOm paPEr # loaF # aCorN
bLUe BaKe # GNOme # aPPle CamEl Peel # baGEl
SLIde # heN pluM FIsh eaGlE # desK # apPLe
Bun sTuMp MeNu TRout # HerOn # oTtEr GrASs
CabIn BEll # gOAt ChiLl cRab # nAil # cOASt
BRoOk roLl pEaRl STool peaR # BrooM # STAlk
mINt tRAIl # mELt CAnal # FeaSt SnaCk # eaRTh
SwAMp # sMiLe wEt # GRain # WatEr saUCe waFEr
LunCh # Palm # LIght # Elm WIng SteaM mouSE
peRCh # soiL BeECh sToRm PeAch # sWim pIncH
walK # coASt wHIte # Moo tREAt # coCoA TaSte
CLock # BaKe # CocOa Game # pANDa lamB spARk
biN # CRow CabiN StrAw # aCOrn troT fLOOr
THoRn HOse conE GLass # cOCoa TAsTe # onIOn
cHIrp # ATtIc cLEAn # staG cLIp PasTa # HerOn
SOng # tIle DaWn grILl eaSt NOrth # eaRtH
PEak TRot paNDa ChESt parK # ShooT # TraCk
LAke chAIr milK # PAPer SiEVe # CreAm # lUNch
gloW mOle # bROom # clIMb # lILAc Herb gNOmE
CArVe # FloOr # FlOAt locK trEe # tORcH tUlIp
LiMe rOw # ChAir BrOwn tIGEr # PaInt hoUSe
laKe # hAIr Flag # Chip IcINg TuLip # cARVe
neWt # BreAd nORTh # HerOn MatCh Herd PeaCh
ROck hUTch CLUck # LiGht huT ChaiN # thuMB
Pin FaIRy # sLiCe PLay tRaIn SalaD # saUCe
bUNCh # cLiMb bAth STair # MatCh # SHrUb aRCh
RavEn sTIle taP # PEarl # tHOrn saUCe # aIr
SOck WAtCh # bAcOn staG # WaGOn sNaCk baRk
BeRRy TUne # JeLly hanD sHed # WhaLe # lAdlE
bLOom # CrUmb RooM CREam brOOm SpraY # roASt
Clip cHESt # sliME # GrASs # BAcon StaLl SpOon
WAtCh PiNCh # stY haIl # BasIl GRill haZEl
CRIsp # PAint pUPpy mOOn # paRTy Chin tOasT
SToRy # cLUCk PLay SHeep knoT Face # pAnDa
bAsIl palM # WEst # paRTy baGEl pOPpy # aNt
grAPe # sWIng rIVer stINg rooM # StonE FLoOr
FIzzy # chIp # cLAy aSh SpicE # BacOn piZzA
CLoTh # HaIl pORCh # sLeEp sWaRm sHelL soaP
toWEr # fEaSt otTEr # saLt Star rEsT pASta
shARk maP caMEl lEmOn # STAll # DancE WhISk
CHop StoVe # PoPpy towN # CooK # TOwer sTORy
CROwn cAKe StRaw # calF SteaK # SalAd HeROn
STEak pLot piZZa SpOoN pinK # SWeEt # SnaCk
caMEl DreAm cHIll # rOom HIll PaTIo # calF
sLEet hoT pAsTa # ShEep # seaT Shoe # sIeVe
cLOCk # LiLac # rAke # TrAIn riVEr GraIn TiGer
foaL # WaLk # SHOre SMoke fRaMe baDGe # SHrUb
tAIl PURse stALl # Rose sEat BrooK # sKatE
StoRk # FrAme # BakEr # smeLL aXe rUsT StoRM
hOme saLt aSh CHesT # taSTe # COast # sTem
sTILe FlOCk # sTAMp # moSs shOe # SmokE ChiRp
GOOse # BrEad hONey FIeLd SpRAy # BeaCh # sTAir
StICk WAgOn # trAIn # gaTe BOok ClEan # CroWn
Lamp SHeLl StaMp # PeaRl # SmILe Wall taBLe
HAtCh GoAl # bEEch polE # bUNch HOlly # stUMp
HEad DRink BrEad flOCk # ShELf PinCh # haZEl
HonEy # sHINe oWl yeASt peTAl Nest # pLAnK
sTALe GooSe SLIme # Hot # sTem FroSt eDge
SWeEt CrEam lEek Fur TaBle # StuMp # STeAk
SnOUt # PrIze # MOth GrazE noRTh sPaDe # ottER
DrInk cHIck hORn LIlac ChAin # claY # BrOOk
HOlly # FlOck # BlEat lOcK PlAy atTiC kiNG
pArk # daWn # pUrSe dRiNk purR CHain TRuNk
sHoRe sinG # sToNe siEVe GRAze # Knee # bUzZ
MOUth CurRy giFt # sPRay giaNT # Tray BEaCh
frOSt RoAd # FruIt nUt # sPOut Knot # sNOut
SHaRk # CROwn baNk ElBow # SNake leMOn bLaDe
rinG HOney # rIVer hOe yArD HerOn # TrAin
pUMp sUn # wIpe # pRUne # spIlL stRAw sMelL
sHAde # nUt Ash GReen # LiGht dIeT stiR
caVe HOLly # FaiRy # dAy scONe LadlE sTAiR
SpaDe # pRuNe # aXe spILl eAGle sPouT # pAlM
FoIl wIPe WAgoN # waVe sigN BlEat # siEVe
CAmp SlIde # Jam SalAd # slEEp aPpLe # lamB
sANd # GRow # shEd WagoN cLOud bagEL # ThuMb
sPICe FoRk # seaL # SHaDe HeDge SNake # BagEl
SoOt MaZe spOoN # gLaSs SHIrt gaMe # puRr
sHiNe # GRass fIre fLea WAfEr eDge # sTAir
MoUth POrch TooTh # BAcOn # oLIve # chOP StOve
shADe Net bUs # ShIne tOrCh # hOneY brEAd
seEd # Step # sHAde # PIpe BLade sIeVe Head
gATe # LOaf gRaZe shELf gRaTe WheaT # gLaSs
carT # cLOWn # aTTIc # PanDa raVEn waTcH WagOn
Wet rAce sEal StraW # sTalL TRacK # sLEet
BunCh bAKer luNCh ToWer # CRuMb MeDAl # nuT
yAwn mOUse syrUP # BusH sTEw # maPLe HErOn
poOl # ripE # DoLl Drip MapLe TuLip caRVe
CaLf # SHip ScaRf # pOPpy # SwAmp liLAc SwIm
sTICk GraTe CHiCk SKate # piANo # CRIsp FlOor
ShiRt POrCh PAInt # Arch cHin AttIc # chESt
pUrSe gRAVy # Tree # sTaMp sWINg seaL # sHeeT
sUn clOWn # lILAc # ToWEl # snAIl oniON sHEll
GrAte # croP PrIZe bROok # Kite bIrD kiWi
Vine mOUse piP # SmelL # piAnO HeDGe # BiKe
deN # cRab tIde pEck # bIrd # piZZa StrAW
sHiRt BAker QUilt Oak # Ash # lIlaC ArCh
STeam flOCk DReam # Dark # sCaRf MarSh # CaMEl
SMiLe SNAil SPice PetAl # tHORn # tiDe # ScOne
WHAle # tRAin # SLeEt # bOne GlOw RobiN elBOw
Pea GRill Hive # sTAll RivER # FiEld # YEast
MatCh # Moss nORTh DrEss # StoRk roBIn # SoCk
PErCh # piG PoUr shIp iroN bAsIl # BrooK
SPoUt chAIn # Toe # chEw SliDe # ThoRn liGHt
sPRAy hooT hAzEl SHOot # sOil # ToOth # BiRCh
HeARt Row # PRUne CrOwn smILe trAIn # menU
crOWn BuNCh cARd # LuNch # BadGe LacE DraIn
West # Bag # Pie stEm aProN # StumP grAiN
StoVe sUn # hUtCh GIant # stoNE saLt # stILe
Yawn pLAte cHEw # FlUte cHaIn # laNe # sTAMp
DaiSy bERry # aRm PAPer # dAiRy buNNy dRUm
Yard # FlAsk baNd GrASs # bIrCh # leEk WaTCh
taiL HAtch stUMp # bUSh sWaMp # bAcON CHiRp
Leg TRoUt # slUg # Post asH # GraSs MaPle
LIne sLIde # banD HeAd eLbOW # seaL # sHaDe
Bank RiCe ClEan # riNSe TrUnk # Knee # rIVEr
FREsh Can FaRm # shiP # caRVe # PianO Game
Sip # fREsh pOPpy PeaCh SKip # feaST paNSy
BuNCh maTCh # STeAm # Ash mOuTh DaisY muLe
cABIn # gALe coRn naIl meLoN # EaglE AcOrn
Wing # SnoUt diTCh SPoUt SIng PanSy # dOUgh
WATch cABin # ARch # Coin CloTh cooL MeloN
wHEat # sTRaw # DREss PeaRl gLAss cANAl # atTIc
chIRp # atTIc SToRk aPRoN Drop # StooL # roCk
wAVe # BReAd # FreSh Herd # BrUsh sTrAw frOsT
rInSe # FLoor bAGel # rOoT SnaIl brOoM bOaT
CroAk hAwk HEron WhiSk # nOOn # KiwI onIOn
sMILe # gRAss # chOp glUE # aSh eAGle sNacK
liD PoUr # prIZe # Barn TUliP roBIn prUNe
HolLy Net # Pool # yeASt cOoK SWeet # coASt
cOaSt SNack # sNoUt # acORN aNt trACk cOCoA
yAWn # beECh # sHRUb PupPy soW sWeEp hERon
Mule # DrAIn # WHeAt rooF quEEn SPoon MElOn
grATe # sWIng # DRess suGAr # gLAss GnOMe gUsT
StORk spADe # FOrk spICe stiR kNIfe # sHirT
MaZe # grAPe # aPRoN SWeet # heDgE neSt ShOoT
prUNe fLOat pEak # fLea # prIZe DreaM # rakE
StAlk # PoRCh SMOke ToRch talL # jUicE taSTe
STOne Meat cABin TuNa # colD # QuILt # SliCe
CAve Mule Hole # eAGLe # olIvE TulIp # leMOn
bRUSh # ThUmb mASh # dRum SmilE # dOuGH LilAc
flY BoOt BaSIl # Hoot # WafEr # CoCoa aCOrn
LoCk BeaCh soCk FLea # BRook # mONth sToRk
buLb fLoUr cRUMb foG # rObIn # Hoot AcORn
bROom piPe # batH SHine # WaGoN pAPer # StAmp
sLEEt # DReSs # juICe # eaSt HutcH pLaNt FENce
PinCh # saP cORn # DrEam cliP chEsT mElOn
daISy # Fog EdGe SyruP goOSe sHruB # GLaSs
toaD boNe # STEak ToaSt stoOL # DIet sTICk
SWEet # TroUt Diet HEron PaiNt # sCEnt aPROn
flOOr # HoSe # SPArk sCaRf # DeSk soaP Blue
pLaNt # SWeep HOuSe waVe ToaSt # waTeR FLute
heARt Dish # FeASt # Ash cAMel WhisK chILl
StaLk # tHORn Sack Sty lanD # JElLy # aTtIc
CrOAk # BAdge HOok Gold Herb oNioN # gRUb
flOCk MaNgo # laRk # BlOoM MAtCh ClIFf HatCh
HEart # seW # boaT tasTE fLoUr WaTer # boG
cURry paNSy FaIry # atTIc # frY pUPpy RafT
grAVy MoUTh HOnEy ToOth # GnOMe # stAg rInSe
CHeSt fLUTe sHOOt # DreSs # ClIff reeD melT
ShAde # bUnCh hiKe # beECh NiGHt Tent # hEdGE
riCe dOuGh GrAte # cuP # kNit # dITch kNiFe
CLOth # GRate NIGht RoOt easT COcoa # TastE
taP # fooT # FLaSk fLoUr # Walk ToWer stAlL
sPRay cLEAn stEaM # Moon # LiLy coCoA # tiN
PAtio cHiLl # bLOoM # Cold bOiL # fiELd AtTIc
StoVe SwEEp # NOse # Shop # BAsIl whITe toWEl
Mix # dAmp # gRiLl Ram Sign PANda # piAnO
ParTy SpIll raCe # wHeEl raKe # ApPlE # TrAy
lAWn Heap diRt # TuNa # dOlL knEe # pAiNt
hOUse DiSh ShoP # eARth dREss Knit # dAIsY
SHark CrIsp ChICk brUsH ThaW # bEd # paPEr
bLADe # thUMb HaRe stALe # dReSs Shoe # daTe
WaRm SCeNt blOOm # cLIMb # atTIc # stIlE tAbLe
slICe riDe lOlLy # WHeel sluG PriZe # sAuCe
haiR # CaNal # MinCe PeaCh # Ink eaR FlEa
GrAIn MaRSh # STing arCh trAiL # TreAt IciNg
moUSe RaVEn # oTteR CrEAm DitCh Wren # BiRCh
gREen fLOck # HoRn QuacK gALe # fLaSk BooK
PlAte # Hat WolF # FlOat yolK # elbOW yEAst
CoLd lEaf # BLow Flea # stRAw dReaM staG
pIck # Wash qUAck PeRCh # BacOn easT SpaDE
PInch # SpaRk inK holE # skiP chAlK asH
fEASt # Roof fRUit ClIFf BleAt FlooD # leMOn
sPARk pAnDa CROak pinE # sonG # PiZza # SnakE
fooD blACk # CLImb SNake foX # FloaT eLBoW
dusK # suGAr dECk asH # trOuT # CRust WHIsk
CLOud # Cave MEnu # sPaDe flOOd siEvE flOuR
CLoTh weeD FlOoD # wHeEl HuTch # SHell # ScONe
WeSt bEeCh TReat # beeF crUSt # bEe # crEaM
BERry # moW pIn cREam oNIon crOaK # spoON
StaLe puRSe stILe # Hive sEal # OLivE # tUlIp
CanAl # wHAle # BulL wOol # GnOMe GloVe HOuSe
DoVe FUdGe sHoRe # edgE shoP # heDgE # hAtCh
shINe # GLAss # PORch pEsT # clOcK peRCh cleAN
DANce SheLl gRaZe # heaP # dUcK mEDal # dREAm
dARk QUack edgE # BLack # SMoke sNAke # gAMe
SLiMe SlIce SLide FRaMe # fUdGe BacOn # WHeel
roT Cane MaNGo ShIne # aprON DanCe # pORch
Van ShEep # PLant # pUpPy MONth peT syrUP
DOll BuNny # hAIl cOrn # WhalE CurRy pEaRl
caRt # rOck cOaSt # LiLAc cOat DriNk # cHaIr
maRSh baT # SmIle hEaP # mEaL eLbOw smELl
tILe CHill Star CAmEl liLaC # smiLE # Hare
BaNk sOUTh # GLaSs Bath tuNa # Heat # tRaCk
SToRy # BeNch # Hay AtTic # goOSe PeAch gRaZe
WatEr DoVe HeaT # rooT # peSt # GoOse pLAte
Duck GreEn # bAcOn # egG # buG knEe gnoME
CurRy # MAne BurN yarD necK # tRaIl # ScENt
moUTh # sWaRm SHoRe # maNGo RoSe smElL # aSh
loLLy haT bLOoM sTEam HolLy # ThUmb # PANsy
ToWer CRisp # DEer DaisY # otTEr # PIpe StAIr
sTALe WiLt # sheD # FizZy ShOre PARty # PerCh
sTaLk peN fIsH # pOpPy # sHeEp SHeLf sTeaK
spILl Hop SLOpe # Drop # tOWel # RoAst sHEll
chALk # lIlAc GiaNt # bluE PiaNO # bRuSh CaMEl
DrAin BOil # croW Kiwi # fLOoR # SHElf cABin
waSh DaiRy # SToRm Lily swaN # maPlE swaRM
gRaVy pIg # sPRay FRog # sToRy SpoOn # HoNEy
Mow MOle # eLBow HOlLy # clOCk sIeVe clUCk
JuIce WaSp # SPIce # arCh bulL ChIrp # bulB
rIvEr FrUit # dOOr # Knit rAveN pAn # FUdGe
HeAt grAVy cRUSt groW yEaSt # Crow # caRt
BLack # GRape maT kinG apRON cHiCk # LemON
STOrm TRuNk SwaRm # pInk # waGOn puRSe # WrEn
FAce beaR # BeNcH bEaCh fRaMe # easT feaST
shEEp # TArt ChiRp # grASs Fin TigEr tRAin
cRoWn Box # ScoNe StoRm bRooM # tHUmb RoBIn
GRaIn lEAp FlaMe # SLope # BaGEl ToWel # FenCe
pEARl Sand SpILl # DanCe TraIl # RIde # SalAd
HORse sTeAk MOuse # SMoke # BLeAt HoNey # TAste
fEnCe # ScARf # GReen BriCk QUeen DriNk # aTTIc
SleEp tIn glOVe # StiNg # sWAmp CAnAl slImE
nIGht CloUd nOoN talL # dOuGh # aCorN # GoAt
BUnny fiRe # lanE # TiGer lanD # fLoOr PanSy
baT mONTh # dREam Wash # dRaIN PasTa # bLaDe
BRick rooF # clOCk # Rot ATTic FroSt lIlAc
brOWn Moor # CLown DoOr # bACOn sLoPe Grow
CHAlk # HiKe cLUCk SliMe # LolLy lIlAc hoNEy
FizZy # dIsh BUzz Tide # haiR WHiTe sTaiR
CluCk Beak # sOup FLea # tUlIp DrINk # sHARk
wIld FAiry # weEd Fair yawN lIlaC # yaRD
wIlt # MoUse WhIte gRaPe wESt # goOsE whALe
caNe FROst hORse # pOst # caRVe SoUTh # SLeep
GRaZe WEek # cOaL easT # SceNt Vase # tReAt
sTIck Hall Ash # Sky # FResh # cANal leMOn
shEEt # GrASs SOuth # roAsT quILt NorTh LIGht
MInCe # banD dAWn elbOW # drInK lAWn fErn
vIEw PoOl dovE # STool doOr # waGoN # STraw
cHAir # AtTic Fair DAte iciNG MinCe # GiaNT
gLoVe Bed # FLOod Feed Sign EdGe # OniOn
STiCk BrOwn boiL STraw # bRiCk cHaIn # LilAc
BEef # vEt hoRSe fiG # thORn OLive # Town
Bug # SiNk # pLuM # sMOke FuDge MinCe puRSe
SHiRt # BaKer PArty WAFer cUrRy # atTIc iCINg
weEk # CHAir # BAker Fair wHiTe StaIr # TiGer
ClOwn # sHeEt loLLy # tRaIl POny stEaK # owL
MeAt # sToRy BenCh soW QUeen # hERon yeASt
PlaNk fiZZy # lARk # Pony # Ham ONion CrEam
FaiRy picK TraiL # GiAnt DaIry # TEnt # SYrUp
BLeAt saW FlAme # tRaIl # smElL CHill sAIl
sHIrt # GRaSs PlOt # GlaSs clOWn # lIlAc DrInk
BroWn BAkEr # MouSe # WaFEr HOney # arcH CuRRy
PeAr pRam # TiGEr FlaMe vieW # SlIme # CHirp
miX FRAme BaSil # Lime cAmEl # liLAc # mEDal
PLAnk Moth tRAin NoRth KIwi # kNot # towN
PLAnk BiKe corE KIwi # ScoNe # kNIfe # Wren
dIRt CoOk BadGe # SMoke # BeLt GooSe # BeeCh
ShARk woOl # chICk Goal scEnT # wHalE # SnakE
huTCh # nosE hAm # hanD sPOuT pIAno # sTUmp
pUPpy # WEek pOPpy StiCk Wasp # stiR # pasTA
CrUmb # Beak # rINSe beECh Jam ZebRa # hEaP
bLOw BrOOk STraw # riNSe # Hawk Silk # brICk
BUnCh # SiNg TUne FrUit glOVe TroUt # luNCh
souP CHalk # sHEEp SalAd sLug plANk # DougH
pAPer cREAm # aTTIc Warm WaTer # sYrUp # dRESs
CoNe pLAte Book eASt # elBoW SpoUt # loCk
FLood # duCk cLoUd tRuNk # fEEd # LIlAc fLoAt
DuSt PRize GoAt KIwi zebRA # towN # SPout
DaIRy # Worm FOil # HooK meDAl FloOr # DaiSy
ToWEl # lanD Pot # leMOn SoUth lIlaC doUGh
SKAte # Hot # Wet # BleAt frUIt elBoW freSH
Paw bRUsh # clIMb # aTTic laDLe # sPiLl SwEeT
bOot # ZeBra BloW # pIzZa blADe peAr # SloPe
StICk StaLl cHiCk PEArl # tiGEr # BrIcK HeArt
gRAPe # SWing GRaZe Rain TUna PetaL # FenCe
FlOAt Bean hIlL # tReaT hoSe # thORn # oVen
cONe # FlUte # sHARk AttIc STeak OtTeR suGaR
hOlLy LeAp WhAle # POppy # PlAy pUpPy # sLeEp
hUTch COal hAt # cOCoa WhIte # hooF # ShOe
tRuNk LaWn MEnu # TRain stORk kiWi # sInK
SPIce # SOUth bAcOn eARth # scONe crUMb sCenT
SnoUt ChaIn # HAtCh # Pink notE DRain # nORth
ViNe ChIll # riPe ShEll drOp PeTal # dAMp
pUPpy # SlEep mApLe GlUe # maP yeaR pASTa
FArm # foRk STeAm # SNake fRAme fLaMe feNCe
cAbIn baDGe TablE # aTtIc # bIn bOot # TaLl
PEel # TrUNk # qUEen rOaSt MeLOn Peak tABle
moNTh MATch PorCh # roT SmoKe # trAcK # TreAt
Pod drINk # fIELd # Bike foOd GraiN STooL
GRAze PRize ShoRe BuZz elBoW # juiCE # hAzEL
gLoVe # kIng # LUnCh keY gRaIn GREen # gOoSe
fENCe # SCArf baDGe sHeLf SauCe # ferN bLue
WaTer JuiCe # Pie FRuit ChAiN # gRAte PaPEr
cRIsp # atTIc # asH sTOrm # daMp sOUr mUd
blADe Sap BaLl # sHEEp CabIn # GraVy # RInse
paRTy tooL gRIll # SWIng # LIly # PonD palM
sTOrk BaGEl sHaRk # arM # SpArk # GrilL paNSy
BRoOk # fRy coaT SkaTe FLoaT # WafeR cOCoa
HOwl sHaDe caMEl sEal eLBow # Foal # caNAl
SKAte # bArn # dAte # bIrCh daIRy beECh daISy
CloTh hoUSe flAg # hOrSe FRog hEArt # fUDgE
pLAnt # SWaMp mOUth # sWaRm lIGht sOap # SnOUt
pErCh PoNd # pICk FloOd # Cork # lAdLe poRCh
wAsp Sand # SwEEp # GnOMe BasIl FUdge # aPplE
stICk # GlAss # flAMe liGHt FlAg FlAsK # fUDge
BeaCh goLd # lACe # PoNd fleA eAgLe # flOaT
CaRVe Tin # ClOUd BriCk # lAnd # rInSe DanCe
DAnCe rAce # LIne eAt # Gift HeArt cLifF
Cake lADLe hOUSe # Hare # haZEl MarSh # SkATe
BEan toAd # Tuna # SPade quEEn # oTTeR SnOUt
StaLl FeaSt # GRill GRate taRT leaF # StAiR
jaM # FlASk # jUiCe # deEr CaRVe lEek rOBin
BrUsh Ball # pORCh BalE # FresH # TUlip PeARl
sNAil HOof # BAsil # coAl # asH DecK flEa
Red # ReEd # biRd haLl drAiN WhEel GrATe
fErn TraCk # PAInt HaWk tHOrn # rOaSt feASt
pRUNe # shEEp pINe # Ship SpaDe tULip # PaiNt
GrAVy # DiTch ClAy # wilD hOle yawN # cArVe
tilE cArd # sHiRt Yard sNAil ScarF # stAlE
FlOur loG # BalE TrOUt ChaLk # Plot chICk
Well PurSe pIe FloUr FeNce # MouSe # pEel
peRCh # CRiSp eARTh raiN PEach # raM lILac
Fir NIght CHAir # wHIte # sTRaw # hEel sPraY
sToOl # dREss JElly Moss # HOLly dUsT Wool
SlIde cLoWn SHAde # LolLy # bEAch CAnAl bEeCh
BroOk # beeF # SNake SWeep roT # SIeVe pETaL
ToAst # PEach Dust lIlAc hOuSE # flaG # BAsIl
TrACk SLoPe # LUnCh WAter roCk # oTtEr MonTh
STamp SHaRk # cAmEl ManGo # aPPle # nOoN MAple
PLant sPaDe # Can # ToaD easT # tOoL tOasT
DEck # FArm # BacOn SwAmp rOck newT SpraY
dEer prUNe sUgAr # raM # EdgE SpRay eAGLe
ChAlk # PEAch # BAker lAcE hoRSe # liGhT FlOUr
SToRy balL # tOoL yEaSt stOVe # bElt # Shoe
PRune SliCe # tuNe fLAMe sAuCe Clip # stInG
sLIme # gRAss CAmel # tAsTe PEel # taBLe sTINg
cAKe # hUtCh # poRk hatCH cLUCk # aRch SpoON
TOOth Food # mONth # Pod smElL BlooM sAil
sWARm ShINe # sLIme DreSs spICe # WeeD # piNCh
MeAl # WAtCh # eASt ToOth bLeAt # ottER JelLy
Bag # Camp # SiNg Pram paTiO # trIm PanDa
buRn # PizZa PurSe FizzY # MInCe # CRab TrEe
PlaNt BUnCh # lIgHt # Ash flAg # RinsE fEaSt
sPArk cLEAn # AtTIc bowL soUr ELbow # Rot
toASt # SWeEt oLIVe vIew Moor # eLbOw # NortH
tREat wATch # veT twiG chEW # aTTic # OtTeR
STeAk # Toy mArSh BrooM # arCh GrAVy maNe
mASh # StoNe Moth WatCh # mAtCh aRCh # moUTh
paRTy miX TuNa iVy # iroN pAinT # TrouT
qUILt rOPe # quACK Pine fLuTe DrinK # SWeet
CRisp StINg # bAsIl # sigN # QUIlt siP cHiRp
Bark # ROpe Pea SkaTe ZebRa # SLeep # beAr
Bog Worm # shOoT # CAmp ChiP # sYrUp sWiNg
CURry # baRn # hOrSe GIant hoP ZebRa StOoL
yolK cLoWn bRoWn # Noon bELl # coCoA bACOn
bArk PoRk # cLUCk # Lake cHirP # oTTeR biRCh
slOPe # glASs SWeep # lOg Elm # SUgAr gNOme
GrEen cOre # TrEe # caKe sLIce ScarF # bAcOn
COol CrOwn BlooM THaw # flOoD GraIn # HoLly
MatCh FraMe datE hOrSe # dITch gRaPe # StINg
SPIll # fIr MOle ClifF # wHEel RiVer wolF
SiNk Belt Kiwi dAm # StRAw # CAmel # fiELd
WeLl ShoOt pEARl # SWaMp beaN FLoat # bLaCk
loG stALl # wORm # JeLly # CoAst elBOw lAmB
cLOck # lIlAc COcOa lilY WHiSk # DiRt # piZZa
sTaMp Dusk # StUmp SMOke # CamEl # sTeP tRAIl
rOpe # ripE gRApe # riCE gruB TuLip sHruB
CrOak # cLoUd ShaDe croW # rOCk # BrEad rINSe
