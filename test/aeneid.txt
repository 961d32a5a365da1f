Arma virumque cano, Troiae qui primus ab oris
Italiam, fato profugus, Laviniaque venit
litora, multum ille et terris iactatus et alto
vi superum saevae memorem Iunonis ob iram;
multa quoque et bello passus, dum conderet urbem,   5
inferretque deos Latio, genus unde Latinum,
Albanique patres, atque altae moenia Romae.
Musa, mihi causas memora, quo numine laeso,
quidve dolens, regina deum tot volvere casus
insignem pietate virum, tot adire labores   10
impulerit. Tantaene animis caelestibus irae?
Urbs antiqua fuit, Tyrii tenuere coloni,
Karthago, Italiam contra Tiberinaque longe
ostia, dives opum studiisque asperrima belli;
quam Iuno fertur terris magis omnibus unam   15
posthabita coluisse Samo; hic illius arma,
hic currus fuit; hoc regnum dea gentibus esse,
si qua fata sinant, iam tum tenditque fovetque.
Progeniem sed enim Troiano a sanguine duci
audierat, Tyrias olim quae verteret arces;   20
hinc populum late regem belloque superbum
venturum excidio Libyae: sic volvere Parcas.
Id metuens, veterisque memor Saturnia belli,
prima quod ad Troiam pro caris gesserat Argis—
necdum etiam causae irarum saevique dolores   25
exciderant animo: manet alta mente repostum
iudicium Paridis spretaeque iniuria formae,
et genus invisum, et rapti Ganymedis honores.
His accensa super, iactatos aequore toto
Troas, reliquias Danaum atque immitis Achilli,   30
arcebat longe Latio, multosque per annos
errabant, acti fatis, maria omnia circum.
Tantae molis erat Romanam condere gentem!
Vix e conspectu Siculae telluris in altum
vela dabant laeti, et spumas salis aere ruebant,   35
cum Iuno, aeternum servans sub pectore volnus,
haec secum: 'Mene incepto desistere victam,
nec posse Italia Teucrorum avertere regem?
Quippe vetor fatis. Pallasne exurere classem
Argivom atque ipsos potuit submergere ponto,   40
unius ob noxam et furias Aiacis Oilei?
Ipsa, Iovis rapidum iaculata e nubibus ignem,
disiecitque rates evertitque aequora ventis,
illum expirantem transfixo pectore flammas
turbine corripuit scopuloque infixit acuto.   45
Ast ego, quae divom incedo regina, Iovisque
et soror et coniunx, una cum gente tot annos
bella gero! Et quisquam numen Iunonis adoret
praeterea, aut supplex aris imponet honorem?'
Talia flammato secum dea corde volutans   50
nimborum in patriam, loca feta furentibus austris,
Aeoliam venit. Hic vasto rex Aeolus antro
luctantes ventos tempestatesque sonoras
imperio premit ac vinclis et carcere frenat.
Illi indignantes magno cum murmure montis   55
circum claustra fremunt; celsa sedet Aeolus arce
sceptra tenens, mollitque animos et temperat iras.
Ni faciat, maria ac terras caelumque profundum
quippe ferant rapidi secum verrantque per auras.
Sed pater omnipotens speluncis abdidit atris,   60
