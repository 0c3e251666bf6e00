ABBE ABED ABET ABLY ABUT ACED ACHY ACME ADZE AEON AERO AFAR AFRO AGAR AGOG AGUE AHEM AIRT ALAR ALBS
ALEE ALFA ALGA ALIT ALKY ALLS ALMA ALOO ALPS ALUM AMBO AMIR AMMO AMOK AMPS AMYL ANDS ANIS ANKH ANNA
ANOA ANON ANTE ANTI APED APER APPS APSE AQUA ARAK ARCO ARES ARIL ARKS ARTY ARUM ARVO ASPS ATAP AUKS
AULD AVER AVOW AWES AWLS AWNS AXEL AXIL AXON AYAH AYES AZAN
BAAS BABA BACH BADE BAHT BALK BAMS BANC BAPS BARF BARM BAST BATE BATT BAUD BAWD BEAU BECK BEDU BEMA
BENE BERG BERK BERM BEVY BEYS BIER BIFF BIGS BILK BINE BIOG BIOS BIRL BISE BITT BLAG BLAH BLAM BLAT
BLEB BLET BLIN BOAS BOCK BODE BODS BOFF BOHO BOLA BOLE BOLL BOLO BONG BONK BOOB BOOR BOOS BOPS BORA
BORT BOSH BOSK BOTA BOTS BOTT BOXY BOYO BOZO BRAD BRAE BRAW BREN BRIE BRIG BRIO BRIS BRIT BROS BRUT
BUBO BUBS BUHL BUMF BUMS BUND BUNG BUNT BURB BURG BURL BURR BURS BUSK BUSS BYES BYRE
CADE CADI CADS CAFF CAGY CALK CALX CAMI CAMO CAMS CANT CAPO CARB CARL CARR CATE CAUL CAVA CAVY CAWS
CAYS CECA CEDE CEDI CEIL CELS CELT CEPS CERE CERT CESS CHAD CHAI CHAM CHAO CHAW CHAY CHEZ CHIA CHIT
CHUB CIAO CINE CIST CLEF CLEG CLEM CLEW CLOP CLOY COCA CODA CODS COED COHO COIF COIR COKE COLE COLS
COLY COMP CONK CONN CONY COOS COOT CORS COSH COSS COTE COWL COXA CRAP CRAW CRED CRIT CROC CRUD CRUS
CUDS CUKE CULM CURR CURS CUSK CUSS CWMS CYME CZAR
DACE DADA DADO DAFF DAGS DAHL DAIS DALS DAMN DANG DAPS DAUB DAWS DEBS DECO DEES DEFS DEIL DEKE DELE
DELL DEME DEMY DENE DERM DESI DEVA DEVS DEWS DHAL DHOW DIBS DIDO DIFF DIKE DINK DINO DINS DIRK DISS
DITA DITS DITZ DIVS DOBS DOCS DOFF DOGE DOJO DOLT DONA DONG DONS DOOB DOPA DOPY DORK DORP DORY DOSA
DOSH DOSS DOST DOTH DOTY DOUX DOWS DOXY DRAM DRAT DRAY DREE DREG DREK DREY DRIB DRUB DRYS DUAD DUBS
DUCE DUFF DUGS DUMA DUNS DUOS DURA DURN DURO DYAD DYER DYNE
EAVE EBBS EBON ECRU ECUS EDAM EELY EERY EFFS EFTS EGAD EGGY EKED EKES ELAN ELHI ELLS ELMY EMIR EMOS
ENOW EONS EPEE EPOS ERGO ERGS ERNE ERNS EROS ERST ESPY ETAS ETCH ETNA ETUI EURO EWER EXEC EXES EXON
EXPO EYAS EYER EYOT EYRE
FABS FADO FAFF FAIN FALX FANE FANO FARD FARL FARO FART FAUN FAUX FAVA FAVE FAYS FEAL FECK FEDS FENS
FERE FESS FEST FETE FIAT FICE FIEF FIFE FILO FILS FINK FINO FISC FIXT FLAB FLAM FLAY FLEY FLIC FLOC
FLOE FLUB FLUS FOBS FOCI FOGY FOHN FOIN FOPS FORA FORB FOSS FOZY FRAG FRAP FRAT FRAU FRIG FRIT FROE
FROW FRUG FUBS FUCI FUDS FUGS FUGU FUJI FURL FUZE FYKE
GABS GABY GADS GAFF GAGA GAGE GALS GAMA GAMB GAMP GAMS GAMY GAOL GAPY GARS GAST GATS GAUD GAUM GAUR
GAWP GAYS GEAN GEED GEES GEEZ GELD GELT GENS GENU GEST GETA GEUM GHAT GHEE GIBE GIBS GIDS GINK GINS
GIRD GIRN GIRO GIRT GITE GITS GLAM GLED GLEG GLEY GLIA GLIM GLOB GLOM GLOP GLUG GNAR GNUS GOBO GOBS
GOBY GOER GOGO GOJI GONK GOOP GOOS GORP GOTH GOWK GRAD GRAN GRAT GREE GROG GROK GROT GRUE GUAN GUAR
GUCK GUFF GUID GULS GUMP GURN GUVS GYBE GYRE GYRI GYRO GYVE
HAAR HADE HADJ HAFT HAHA HAIK HAJI HAJJ HAKE HALE HALM HAME HANK HANT HAPS HARL HART HASP HAST HATH
HAUT HAWS HAYS HEFT HEME HENT HERL HERM HERN HEST HETH HEWN HEWS HICK HIED HIES HILA HIMS HINS HISN
HIST HOAR HOBO HOCK HODS HOER HOGG HOKE HOLM HOLP HOLS HOLT HOMY HONG HONS HOON HORA HOTS HOVE HOWE
HOWF HOWS HOYA HOYS HUCK HUED HUHS HULA HUNS HWYL HYLA HYPO HYPS
IAMB IBEX IBID IBIS ICER ICHS IDEM IDES IDYL IGLU IKAT IKON ILEA ILEX ILIA ILKA ILKS ILLY IMAM IMPI
INBY INLY INRO IRED IRES IRID ISMS IWIS IXIA IZAR
JAGS JAKE JAMB JANE JAPE JARL JATO JAUK JAVA JEAN JEED JEES JEEZ JEFE JEHU JELL JESS JETE JIBE JIBS
JIFF JILL JINK JINN JINS JIRD JOCK JOES JOEY JOHN JOOK JOSH JOSS JOTA JOUK JUBA JUBE JUGA JUJU JUKE
JURA JUTE
KADI KAIF KAIL KAIN KAKA KAKI KAME KAMI KANA KAON KAPA KARN KART KATA KAVA KAYO KAYS KBAR KEAS KECK
KEDS KEEF KEEK KEET KEIR KEMP KENO KENS KENT KEPI KERB KERF KERN KETO KHAN KHAT KHET KIBE KIEF KIER
KIFS KINA KINE KINO KINS KIPS KIRK KIRN KIRS KIST KITH KIVA KNAP KNAR KNOP KNUR KOAN KOAS KOEL KOHL
KOIS KOLA KOLO KONK KOOK KOPH KOPS KORA KORE KOSS KOTO KRIS KUDO KUDU KUNA KURU KVAS KYAT KYLE KYTE
LACS LADE LAIC LAKY LALL LAMA LAMS LANG LANK LARE LARI LARN LARS LASE LATH LATS LAVE LAVS LEAL LEAR
LEAS LECH LEDE LEDS LEES LEET LEKE LEKS LENO LEPT LESE LEUD LEVA LEWD LEYS LIBS LIDO LIEF LIEN LIER
LIEU LILO LIMA LIMN LIMY LING LINN LINO LINS LINY LIPA LIRA LIRE LITE LITS LOCA LOCH LOCI LOCO LODE
LOGE LOGY LOLL LOON LOOS LOPE LOPS LORN LORY LOTA LOTH LOTI LOUP LOUR LOWE LOWN LUAU LUBE LUCE LUDE
LUDO LUFF LUGE LULU LUMS LUNA LUNE LUNK LUNT LUNY LUVS LUXE LWEI LYCH LYES LYRE LYSE
MAAR MABE MACH MACK MACS MADS MAES MAGI MAGS MAIR MAKO MALM MAMS MANA MANO MANS MARC MARL MASA MASE
MATT MAUD MAUN MAWN MAWS MAXI MAYA MAYS MAZY MEDS MEED MEGA MEGS MELL MELS MEME MEMS MENO MERC MERK
MERL MESA META METE METH MEWL MEWS MEZE MHOS MICA MICK MICS MIDI MIDS MIEN MIFF MIGS MIKE MILO MILS
MILT MINX MIPS MIRK MIRY MISE MISO MITY MIXT MOAS MOBE MOCS MODS MOIL MOJO MOKE MOLA MOLL MOLT MOLY
MOME MOMI MONO MONS MONY MOOK MOOL MOPY MORA MORN MORT MOSH MOSK MOTE MOTS MOTT MOUE MOXA MOZO MUDS
MUFF MUMM MUMP MUMU MUNG MUNI MUNS MUON MURA MURE MURK MUSO MUSS MUTS MYNA
NAAN NADA NAFF NAIF NALA NANA NANS NAOS NARC NARD NARK NARY NAVE NAYS NAZE NEAP NEBS NEEM NEEP NEFS
NEIF NEMA NENE NEPS NESS NETT NEUK NEUM NEVE NEVI NEWB NIDE NIDI NIFF NILL NIMS NISI NITE NITS NIXE
NIXY NOBS NOCK NOEL NOES NOGS NOIL NOIR NOLO NOMA NOME NOMS NONA NOOB NORI NOSH NOTA NOUS NOVA NOWS
NOWT NUBS NUKE NURL
OAKY OAST OATY OBES OBIA OBIS OBIT OBOL OCAS OCHE ODAH ODAL ODEA ODIC ODYL OFFS OGAM OGEE OHED OHIA
OHMS OIKS OKAS OKEH OKES OLDE OLDS OLDY OLEA OLEO OLIO OLLA OMER ONER ONOS OOHS OONT OOTS OOZY OPAH
OPED OPES OPUS ORAD ORBY ORCS ORDO ORFE ORLE ORRA ORTS ORYX ORZO OSAR OSES OSSA OTIC OTTO OUDS OUPH
OUZO OVUM OWLY OWSE OWTS OXES OXID OXIM OYER OYES OYEZ
PACA PACS PACY PADI PAIK PALL PALP PALY PAMS PAPS PARA PARD PARR PARS PASE PASH PATE PATY PAUA PAVS
PAWL PEAG PEAN PECH PECS PEDS PEED PEEN PEES PEIN PEKE PELE PELF PEND PEON PEPO PEPS PERI PERP PESO
PFFT PHAT PHEW PHIS PHIZ PHON PHOT PHUT PIAL PIAN PIAS PICA PICE PICS PIED PIET PIKA PIKI PILI PILY
PIMA PIMP PINA PINY PION PIPY PIRN PISH PISO PITH PIXY PLAT PLEB PLED PLEW PLEX PLIE POCK POCO POGO
POGY POIS POKY POLS POLY POME POMO POMS PONE PONG PONS POOD POOH POON POOP POOS PORY POUF POWS POXY
PRAO PRAT PRAU PREE PREX PREZ PRIG PROA PROB PROF PROG PSIS PSST PUCE PUDS PUJA PUKE PULA PULE PULI
PULS PUNG PUPA PUPU PURI PURL PURS PUSS PUTZ PYAS PYES PYIN PYRO
QADI QAID QATS QOPH QUAG QUAI QUEY QUID QUIN QUOD
RADS RAFF RAGA RAGI RAIA RAIS RAJA RAKI RAKU RALE RAMI RAND RANI RASE RATA RATH RATO RAWS RAYA RAZZ
REBS RECK RECS REDD REDE REES REFS REFT REGS REIF REIS REMS REND RENO REPO REPP REPS RESH RETE RETS
REVS RHEA RHOS RHUS RIAL RIAS RICK RIEL RIFS RILL RIME RIMY RINS RITZ RIVE ROAN ROCS ROES ROIL ROLF
ROMS ROOD ROOS ROPY RORT ROTA ROTI ROTL ROTO ROUE ROUP ROUX RUBE RUCK RUDD RUER RUES RUGA RULY RUSK
RUTH RYAS RYES RYKE RYND RYOT
SABE SABS SACS SADE SADI SAGO SAGY SAIN SAKI SALL SALP SALS SAMP SANS SARD SARK SASS SATE SATI SAUL
SCAD SCAG SCAT SCOP SCOT SCOW SCRY SCUD SCUP SCUT SECS SEEL SEGO SEIF SEIS SELS SEME SENE SEPT SERA
SERE SERS SETA SETT SEXY SHAD SHAG SHAH SHAW SHAY SHEA SHES SHEW SHIM SHIV SHMO SHOD SHOG SHRI SHUL
SIAL SIBS SICE SICS SIDH SIKA SIKE SILD SIMA SIMP SIMS SINE SINH SIPE SITH SIZY SKAG SKAS SKAT SKEE
SKEG SKEP SKUA SLAG SLOE SLUB SLUE SMEW SMIT SMUT SNAW SNEB SNED SNIB SNIT SNOG SOBA SOCA SODS SOJA
SOKE SOLA SOLI SOLS SOMA SONE SOOK SOPH SOPS SORA SORB SORD SORI SORN SOTH SOTS SOUK SOUS SOYS SPAE
SPAY SPEC SPIV SPUE SRIS STAT STAW STET STEY STOA STOB STOT STUM STYE SUBA SUDD SUER SUGH SUKS SULU
SUMP SUNN SUPE SUPS SUQS SURA SURD SUSS SWAG SWOB SWOP SWOT SYBO SYCE SYKE SYLI SYNE
TABU TACE TACH TADS TAEL TAHR TAIN TAKA TALA TALI TAMP TAMS TANH TAOS TAPA TARE TARN TARO TARS TASS
TATE TATS TAUS TAVS TAWS TAXA TEAT TEDS TEED TEEL TEFF TEGS TELA TELE TELS TEMP TEPA TERN TETH TETS
TEWS THAE THEW THIO THIR THRO THRU TIAN TICS TIKE TIKI TILS TING TIPI TIRL TIRO TITI TIVY TOBY TOCK
TODS TODY TOEA TOED TOFF TOFT TOGS TOIT TOKE TOLA TOLE TOLU TOMS TONG TONY TOOM TOON TOPE TOPH TOPI
TOPO TORA TORC TORI TORO TORR TORS TORT TORY TOSH TOST TOWY TOYO TRAD TREF TRET TREY TRIG TROG TROP
TROW TROY TRUG TSKS TUFA TUFF TULE TUMP TUMS TUNG TUNS TUPS TURM TUSH TUTS TWAE TWAS TWEE TYEE TYER
TYES TYKE TYNE TYPY TYRE TYRO TZAR
UDON UDOS UGHS UKES ULAN ULNA ULUS ULVA UMBO UMMA UMPS UNAI UNAU UNBE UNCI UNCO UNDE UNDY UNIS UPBY
UPDO URBS URDS UREA URIC URSA URUS UTAS UTES UVEA
VACS VAGI VAIL VAIR VAMP VANG VAPE VARA VARS VASA VATU VAUS VAVS VAWS VEEP VEES VEGA VELA VELD VENA
VERA VERT VEXT VIDE VIDS VIER VIGA VIGS VILL VIMS VINA VINO VINY VIOL VIRL VISE VITA VIVA VIVE VLOG
VOES VROW VUGG VUGH VUGS
WABS WACK WADI WADY WAES WAIN WAIR WALE WALY WAME WANS WANY WAPS WARK WAST WATS WAUK WAUL WAUR WAWL
WAWS WEAL WEEL WEEN WEER WEES WEET WEFT WEIR WEKA WEND WENS WERT WHAM WHAP WHEE WHET WHEW WHID WHIG
WHIN WHIR WHIT WHOP WHUP WHYS WICH WIFI WIKI WILE WINO WINY WISS WIST WITE WIVE WOAD WOLD WONK WONS
WONT WOOT WORT WOST WOTS WOWS WUSS WYCH WYES WYLE WYND WYNN WYNS WYTE
XYST
YACK YAFF YAGI YALD YANG YARE YAUD YAUP YAWL YAWP YAWS YAYS YEAN YEAS YECH YEGG YELD YELK YENS YEPS
YERK YETT YEUK YILL YINS YIPE YIPS YIRD YIRR YLEM YOBS YOCK YODH YODS YOGH YOGI YOKS YOND YONI YORE
YOUS YOWE YOWS YUAN YUCA YUCH YUGA YUKS YUPS YURT YWIS
ZAGS ZARF ZEDS ZEES ZEIN ZEKS ZEPS ZERK ZETA ZIGS ZILL ZINE ZINS ZITI ZITS ZOEA ZOIC ZONK ZOON ZORI
ZOUK ZYME
