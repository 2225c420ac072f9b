adv aka amt anal ans ares arr assen assn asst ave aves bach bal berk bing bitch boner bumf cal chem
chg chm cit coll com cont corp cray ctn ctr cum dan dbl dding dee def dev dict elem elev enc est etc
exp ext ftp gen gov inc ind inf inst int isl ital kph lat mach mara matt meas med mfr mgr min mins
mos mpg mun natl neg org perv pol pres raper reg rel rem reorg res riv roman rte sch sci scot sen
std ted tel terr tit val var wop xci xor xvi yid
